# Notes

## Open questions about the spec
- Should a `revision` also stand for the text that the variants translate? It doesn't, so saving the
  same variants for a new text keeps it. A copy that names it can then make the line `stale` again.
- Should an approval name the release that its draft was compared with? It names only the digest. So if
  another release comes between reading a draft and approving it, and the draft then goes back to what
  was read, the approval can drop wording that its reviewer wasn't shown.

## Rules that must always hold
1. In a released chapter, every combination that a player can reach selects exactly one variant.
2. A translator never has to cover a combination that no player can reach.
3. A script change that admits a new combination flags the lines that it affects, in any chapter.
4. A released table never changes or disappears.
5. What's released is the wording that the reviewer saw, for the source text as it is now.
6. Only a game's team sees it, each does only their role's work, and a client never sees a draft.
7. A save or a copy never clears the flag on a combination that its translator wasn't shown.
8. A save or a copy that names a revision or an ETag never overwrites a change that its sender hasn't
   seen, even when two arrive at once.
9. Deleting accounts never leaves the studio without an admin.
10. A line needs a combination exactly when one real play can hear it so. One play's facts are never
    mixed with another's party.
11. A fact that no condition asks about never changes a report, a revision, a list of parties or a
    digest.
12. A copy changes no line but the one in its path.
13. Nothing is ever copied from another game.
14. A draft shows everything that releasing it would take out of the client's table.
15. Copying through other lines gives the same flags as copying straight from the line where the
    variants were saved.

## Other rules
- A combination is grammatical: the speaker's gender, and the listeners' number and gender. A mixed
  group is masculine. Two parties that call for the same grammar share one variant.
- A line is said even if none of its listeners is there, and then needs wording for `nobody`.
- A condition asks only who is present or absent, which facts are set or clear, and how large the
  party is. One that can never hold is accepted. The player may take any branch that's open.
- A party's size only closes a branch or skips a line. It never stops a `join` or an opening.
- A fact may have a character's id, and has nothing to do with them. It never appears in a party, and
  a scene lists and counts each party once, however many ways its facts can stand.
- A flag marks a combination that isn't in the chapter's last release, and stays until the next.
- A flag also marks a combination that's new since the line was translated, unless the last release
  has it, and the variants are worded as they are there and translate the same text as they did then.
  Saving the variants again clears that one. An untranslated line of an unreleased chapter just has
  `missing` ones. A release from before texts were recorded is judged by its wording alone.
- A flag also ends if its combination can no longer be reached.
- Neither a flag nor `dropped` wording holds up a release, but the draft shows both to the reviewer.
  They're no part of the digest or of a released table.
- A change to the cast or to a chapter is refused whole, with 422, if it would leave an unknown or
  repeated id anywhere in the script, or an extra in a party or a condition. For a fact, that's
  `unknown_fact` or `duplicate_fact`. Scene and line ids only have to be unique in their chapter.
- A branch to a chapter that isn't written yet leads nowhere until it is. Its chapter lists the name
  in `unwritten`, once, in the order first named, whether or not a play can take the branch.
- Joining twice, leaving while absent, setting a set fact or clearing a clear one changes nothing.
- Variants are kept by chapter and line id, even once the line or the chapter is deleted, and apply
  again if it comes back. They don't follow a line to another id or chapter, but can be copied there.
- Copied variants still translate the text that they were saved for. On a line with any other text,
  they're `stale` until a translator saves them (rule 5).
- A copy leaves its line's flags (rule 7), and also flags each combination that the variants weren't
  saved for, as if it were new since the line was translated. An old copy, made before copies kept
  what their variants were saved for, passes on only the combinations that its own line had too.
- A copy can end a flag only by putting back the wording of the last release, for the same text. That
  needs the `revision` of the line that's copied to, or it gets 409 `revision_needed`.
- A copy is refused first for a body that can't be read, then for its caller, for naming its own
  line, for a line that isn't in the script, with 409 `line_changed` for a `revision` that isn't the
  line's now, and for having nothing to copy.
- A line's `revision` stands for its text, its reachable combinations and its variants, and nothing
  else. So saving the same variants again keeps it, and undoing a change brings the old one back.
- Variants are refused with 409: `source_changed` if their `source` isn't the line's text now, or
  else `line_changed` if their `revision` isn't the line's now, or `revision_needed` if they have
  none and the line has a flag.
- A cast or a chapter whose `If-Match` doesn't match gets 412, `cast_changed` or `chapter_changed`.
  A new game's empty cast has an ETag too.
- Without `If-Match`, the last save wins, as it does for a copy or an unflagged line's save
  without a `revision`.
- A new title, and each variant of a save or a copy, needs a visible letter, number, punctuation mark
  or symbol in any script, or gets 400. Blank ones, such as a Hangul filler or U+2800, don't count.
  Text that was saved earlier is served, and can be released, as it is, but it isn't copied.
- A line's own text is refused if it has only spaces or direction marks.
- A chapter with no reachable line can't be released.
- Approving a draft that equals the last release returns that release with 200, and adds none. So it
  ends no flag, even if the text that the same words translate has changed.
- A deleted chapter's releases can still be fetched. A game can't be deleted.
- An admin sees a game's script and tables only by giving themselves a role. To someone with no
  role, a game's routes give 404, except for its team's. Those give 403 to anyone signed in who
  isn't an admin, whether or not the game exists.
- The last admin's `DELETE /me` gets 409 `last_admin`, after any check of their password. Restarting
  with a new `ADMIN_NAME` adds another admin, and then either may leave.
- Nobody can join under an email address, which is any name with an @ after its first character.
  An older account with such a name can't be given a role, so its owner has to join again.
- An id is 1 to 64 ASCII letters, digits, hyphens or underscores.
- A game may have 64 companions, 64 facts, 500 chapters, and 500,000 parts (openings, scenes, steps,
  branches and the characters and facts that they list). A chapter may have 2,000 lines in 8 MiB, and
  a list 100 names.
- `min_party` and `max_party` are whole numbers from 0 to 64. Anything else, even null, gets 400.
- A chapter is read back with its defaults written out, so one near 8 MiB may be too large to send
  again as it came. But an empty `facts`, `if_set` or `if_clear` is left out, as is a `min_party` or
  a `max_party` that wasn't sent, so a script that uses none of them keeps its ETag.
- A variant may repeat a listener.
- A line's text may take 2,000 bytes. It may have 14 variants of 4,000 bytes each, and a chapter is
  released only if its reachable lines' variants come to at most 8,000,000 bytes.
- Every write may use 5 s of processor time, as a change to a script may. Such a change is never
  refused for how much it writes, which in the largest game is about 100 MB.
- A script is refused with `too_many_parties` if following it takes over 30 million steps. That
  allows about 15 million pairs of a line and a party, or 1.5 million of a scene and a party. So a
  game may have about 49,000 lines if any 3 of 12 companions can hear each, or 10,000 with 3 of 20.
- Toward that limit, a party counts at a scene once for each way that it can arrive with the facts
  that matter there. A fact matters only if a condition asks about it in that scene, or in one that
  branches lead on to, whether or not they're open.
- The rules on the data in src/integrity.stet aren't checked as the server runs. The owner accepts it.
