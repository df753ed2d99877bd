# Notes

## Rules that must always hold
1. In a released chapter, every combination that a player can reach selects exactly one variant.
2. A line needs a combination exactly when one real play can hear it so. A translator never has to
   cover any other, and one play's facts are never mixed with another's party.
3. A script change that admits a new combination flags the lines that it affects, in any chapter.
4. A released table never changes or disappears.
5. What's released is the wording that the reviewer saw, for the source text as it is now.
6. Only a game's team sees it, each does only their role's work, and a client never sees a draft.
7. A save or a copy never clears the flag on a combination that its translator wasn't shown.
8. A save or a copy that names a revision or an ETag never overwrites a change that its sender hasn't
   seen, even when two arrive at once. A `revision` doesn't stand for the text that the variants
   translate, so saving the same variants again isn't a change under this rule.
9. Deleting accounts never leaves the studio without an admin.
10. A fact that no condition asks about never changes a report, a revision, a list of parties or a
    digest.
11. A copy changes no line but the one in its path, and takes nothing from another game. Copying
    through other lines gives the same flags as copying straight from the line where the variants
    were saved.
12. A draft shows everything that releasing it would take out of the client's table. An approval
    names only the digest, so `dropped` is true of the last release at the time the draft is read.

## Other rules

### Scripts
- A line is said even if none of its listeners is there, and then needs wording for `nobody`.
- A condition only closes a branch or skips a line, so a party's size never stops a `join` or an
  opening. One that can never hold is accepted. `min_party` and `max_party` are whole numbers from 0
  to 64, and anything else, even null, gets 400.
- Joining twice, leaving while absent, setting a set fact or clearing a clear one changes nothing.
- A fact may have a character's id, and has nothing to do with them. It never appears in a party, and
  a scene lists and counts each party once, however many ways its facts can stand.
- A branch to a chapter that isn't written yet leads nowhere until it is. Its chapter lists the name
  in `unwritten`, once, in the order first named, whether or not a play can take the branch.
- An id is 1 to 64 ASCII letters, digits, hyphens or underscores. Scene and line ids only have to be
  unique in their chapter. A line's text is refused if it has only spaces or direction marks.
- A change to the cast or to a chapter is refused whole, with 422, if it would leave an unknown or
  repeated id anywhere in the script, or an extra in a party or a condition. For a fact, that's
  `unknown_fact` or `duplicate_fact`.
- When a cast or a chapter is read back, an empty `facts`, `if_set` or `if_clear` is left out, as is a
  `min_party` or a `max_party` that wasn't sent. Its ETag is that of what's read back.
- A cast or a chapter whose `If-Match` doesn't match gets 412, `cast_changed` or `chapter_changed`,
  and without that header the last save wins. A new game's empty cast has an ETag too. A chapter
  that's saved with `If-None-Match: *` gets 412 if it exists. The cast ignores that header if it
  comes without `If-Match`.

### Variants
- **What's kept.** Variants are kept by chapter and line id, even once the line or the chapter is
  deleted, and apply again if it comes back. They reach another id or chapter only by a copy.
- **Visible text.** A new title, and each variant of a save or a copy, needs a visible letter, number,
  punctuation mark or symbol in any script, or gets 400. Blank ones, such as a Hangul filler or
  U+2800, don't count. Older text that lacks one is served, and can be released, but isn't copied.
- **Flags.** A reachable combination is flagged for either of two reasons.
  - Its chapter has been released, and the last release lacks it for this line. That flag stays until
    the next release.
  - The line has been translated, but not checked for it. That's excused if the last release has the
    combination, with the line worded as it is now, as a translation of the same text. A release from
    before texts were recorded is judged by its wording alone.

  A save checks the line for all that can reach it then. A copy checks it for those of them that its
  variants were saved for, apart from any that are already flagged for the second reason. An old copy,
  which didn't keep what its variants were saved for, passes on only what it was checked for.
- **Revisions.** A `revision` stands only for a line's text, reachable combinations and variants, so
  undoing a change brings the old one back. A save or a copy that names any but the line's present one
  gets 409 `line_changed`. With none, the last one wins, except that a save to a flagged line, or a
  copy that would end a flag, gets 409 `revision_needed`.
- **The order of refusals.** A save or a copy is refused first for a body that can't be read. A save
  is then refused for a variant that shows nothing, for its caller, for a line that isn't in the
  script, with 409 `source_changed` if its `source` isn't the line's text now, and for its revision.
  A copy is refused for its caller, for naming its own line, for a line that isn't in the script,
  with `line_changed`, for having nothing to copy, and with `revision_needed`.

### Releases
- Neither a flag nor `dropped` wording holds up a release, and neither is part of the digest or of a
  released table. A chapter with no reachable line can't be released.
- Approving a draft that equals the last release returns that release with 200, and adds none. So it
  ends no flag, even if the text that the same words translate has changed.
- A deleted chapter's releases can still be fetched. A game can't be deleted.

### Accounts
- An admin sees a game's script and tables only by giving themselves a role. To someone with no
  role, a game's routes give 404, except for its team's. Those give 403 to anyone signed in who
  isn't an admin, whether or not the game exists.
- The last admin's `DELETE /me` gets 409 `last_admin`, after any check of their password.
- Nobody can join under an email address, which is any name with an @ after its first character.
  An older account with such a name can't be given a role, so its owner has to join again.
