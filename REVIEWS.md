# Reviews
Both bugs below have since been fixed, and the owner's cases 2, 3, 4 and 6 settled. In case 2, a copy
is guarded by a `revision`, and `If-Match` is still ignored.

## 2027-01-07, at ef26e5a
One bug, which adds flags and loses no wording. Everything here was seen on the built server.

The examples use the cast of the README: Layla, Omar and the guard. Each line is "Halt!", said by the
guard to the party. "Both" means a chapter that opens with Layla alone, or with her and Omar. "The two
variants" are "قفي!" for `feminine_singular` and "قفا!" for `masculine_dual`.

### Bug: a copy of a copy flags combinations that the variants were saved for
**Input.** Chapters `one` (line `halt`) and `three` (line `wait`) have both openings. `two` (line
`stop`) opens with Layla alone. Nothing is released, and only `halt` is translated.
1. Save `halt` with the two variants.
2. Copy to `stop` from `halt`. It gets both variants and no flag, as in the ticket's case 5.
3. Copy to `wait` from `stop`.

**The right answer.** `wait` is `ready` with no flag, as it is if it's copied straight from `halt`. It
had no flag, and the variants were saved for both of its combinations. NOTES.md has a copy flag only
"each combination that the variants weren't saved for", and says the same of a copy of that copy.
README.md called it proved that a copy "gets no others".

**What it did.** `wait` is flagged for `masculine_dual`. The reviewer's draft and `GET /chapters` show
the flag, and a save without a `revision` gets 409 `revision_needed`. Copying again, straight from
`halt`, leaves the flag. If the line in the middle is unreachable, all of the last line's combinations
are flagged. Copying back to `halt` from `stop` flags `halt` itself, though its text, its variants and
its combinations are just as they were saved.

### For the owner to decide
Each of these follows NOTES.md, and could still hurt someone.
1. **A line's first save can cover a listener that nobody saw.** A translator reads `halt` while only
   Layla can hear it. The writer adds the opening with Omar. The translator saves the one general
   variant "قفي!", with no `revision`. The line is `ready`, the draft has no flag, and it gives the
   words for one woman to the pair. Should every save need a `revision`?
2. **A copy overwrites a colleague's work unseen, and for good.** Read `stop`, let someone else save
   it, and copy to it: 200, and their variants are gone. A `revision` in the body gets 400. An
   `If-Match` header that matches nothing is ignored, on a copy and on a save of variants.
3. **A wrong copy can't always be undone by the right one.** Release `stop` with the two variants.
   Copy to it by mistake from a line with one general variant, saved for Layla alone, which flags it.
   The copy from `halt` that would put it right gets 409 `revision_needed`, so the variants have to be
   saved by hand. The ticket has no such refusal. This and 2 bear on the first question in NOTES.md.
4. **Wording for an old text can come back with no flag.** Release `halt` with the two variants. The
   writer drops the opening with Omar, and changes the text to "Halt, girl!". The translator finds that
   "قفي!" still suits, and saves the same variants. When Omar's opening returns, the line is `ready`
   with no flag, though nobody has checked "قفا!" against the new text.
5. **A very large chapter can't be sent back as it was read.** One of 250,000 empty scenes gets 413.

### What else was tried, and was right
- Copies: from the same line, with its name escaped in the path; from empty, 60,000-byte and
  NUL-filled names; with broken bodies; as each role, a stranger and nobody; and repeated with an
  idempotency key, after a restart and after losing the role.
- 100 races of a copy against five saves. Five kills during saves and copies lost nothing acknowledged.
- Data from the build at b2ee8f5 kept its table and its chapter's ETag. A copy of its invisible
  variant gets 400, as NOTES.md says.
- A game of 48,000 lines with 14 variants each, filled by copies, released, read by up to 30 callers
  at once, and restarted. Tables with 8,000,000 bytes of quotes or of control characters.
- Scripts near the limit on work in parties, facts, steps, speakers and branches, using the lowest and
  the highest of the 64 places. One change that gives 248,000 lines 14 combinations each. Every such
  save took under a second.
- Misspelled and repeated fields, odd pages and release numbers, conditional requests, odd account
  names, the last admin leaving, and a restart with a member's name as `ADMIN_NAME`.

A full or failing disk wasn't tried.

## 2027-01-07, at 8db9fa0
A second review of the same code, so all of the above is still open. It found one more bug, which
needs a game near the size limit and loses nothing. Everything here was seen on the built server, and
the examples use the same words as above.

### Bug: a game that's within every limit gets 413 for a small change to its script
**Input.** The cast is 64 companions, all `chosen`: `c1` to `c63`, and then `hero`.
1. Save chapters `n0` to `n119`, with no openings. Each has one scene of 2,000 lines, said by `hero`
   to the party, and a branch to the next chapter. Each gets 204.
2. Save the chapter `start`:

       {"openings": [["hero"], ["hero", "c1"], ["hero", "c1", "c2"], ["hero", "c1", "c2", "c3"]],
        "scenes": [{"id": "s", "branches": [{"to": {"chapter": "n0"}}]}]}

**The right answer.** 204, and each line then needs 14 combinations. The game has 121 chapters, about
480,000 parts and under a million pairs of a line and a party. NOTES.md allows 500, 500,000 and about
15 million. It's accepted if `hero` is just listed first in the cast, or if `start` is saved first.

**What it did.** 413 `too_large` for a body of 139 bytes, with "a change can write at most 67108864
bytes (max_change_bytes)…", which tells a writer nothing that they can act on. Nothing is saved. It
happens with 118 such chapters, and not with 116.

A game that was accepted can't always be edited either. Save `start` first, then a chapter `extra` that
opens with `hero` and `c9` and leads to `n0`, and then the 120 chapters. Deleting `extra` gets the same
413, and so does giving `start` one more opening, with `hero` and `c20`.

### For the owner to decide
6. **A misspelled chapter in a branch can take wording out of the client's table, with no warning.**
   Omar joins in `one`, which leads to `two`. `two` also opens with Layla alone, and has `stop` with the
   two variants, and a line that's said only if Omar is present. Release both. The writer then saves
   `one` with a branch to `Two`, and gets 204. The draft of `two` has no flag, and releasing it drops
   "قفا!" and the whole second line. The only sign is a count of one `unreachable` line. Should branches
   that lead nowhere be listed, or a draft show what it would remove from the last release?
7. **A client can't tell that a table has fallen behind the script.** Go on from 6, and mend the branch.
   Both lines are flagged for the team, but `GET /releases` lists `two` as before, with no sign that a
   play can now reach what its table lacks. SPEC.md asks only that the table stays intact.
8. **A branching game holds far fewer lines than the 49,000 in NOTES.md.** That figure is for long scenes
   and one speaker. With the same 3 of 12 companions, `too_many_parties` came after 20,000 lines if each
   scene has ten lines and two branches, after 12,000 with five lines, and after 7,000 in long scenes if
   any of the 12 may speak. The figure was put to the owner as the size of the largest game.
9. **A stranger can join under a name that looks like a colleague's.** Beside "ليلى", the same name in
   Arabic presentation forms is another account, and so is `layla` with a Cyrillic "а". An admin gives
   roles by name alone, and the team's list shows nothing else to tell them apart.
10. **A leaked admin password is hard to shut out.** No route changes a password, or removes
    someone else's account. A restart with a new `ADMIN_PASSWORD` keeps the old one, and after one with
    a new `ADMIN_NAME`, the old admin's token still works. What does work is to sign in as the old admin
    and `DELETE /me`, once there's another.
11. **`/healthz` says `ok` while nothing can be saved,** as when every write to the disk fails, or the
    data folder has been removed. The writes themselves get 503 or 507.

### What else was tried, and was right
- A disk that fills and then has room, and seven patterns of failed writes and syncs, during saves and
  releases. Nothing acknowledged was lost, and no release changed. The faults were a limit on file size
  and injected errors, and not a real full disk.
- Data files cut short, emptied, removed or with a bit changed. The server refuses to start, unless a
  file was cut short after a kill. Then it logs that, and starts without the writes that were cut off.
- The data folder reached through a link, replaced while in use, and opened by a second server.
- Releases until memory was full, at 256 MB, 512 MB and 4 GB. Refusals were 507 or 503, tables were still
  served, and it restarted within the same limit.
- Three minutes of 30 translators, two writers and four clients on over 1 GB of data, through rewrites
  of the log, five kills and a clean stop. Nothing was refused or lost, and no reply took 2 s.
- 200 fetches of a 10 MB table at once, 24 uploads of 4 MB chapters at once, and reports on 2,000 lines
  with the longest variants, or with a listener repeated 58,000 times.
- 69,000 random steps in 864 small games, with 127 kills, against a model written for this review:
  reports, counts, parties, drafts and every release. It gave a copy the flags that the code does, so it
  says nothing of the first review's bug.
- Empty, cut-off and gzipped bodies, bad UTF-8, half a surrogate pair, a step with two kinds, odd party
  sizes, an idempotency key reused on another line or body, and an Arabic or email `ADMIN_NAME`.
- README.md's examples, run as they're written.
