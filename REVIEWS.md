# Reviews

## 2027-01-07, at ef26e5a
One bug, which adds flags and loses no wording. Everything here was seen on the built server.

The examples use the cast of the README: Layla, Omar and the guard. Each line is "Halt!", said by the
guard to the party. "Both" means a chapter that opens with Layla alone, or with her and Omar. "The two
variants" are "قفي!" for `feminine_singular` and "قفا!" for `masculine_dual`.

### Bug: a copy of a copy flags combinations that the variants were saved for
**Input.** Chapters `one` (line `halt`) and `three` (line `wait`) have both openings. `two` (line
`stop`) opens with Layla alone. Nothing is released, and only `halt` is translated.
1. Save `halt` with the two variants.
2. Copy to `stop` from `halt`. It gets both variants and no flag, as in the ticket's case 5.
3. Copy to `wait` from `stop`.

**The right answer.** `wait` is `ready` with no flag, as it is if it's copied straight from `halt`. It
had no flag, and the variants were saved for both of its combinations. NOTES.md has a copy flag only
"each combination that the variants weren't saved for", and says the same of a copy of that copy.
README.md called it proved that a copy "gets no others".

**What it did.** `wait` is flagged for `masculine_dual`. The reviewer's draft and `GET /chapters` show
the flag, and a save without a `revision` gets 409 `revision_needed`. Copying again, straight from
`halt`, leaves the flag. If the line in the middle is unreachable, all of the last line's combinations
are flagged. Copying back to `halt` from `stop` flags `halt` itself, though its text, its variants and
its combinations are just as they were saved.

### For the owner to decide
Each of these follows NOTES.md, and could still hurt someone.
1. **A line's first save can cover a listener that nobody saw.** A translator reads `halt` while only
   Layla can hear it. The writer adds the opening with Omar. The translator saves the one general
   variant "قفي!", with no `revision`. The line is `ready`, the draft has no flag, and it gives the
   words for one woman to the pair. Should every save need a `revision`?
2. **A copy overwrites a colleague's work unseen, and for good.** Read `stop`, let someone else save
   it, and copy to it: 200, and their variants are gone. A `revision` in the body gets 400. An
   `If-Match` header that matches nothing is ignored, on a copy and on a save of variants.
3. **A wrong copy can't always be undone by the right one.** Release `stop` with the two variants.
   Copy to it by mistake from a line with one general variant, saved for Layla alone, which flags it.
   The copy from `halt` that would put it right gets 409 `revision_needed`, so the variants have to be
   saved by hand. The ticket has no such refusal. This and 2 bear on the first question in NOTES.md.
4. **Wording for an old text can come back with no flag.** Release `halt` with the two variants. The
   writer drops the opening with Omar, and changes the text to "Halt, girl!". The translator finds that
   "قفي!" still suits, and saves the same variants. When Omar's opening returns, the line is `ready`
   with no flag, though nobody has checked "قفا!" against the new text.
5. **A very large chapter can't be sent back as it was read.** One of 250,000 empty scenes gets 413.

### What else was tried, and was right
- Copies: from the same line, with its name escaped in the path; from empty, 60,000-byte and
  NUL-filled names; with broken bodies; as each role, a stranger and nobody; and repeated with an
  idempotency key, after a restart and after losing the role.
- 100 races of a copy against five saves. Five kills during saves and copies lost nothing acknowledged.
- Data from the build at b2ee8f5 kept its table and its chapter's ETag. A copy of its invisible
  variant gets 400, as NOTES.md says.
- A game of 48,000 lines with 14 variants each, filled by copies, released, read by up to 30 callers
  at once, and restarted. Tables with 8,000,000 bytes of quotes or of control characters.
- Scripts near the limit on work in parties, facts, steps, speakers and branches, using the lowest and
  the highest of the 64 places. One change that gives 248,000 lines 14 combinations each. Every such
  save took under a second.
- Misspelled and repeated fields, odd pages and release numbers, conditional requests, odd account
  names, the last admin leaving, and a restart with a member's name as `ADMIN_NAME`.

A full or failing disk wasn't tried.
