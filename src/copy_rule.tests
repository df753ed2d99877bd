import ./finished_table { FinishedVariant }
import ./grammar { Combination }
import ./wording { for_him, line_with, released_with, to_her, to_him, Variant }

fn given_copy(line: DraftLine, saved_for: [Combination], source: Str = "Wait") -> DraftLine {
  original = Translation { source, checked_here: saved_for, variants: [Variant { text: "مهلاً" }] }
  DraftLine { ..line, translation: Frozen.of(copy_of(line, original)) }
}

test "a copy is stale on a line with another text" {
  line = line_with([to_him], "[{for_him}]")
  expect given_copy(line, [to_him]).is_ready()
  expect given_copy(line, [to_him], source: "Go").is_stale()
}

test "a copy flags what its variants weren't saved for, and what reaches the line later" {
  untranslated = DraftLine { ..line_with([to_him, to_her], "[]"), translation: none }
  expect flagged(given_copy(untranslated, [to_him, to_her])).is_empty()
  expect flagged(given_copy(untranslated, [to_her])) == [to_him]

  copied = given_copy(line_with([to_him], "[]"), [to_him, to_her])
  expect flagged(copied).is_empty()
  expect flagged(DraftLine { ..copied, needs: untranslated.needs }) == [to_her]
}

test "a copy keeps the line's own flag, but doesn't bring back one that a release ended" {
  line = line_with([to_him, to_her], `[{"text":"رويداً"}]`)
  expect flagged(given_copy(line, [to_him, to_her])) == [to_her]

  theirs = FinishedVariant { combinations: [to_him, to_her], text: "رويداً" }
  expect flagged(given_copy(released_with(line, theirs), [to_him, to_her])).is_empty()
}
