import ./wording { for_her, for_him, from_her, line_with, to_her, to_him }

test "a line isn't finished while a reachable combination has no variant, or two" {
  lacking = line_with([to_him, to_her], "[{for_him},{from_her}]")
  expect lacking.missing() == [to_her] and finish([lacking]) is none

  doubled = line_with([to_him, to_her], "[{for_him},{for_her},{for_him}]")
  expect doubled.ambiguous() == [to_him] and finish([doubled]) is none
}

test "gaps and overlaps that can't be reached don't matter, and aren't released" {
  line = line_with([to_him, to_her], "[{for_him},{from_her},{for_her}]")
  unreached = DraftLine { ..line, needs: [], translation: none }
  some([finished]) = finish([unreached, line]) else panic("one line is reached")
  expect finished.variants == [
    FinishedVariant { combinations: [to_him], text: "انتظر" },
    FinishedVariant { combinations: [to_her], text: "انتظري" },
  ]
}

test "variants for an earlier text aren't released" {
  expect finish([line_with([to_him], "[{for_him}]", source: "Go")]) is none
  expect finish([line_with([], "[{for_him}]", source: "Go")]) is some([])
}

test "a line's text isn't in its table" {
  theirs = FinishedVariant { combinations: [], text: "مهلاً" }
  expect json.encode(FinishedLine { id: "wait", variants: [theirs], source: "Wait" })
    == `{"id":"wait","variants":[{"combinations":[],"text":"مهلاً"}]}`
}
