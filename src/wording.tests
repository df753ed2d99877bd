import ./finished_table { finish, FinishedVariant }

const to_him = Combination { speaker: :masculine, listeners: :masculine_singular }
const to_her = Combination { speaker: :masculine, listeners: :feminine_singular }

fn line_with(needed: [Combination], variants: Str, source: Str = "Wait") -> DraftLine {
  decoded = json.decode<Variants>(variants) catch e { panic("{e}") }
  DraftLine {
    id: "wait",
    scene: "gate",
    source: "Wait",
    needs: needed.map(combination => Need { combination, example: 0 }),
    translation: Frozen.of(Translation { source, checked_here: [to_him], variants: decoded }),
    released: :no_release,
  }
}

const for_him = `{"listeners":["masculine_singular"],"text":"انتظر"}`
const for_her = `{"listeners":["feminine_singular","feminine_plural"],"text":"انتظري"}`
const from_her = `{"speaker":"feminine","text":"مهلاً"}`

test "a line isn't finished while a reachable combination has no variant, or two" {
  lacking = line_with([to_him, to_her], "[{for_him},{from_her}]")
  expect lacking.missing() == [to_her] and finish([lacking]) is none

  doubled = line_with([to_him, to_her], "[{for_him},{for_her},{for_him}]")
  expect doubled.ambiguous() == [to_him] and finish([doubled]) is none
}

test "gaps and overlaps that can't be reached don't matter, and aren't released" {
  line = line_with([to_him, to_her], "[{for_him},{from_her},{for_her}]")
  unreached = DraftLine { ..line, needs: [], translation: none }
  some([finished]) = finish([unreached, line]) else panic("one line is reached")
  expect finished.variants == [
    FinishedVariant { combinations: [to_him], text: "انتظر" },
    FinishedVariant { combinations: [to_her], text: "انتظري" },
  ]
}

test "variants for an earlier text aren't released" {
  expect finish([line_with([to_him], "[{for_him}]", source: "Go")]) is none
  expect finish([line_with([], "[{for_him}]", source: "Go")]) is some([])
}

test "a variant for no listeners covers nothing" {
  expect line_with([to_him], `[{"listeners":[],"text":"انتظر"}]`).missing() == [to_him]
}

fn released_with(variant: FinishedVariant, source: Text? = "Wait") -> FinishedLine {
  FinishedLine { id: "wait", variants: [variant], source }
}

test "a new combination is flagged, even if a variant covers it" {
  line = line_with([to_him, to_her], `[{"text":"مهلاً"}]`)
  expect line.is_ready() and line.flagged() == [to_her]
  hers = FinishedVariant { combinations: [to_her], text: "مهلاً" }
  expect DraftLine { ..line, released: :included(released_with(hers)) }.flagged() == [to_him]
  expect DraftLine { ..line, translation: none }.flagged().is_empty()
}

test "a release excuses its words only for its own text, unless it's too old to have recorded one" {
  line = line_with([to_him, to_her], `[{"text":"مهلاً"}]`)
  theirs = FinishedVariant { combinations: [to_him, to_her], text: "مهلاً" }
  expect DraftLine { ..line, released: :included(released_with(theirs, "Wait")) }.flagged()
    .is_empty()
  expect DraftLine { ..line, released: :included(released_with(theirs, "Go")) }.flagged()
    == [to_her]
  expect DraftLine { ..line, released: :included(released_with(theirs, none)) }.flagged().is_empty()
}

test "a line's text isn't in its table" {
  theirs = FinishedVariant { combinations: [], text: "مهلاً" }
  expect json.encode(released_with(theirs))
    == `{"id":"wait","variants":[{"combinations":[],"text":"مهلاً"}]}`
}

fn given_copy(line: DraftLine, saved_for: [Combination], source: Str = "Wait") -> DraftLine {
  original = Translation { source, checked_here: saved_for, variants: [Variant { text: "مهلاً" }] }
  DraftLine { ..line, translation: Frozen.of(line.copy_of(original)) }
}

test "a copy is stale on a line with another text" {
  line = line_with([to_him], "[{for_him}]")
  expect given_copy(line, [to_him]).is_ready()
  expect given_copy(line, [to_him], source: "Go").is_stale()
}

test "a copy flags what its variants weren't saved for, and what reaches the line later" {
  untranslated = DraftLine { ..line_with([to_him, to_her], "[]"), translation: none }
  expect given_copy(untranslated, [to_him, to_her]).flagged().is_empty()
  expect given_copy(untranslated, [to_her]).flagged() == [to_him]

  copied = given_copy(line_with([to_him], "[]"), [to_him, to_her])
  expect copied.flagged().is_empty()
  expect DraftLine { ..copied, needs: untranslated.needs }.flagged() == [to_her]
}

test "a copy keeps the line's own flag, but doesn't bring back one that a release ended" {
  line = line_with([to_him, to_her], `[{"text":"رويداً"}]`)
  expect given_copy(line, [to_him, to_her]).flagged() == [to_her]

  theirs = FinishedVariant { combinations: [to_him, to_her], text: "رويداً" }
  expect given_copy(DraftLine { ..line, released: :included(released_with(theirs)) }, [
    to_him,
    to_her,
  ])
    .flagged()
    .is_empty()
}
