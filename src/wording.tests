// The helpers here also serve the tests of flags, copies and finished tables.
import ./finished_table { FinishedLine, FinishedVariant }

pub const to_him = Combination { speaker: :masculine, listeners: :masculine_singular }
pub const to_her = Combination { speaker: :masculine, listeners: :feminine_singular }

pub fn line_with(needed: [Combination], variants: Str, source: Str = "Wait") -> DraftLine {
  decoded = json.decode<Variants>(variants) catch e { panic("{e}") }
  DraftLine {
    id: "wait",
    scene: "gate",
    source: "Wait",
    needs: needed.map(combination => Need { combination, example: 0 }),
    translation: Frozen.of(Translation { source, checked_here: [to_him], variants: decoded }),
    released: :no_release,
  }
}

pub const for_him = `{"listeners":["masculine_singular"],"text":"انتظر"}`
pub const for_her = `{"listeners":["feminine_singular","feminine_plural"],"text":"انتظري"}`
pub const from_her = `{"speaker":"feminine","text":"مهلاً"}`

// Returns the line, in a chapter whose last release has just this variant for it.
pub fn released_with(
  line: DraftLine,
  variant: FinishedVariant,
  source: Text? = "Wait",
) -> DraftLine {
  DraftLine {
    ..line,
    released: :included(FinishedLine { id: "wait", variants: [variant], source }),
  }
}

test "a variant for no listeners covers nothing" {
  expect line_with([to_him], `[{"listeners":[],"text":"انتظر"}]`).missing() == [to_him]
}
