fn is_chapter(text: Str) -> Bool { json.try_decode<Chapter>(text) is not none }

fn with_lines(line: Str, count: Size) -> Text {
  `{"scenes":[{"id":"gate","steps":[` + List.filled(count, "\{\"line\":{line}}").join(",") + "]}]}"
}

test "a chapter needs a scene, and a line needs a speaker" {
  expect is_chapter(`{"scenes":[{"id":"gate"}]}`) and not is_chapter(`{"scenes":[]}`)
  expect is_chapter(with_lines(`{"id":"hi","speakers":["omar"],"text":"Hi"}`, 1))
  expect not is_chapter(with_lines(`{"id":"hi","speakers":[],"text":"Hi"}`, 1))
}

test "a chapter has at most 2,000 lines, and a cast 64 companions" {
  line = `{"id":"hi","speakers":["omar"],"text":"Hi"}`
  expect is_chapter(with_lines(line, 2_000)) and not is_chapter(with_lines(line, 2_001))

  count = each(64, 65)
  companions = List.filled(count, `{"id":"omar","gender":"masculine"}`).join(",")
  expect (json.try_decode<Cast>("\{\"companions\":[{companions}]}") is none) == (count == 65)
}

test "a cast has at most 64 facts, and a condition lists at most 100" {
  extra = each(0, 1)
  facts = json.encode(List.filled(64 + extra, "spared"))
  expect (json.try_decode<Cast>("\{\"facts\":{facts}}") is none) == (extra == 1)

  listed = "\"{each("if_set", "if_clear")}\":{json.encode(List.filled(100 + extra, "spared"))}"
  line = `{"id":"hi","speakers":["omar"],"text":"Hi",` + listed + "}"
  expect is_chapter(with_lines(line, 1)) == (extra == 0)
}

test "setting, clearing and each fact that a condition lists count as parts" {
  asks = `"if_set":["a","b"],"if_clear":["c"],"min_party":1`
  line = `{"line":{"id":"hi","speakers":["omar"],"text":"Hi",` + asks + "}}"
  scene = `{"id":"gate","steps":[{"set":"a"},{"clear":"a"},`
    + line
    + `],"branches":[{"to":{"scene":"gate"},`
    + asks
    + "}]}"

  // A scene, three steps, a speaker, a branch and six facts.
  expect json.decode<Chapter>("\{\"scenes\":[{scene}]}").size() == 12
}

test "a name can be a part of a path" {
  expect Name.of("Gate_2-a") is not none
  expect Name.of(each("", "..", "a/b", "a b", "a".repeat(65))) is none
}

test "spaces and direction marks aren't words" {
  expect Source.of("\u{200f}أهلاً") is not none and Source.of("…") is not none
  expect Source.of(each("", " \n", "\u{200f}", "\u{a0}\u{61c}\u{202b}")) is none
}

test "a letter, a number, a punctuation mark or a symbol is visible, and nothing else is" {
  unseen = each(
    "",
    " \n",
    "\u{0}",
    "\u{7f}\u{85}",
    "\u{64e}\u{651}",
    "\u{903}",
    "\u{20dd}",
    "\u{200f}",
    "\u{600}",
    "\u{a0}\u{2028}",
    "\u{fe0f}",
    "\u{e000}",
    "\u{ffff}",
    "\u{115f}\u{3164}\u{ffa0}",
    "\u{2800}",
    "\u{1d159}",
  )

  expect not is_visible(unseen)
  for seen in ["ق", "a", "ـ", "中", "٣", "½", "Ⅳ", "…", "؟", "_", "♪", "+", "﷼", "🙂", "⠁"] {
    expect is_visible(unseen + seen + unseen)
  }
}
