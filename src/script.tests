fn is_chapter(text: Str) -> Bool { json.try_decode<Chapter>(text) is not none }

fn with_lines(line: Str, count: Size) -> Text {
  `{"scenes":[{"id":"gate","steps":[` + List.filled(count, "\{\"line\":{line}}").join(",") + "]}]}"
}

test "a chapter needs a scene, and a line needs a speaker" {
  expect is_chapter(`{"scenes":[{"id":"gate"}]}`) and not is_chapter(`{"scenes":[]}`)
  expect is_chapter(with_lines(`{"id":"hi","speakers":["omar"],"text":"Hi"}`, 1))
  expect not is_chapter(with_lines(`{"id":"hi","speakers":[],"text":"Hi"}`, 1))
}

test "a chapter has at most 2,000 lines, and a cast 64 companions" {
  line = `{"id":"hi","speakers":["omar"],"text":"Hi"}`
  expect is_chapter(with_lines(line, 2_000)) and not is_chapter(with_lines(line, 2_001))

  count = each(64, 65)
  companions = List.filled(count, `{"id":"omar","gender":"masculine"}`).join(",")
  expect (json.try_decode<Cast>("\{\"companions\":[{companions}]}") is none) == (count == 65)
}

test "a name can be a part of a path" {
  expect Name.of("Gate_2-a") is not none
  expect Name.of(each("", "..", "a/b", "a b", "a".repeat(65))) is none
}

test "spaces and direction marks aren't words" {
  expect Source.of("\u{200f}أهلاً") is not none and Source.of("…") is not none
  expect Source.of(each("", " \n", "\u{200f}", "\u{a0}\u{61c}\u{202b}")) is none
}
