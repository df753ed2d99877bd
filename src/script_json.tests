// Writes the JSON of a chapter, as a writer would send it. It's built as text, so that a test can
// send what the service's own types rule out. An empty list is left out.
import json

// These are a chapter's `openings`.
pub const no_openings = "[]"
pub const layla_alone = `[["layla"]]`
pub const both_openings = `[["layla"],["layla","omar"]]`

// `more` is any other members of the line, as in `"min_party":2`.
pub fn say(id: Str, more: Str = "", text: Str = "Halt!", speakers: [Text] = ["guard"]) -> Text {
  line = object([
    member("id", json.quote(id)),
    member("speakers", json.encode(speakers)),
    member("text", json.quote(text)),
    more,
  ])

  object([member("line", line)])
}

// Any other step, whose `kind` is "join", "leave", "set" or "clear".
pub fn step(kind: Str, id: Str) -> Text { object([member(kind, json.quote(id))]) }

// A `condition` is some more members of the branch, as in `"max_party":2`.
pub fn go(to: Str, condition: Str = "") -> Text { branch("scene", to, condition) }

pub fn go_to_chapter(to: Str, condition: Str = "") -> Text { branch("chapter", to, condition) }

fn branch(kind: Str, to: Str, condition: Str) -> Text {
  object([member("to", object([member(kind, json.quote(to))])), condition])
}

pub fn scene(id: Str, steps: [Text] = [], branches: [Text] = []) -> Text {
  object([
    member("id", json.quote(id)),
    member("steps", list(steps)),
    member("branches", list(branches)),
  ])
}

pub fn chapter(scenes: [Text], openings: Str = layla_alone) -> Text {
  object([member("openings", openings), member("scenes", list(scenes))])
}

// A chapter whose only scene is "gate".
pub fn gate(steps: [Text], openings: Str = layla_alone) -> Text {
  chapter([scene("gate", steps)], openings)
}

fn member(name: Str, value: Str) -> Text {
  if value == "[]" { "" } else { "\"{name}\":{value}" }
}

fn object(members: [Text]) -> Text { "\{{members.filter(each => not each.is_empty()).join(",")}}" }

fn list(items: [Text]) -> Text { "[{items.join(",")}]" }
