import format { Flat }
import json
import random
import ./model
import ./survey

fn resolved(scenes: Str) -> Story {
  chapter = json.decode<Chapter>("\{\"scenes\":[{scenes}]}") catch e { panic("{e}") }
  resolve(cast(), Map.of_pairs([("one", Frozen.of(chapter))]))
}

fn cast() -> Cast {
  Cast {
    companions: [
      script.Character { id: "layla", gender: :feminine },
      script.Character { id: "omar", gender: :masculine },
    ],
    extras: [script.Character { id: "guard", gender: :masculine }],
  }
}

fn fault_in(scenes: Str) -> Text {
  _ = resolved(scenes) catch fault { return "{fault.chapter else ""}: {fault.kind} {fault.name}" }
  "none"
}

test "a name that's wrong is reported with its chapter" {
  expect fault_in(`{"id":"a"},{"id":"a"}`) == "one: duplicate_scene a"
  expect fault_in(`{"id":"a","branches":[{"to":{"scene":"b"}}]}`) == "one: unknown_scene b"
  expect fault_in(`{"id":"a","steps":[{"join":"zaid"}]}`) == "one: unknown_character zaid"
  expect fault_in(`{"id":"a","steps":[{"leave":"guard"}]}`) == "one: not_a_companion guard"
  expect fault_in(`{"id":"a","steps":[{"clear":"omar"}]}`) == "one: unknown_fact omar"

  line = `{"line":{"id":"hi","speakers":["omar"],"text":"Hi"}}`
  expect fault_in("\{\"id\":\"a\",\"steps\":[{line}]},\{\"id\":\"b\",\"steps\":[{line}]}")
    == "one: duplicate_line hi"
}

test "nobody is both a companion and an extra" {
  expect resolve(Cast { ..cast(), extras: cast().companions }, Map()) fails Fault {
    kind: :duplicate_character,
    name: "layla",
    chapter: none,
  }
}

test "a branch to a chapter that isn't written leads nowhere, but its condition is checked" {
  expect resolved(`{"id":"a","branches":[{"to":{"chapter":"two"}}]}`).scenes[0].branches.is_empty()
  expect fault_in(`{"id":"a","branches":[{"to":{"chapter":"two"},"absent":["zaid"]}]}`)
    == "one: unknown_character zaid"
  expect fault_in(`{"id":"a","branches":[{"to":{"chapter":"two"},"if_clear":["spared"]}]}`)
    == "one: unknown_fact spared"
}

test "a speaker isn't their own listener, and nobody listens twice" {
  everyone: script.Names = ["guard", "layla", "guard", "omar"]
  line = Line { id: "hi", speakers: ["guard", "omar"], listeners: everyone, text: "Hi" }
  [guard, omar] = Roster.of(cast()).voices(line) else panic("it has two speakers")
  expect names_in(cast(), guard.companions) == ["layla", "omar"] and guard.extras == Headcount {}
  expect names_in(cast(), omar.companions) == ["layla"]
  expect omar.extras == Headcount { masculine: 1 }
  empty = Situation { party: 0 }
  expect guard.condition.admits(empty) and not omar.condition.admits(empty)
}

// Expects the lines to need just what the model hears, each with a party that the model heard it
// with, and each scene to list just the model's parties. Returns those needs.
fn compare_with_model(players: Cast, chapters: Map<Text, Frozen<Chapter>>) -> List<Text> {
  surveys = survey.survey(resolve(players, chapters), 1_000_000)
  plays = model.play(players, chapters)
  var needed = List<Text>(), position = 0
  for id, chapter in chapters {
    for scene in chapter.scenes {
      listed = surveys[position].parties.map(party => names_in(players, party).sorted())
      expect listed.sorted() == plays.parties_at(id, scene.id)
      for at, step in scene.steps {
        :line(line) = step else continue
        for need in surveys[position].needs[at] {
          what = model.label(id, line.id, need.combination)
          expect plays.heard.has(model.Hearing {
            what,
            party: names_in(players, need.example).sorted(),
          })

          needed.push(what)
        }
      }

      position += 1
    }
  }

  expect needed.sorted() == model.play_every_way(players, chapters)
  needed
}

test "the lines need just what's heard by playing the game in every way" (seed: u64) {
  var rng = random.new(seed), chapters = Map<Text, Frozen<Chapter>>()
  players = model.any_cast(edit rng)
  for id in model.chapter_ids { chapters[id] = Frozen.of(model.any_chapter(edit rng)) }
  _ = compare_with_model(players, chapters)
}

// This compares the order of the parties and the choice of each example too.
test "a fact that no condition asks about changes nothing that's found" (seed: u64) {
  var rng = random.new(seed), chapters = Map<Text, Frozen<Chapter>>()
  var players = model.any_cast(edit rng)
  for id in model.chapter_ids { chapters[id] = Frozen.of(model.any_chapter(edit rng)) }
  before = found_in(players, chapters)

  // It takes the place of a fact that the made-up chapters never name, and moves the others.
  declared: List<Name> = ["idle"] + players.plot.value.facts.filter(fact => fact != "f0")
  players.plot = Flat(script.Plot { facts: declared })
  for id in model.chapter_ids {
    var chapter = copy chapters[id].value
    for edit scene in chapter.scenes {
      for _ in 0..rng.below(3) {
        step = if rng.below(2) == 0 { script.Step.set("idle") } else { script.Step.clear("idle") }
        scene.steps.insert(rng.below(scene.steps.size + 1), step)
      }
    }

    chapters[id] = Frozen.of(chapter)
  }

  expect found_in(players, chapters) == before
}

// Returns each scene's parties, and the needs of those of its steps that have any.
fn found_in(players: Cast, chapters: Chapters) -> List<survey.SceneSurvey> {
  survey.survey(resolve(players, chapters), 1_000_000).map(found => {
    survey.SceneSurvey { ..found, needs: found.needs.filter(needs => not needs.is_empty()) }
  })
}

// Rana joins, speaks, listens, opens and closes a branch, and leaves.
const ranas_chapter = """
  \{"scenes": [
    \{"id": "road", "steps": [
        \{"line": \{"id": "early", "speakers": ["rana"], "text": "Hi"}},
        \{"line": \{"id": "alone", "speakers": ["guard"], "absent": ["rana"], "text": "Hi"}},
        \{"join": "rana"},
        \{"line": \{"id": "says", "speakers": ["rana"], "text": "Hi"}},
        \{"line": \{"id": "all", "speakers": ["guard"], "present": ["rana"], "text": "Hi"}},
        \{"line": \{"id": "named", "speakers": ["guard"], "listeners": ["rana"], "text": "Hi"}}],
      "branches": [
        \{"to": \{"scene": "inn"}, "present": ["rana"]},
        \{"to": \{"scene": "cave"}, "absent": ["rana"]}]},
    \{"id": "inn", "steps": [
      \{"leave": "rana"},
      \{"line": \{"id": "gone", "speakers": ["guard", "rana"], "text": "Hi"}}]},
    \{"id": "cave", "steps": [\{"line": \{"id": "shut", "speakers": ["guard"], "text": "Hi"}}]}]}
  """

test "a companion counts the same at each place in a full cast, alone or with all the others" {
  chapter = json.decode<Chapter>(ranas_chapter) catch e { panic("{e}") }
  var rng = random.new(1)
  others = model.bystanders(edit rng, 63)
  for gender in Casting.all {
    for opening in [List<Name>(), others.map(each => each.id)] {
      chapters = Map<Text, Frozen<Chapter>>.of_pairs([
        ("one", Frozen.of(Chapter { ..chapter, openings: [opening] })),
      ])
      for place in 0..64 {
        var companions = copy others
        companions.insert(place, script.Character { id: "rana", gender })
        needed = compare_with_model(Cast { ..cast(), companions }, chapters)
        expect needed.any(what => what.starts_with("one/gone"))
      }
    }
  }
}
