// Tests conditions on the party's size and on story facts, through the server.
import json { Json }
import server/scenarios { kill, start }
import ./main { with_server }
import ./samples { small_cast, write_small_game }
import ./script_json {
  chapter, gate, go, go_to_chapter, layla_alone, no_openings, say, scene, step,
}
import ./studio { new_game, Studio }

with scenarios

const cast = `{"companions":[{"id":"layla","gender":"feminine"},{"id":"hala","gender":"feminine"},`
  + `{"id":"omar","gender":"masculine"}],"extras":[{"id":"guard","gender":"masculine"}],`
  + `"facts":["spared"]}`

data Need { listeners: Text }
data Needs is Json { needs: List<Need> }

// The listeners that a line needs wording for, or its status if there are none.
fn needs(studio: Studio, line: Str) -> Text {
  reply = studio.read(line)
  listeners = json.decode<Needs>(reply.body).needs.map(need => need.listeners)
  if listeners.is_empty() { reply.text_at("status") } else { listeners.join(" ") }
}

test "a party's size counts a companion who is speaking, and never an extra" {
  with_server(() => {
    petra = new_game(cast)
    lines = [
      say("pair", `"min_party":2,"max_party":2`),
      say("alone", `"max_party":1`, speakers: ["layla"]),
      say("crowd", `"min_party":3`, speakers: ["layla"]),
      say("never", `"min_party":3,"max_party":2`),
    ]

    openings = `[["layla"],["layla","hala"],["layla","hala","omar"]]`
    petra.write("one", gate(lines, openings))
    expect needs(petra, "one/pair") == "feminine_dual"
    expect needs(petra, "one/alone") == "nobody"
    expect needs(petra, "one/crowd") == "masculine_dual"
    expect needs(petra, "one/never") == "unreachable"
  })
}

// Any of the `recruits` may leave, or join if the condition holds, before Layla speaks on the road.
fn camp(recruits: [Text], condition: Str) -> Text {
  var branches: List<Text> = [go("road")], tents = List<Text>()
  for name in recruits {
    branches += [go("join-{name}", condition), go("leave-{name}")]
    for kind in ["join", "leave"] {
      tents.push(scene("{kind}-{name}", [step(kind, name)], [go("camp")]))
    }
  }

  chapter(
    [scene("camp", [], branches), scene("road", [say("onward", speakers: ["layla"])])] + tents
  )
}

test "a camp of twenty can be followed once it says that the party is full" {
  set_time_limit(120s)
  with_server(() => {
    recruits = List.filled_by(20, i => "c{i}")
    listed = List.filled_by(20, i => {
      "\{\"id\":\"c{i}\",\"gender\":\"{if i < 10 { "feminine" } else { "masculine" }}\"}"
    })

    petra = new_game(`{"companions":[{"id":"layla","gender":"feminine"},` + listed.join(",") + "]}")
    refused = petra.try_write("one", camp(recruits, ""))
    expect refused.status() == 422 and refused.text_at("error") == "too_many_parties"

    petra.write("one", camp(recruits, `"max_party":2`))
    expect petra.parties("one", "road").int_at("total") == 211
    expect needs(petra, "one/onward")
      == "nobody masculine_singular feminine_singular masculine_dual feminine_dual"
  })
}

test "a party's size is a whole number from 0 to 64" {
  with_server(() => {
    petra = new_game(cast)
    for field in ["min_party", "max_party"] {
      for size in ["0", "64", "65", "-1", "1.5", `"2"`, "null"] {
        condition = "\"{field}\":{size}"
        for sent in [
          scene("gate", [say("halt", condition)]),
          scene("gate", [], [go("gate", condition)]),
        ] {
          before = petra.writer.get("{petra.game}/chapters/one").body
          status = petra.try_write("one", chapter([sent])).status()
          after = petra.writer.get("{petra.game}/chapters/one").body
          if size is "0" | "64" {
            expect status == 204 and after.contains(condition)
          } else {
            expect status == 400 and after == before
          }
        }
      }
    }
  })
}

const spare = step("set", "spared")
const if_spared = `"if_set":["spared"]`
const unless_spared = `"if_clear":["spared"]`

// Omar is spared and joins, or he isn't. With `has_exile`, he may also be spared and sent away.
fn duel(has_exile: Bool = false, sparing: Str = spare) -> Text {
  onward = go_to_chapter("two")
  var branches: List<Text> = [go("mercy"), onward]
  var endings: List<Text> = [scene("mercy", [sparing, step("join", "omar")], [onward])]
  if has_exile {
    branches.push(go("exile"))
    endings.push(scene("exile", [spare], [onward]))
  }

  chapter([scene("duel", [], branches)] + endings)
}

fn write_duel() -> Studio {
  studio = new_game(cast)
  studio.write("one", duel())
  feast = scene("feast", [say("thanks", if_spared), say("mourn", unless_spared)])
  studio.write("two", chapter([feast], no_openings))
  studio
}

test "one play's facts are never mixed with another's party" {
  with_server(() => {
    petra = write_duel()
    expect needs(petra, "two/thanks") == "masculine_dual"
    expect petra.read("two/thanks").json_at("needs.0.example_party") == `["layla","omar"]`
    expect needs(petra, "two/mourn") == "feminine_singular"
  })
}

// Returns that game, with each line of "two" worded for just what it needs, and released.
fn released_duel() -> Studio {
  studio = write_duel()
  for (line, listeners) in [("thanks", "masculine_dual"), ("mourn", "feminine_singular")] {
    variants = "[\{\"listeners\":[\"{listeners}\"],\"text\":\"أهلاً\"}]"
    expect studio.save("two/{line}", variants).text_at("status") == "ready"
  }

  studio.release("two")
  studio
}

test "setting a fact in one chapter flags a line in another, and leaves its release alone" {
  with_server(() => {
    petra = released_duel()
    released = petra.fetch("two").body
    (thanks, mourn) = (petra.read("two/thanks"), petra.read("two/mourn"))

    petra.write("one", duel(has_exile: true))
    for _ in 0..2 {
      changed = petra.read("two/thanks")
      expect changed.text_at("revision") != thanks.text_at("revision")
      expect changed.json_at("missing")
        == `[{"speaker":"masculine","listeners":"feminine_singular"}]`
      expect changed.json_at("flagged") == changed.json_at("missing")
      expect petra.read("two/mourn").body == mourn.body and mourn.json_at("flagged") == "[]"
      expect petra.parties("two", "feast").body
        == `{"total":2,"parties":[["layla"],["layla","omar"]]}`
      expect petra.fetch("two").body == released

      kill()
      start([])
    }
  })
}

fn with_facts(count: Size) -> Text {
  cast.replace(`["spared"]`, json.encode(List.filled_by(count, i => "f{i}")))
}

test "a fact has to be declared, once, and a refusal changes nothing" {
  with_server(() => {
    petra = released_duel()
    petra.write("one", duel(has_exile: true))
    reads = ["cast", "chapters/one", "chapters/two/lines", "chapters/two/table"]
    before = reads.map(path => petra.writer.get("{petra.game}/{path}").body)
    expect before[0] == cast

    twice = cast.replace(`"spared"`, `"spared","spared"`)
    for (path, body, code, field) in [
      ("cast", with_facts(0), "unknown_fact", "chapters.one.spared"),
      ("cast", twice, "duplicate_fact", "cast.spared"),
      ("chapters/one", duel(sparing: step("set", "omar")), "unknown_fact", "chapters.one.omar"),
      (
        "chapters/one",
        duel(sparing: step("join", "spared")),
        "unknown_character",
        "chapters.one.spared",
      ),
      (
        "chapters/one",
        duel(sparing: say("hi", `"if_set":["omar"]`)),
        "unknown_fact",
        "chapters.one.omar",
      ),
    ] {
      refused = petra.writer.put("{petra.game}/{path}", body)
      expect refused.status() == 422
      expect refused.text_at("error") == code and refused.text_at("field") == field
    }

    expect petra.try_set_cast(with_facts(65)).status() == 400
    expect reads.map(path => petra.writer.get("{petra.game}/{path}").body) == before
  })
}

test "a line's condition is judged at its step, and a branch's after its scene's steps" {
  with_server(() => {
    petra = new_game(cast)
    first = scene(
      "gate",
      [say("again", if_spared), spare, say("now", if_spared), step("join", "omar")],
      [go("gate"), go("cell", unless_spared), go("yard", if_spared)],
    )

    yard = scene("yard", [step("clear", "spared"), say("late", if_spared)])
    petra.write("one", chapter([first, scene("cell", [say("locked")]), yard]))
    expect needs(petra, "one/again") == "masculine_dual"
    expect needs(petra, "one/now") == "feminine_singular masculine_dual"
    expect needs(petra, "one/locked") == "unreachable"
    expect needs(petra, "one/late") == "unreachable"
  })
}

// One of six chapters of ten quests. A quest may set its own fact, and its last scene asks about
// that. The first quest's middle scene also has the steps `first`, and the last ends with `last`.
fn quests(number: Int, first: [Text] = [], last: [Text] = []) -> Text {
  var scenes = List<Text>()
  for i in number * 10..number * 10 + 10 {
    var middle: List<Text> = [step("set", "f{i}")]
    var ending: List<Text> = [say("done{i}", "\"if_set\":[\"f{i}\"]")]
    if i == 0 { middle.extend(first) }
    if i == 59 { ending.extend(last) }

    next = if i % 10 == 9 { go_to_chapter("n{number + 1}") } else { go("first{i + 1}") }
    scenes += [
      scene("first{i}", [], [go("last{i}"), go("middle{i}")]),
      scene("middle{i}", middle, [go("last{i}")]),
      scene("last{i}", ending, [next]),
    ]
  }

  chapter(scenes, if number == 0 { layla_alone } else { no_openings })
}

fn write_quests() -> Studio {
  studio = new_game(with_facts(60))
  for number in 0..6 { studio.write("n{number}", quests(number)) }
  studio
}

test "sixty quests in a row are forgotten as they end, with nothing cleared" {
  with_server(() => {
    petra = write_quests()
    for i in 0..60 {
      expect needs(petra, "n{i / 10}/done{i}") == "feminine_singular"
      for part in ["first", "middle", "last"] {
        expect petra.parties("n{i / 10}", "{part}{i}").int_at("total") == 1
      }
    }
  })
}

test "a fact is remembered, with its party, for a line that's sixty quests away" {
  with_server(() => {
    petra = write_quests()
    petra.write("n0", quests(0, first: [step("join", "omar")]))
    petra.write("n5", quests(5, last: [say("epilogue", `"if_set":["f0"]`)]))
    expect needs(petra, "n5/epilogue") == "masculine_dual"
    for i in 1..60 {
      expect needs(petra, "n{i / 10}/done{i}") == "feminine_singular masculine_dual"
    }
  })
}

test "a script in which sixty facts matter at once is refused, and not guessed at" {
  set_time_limit(120s)
  with_server(() => {
    petra = write_quests()
    all_done = "\"if_set\":{json.encode(List.filled_by(60, i => "f{i}"))}"
    refused = petra.try_write("n5", quests(5, last: [say("epilogue", all_done)]))
    expect refused.status() == 422 and refused.text_at("error") == "too_many_parties"
    expect petra.read("n5/epilogue").status() == 404
  })
}

// These are the replies of the last build that had neither facts nor sizes.
test "a script that uses neither reads back as it always has, with the same ETag" {
  with_server(() => {
    petra = write_small_game()
    petra.write("one", chapter([scene("gate", [say("halt")], [go("gate")])]))
    players = petra.writer.get("{petra.game}/cast")
    expect players.body == small_cast
    expect players.header("etag")
      == `"182d78bfd1e49f4e681c1fe6178461121cd1c3e1ded463c336d1bd770b5b6177"`

    one = petra.writer.get("{petra.game}/chapters/one")
    expect one.body
      == `{"openings":[["layla"]],"scenes":[{"id":"gate","steps":[{"line":{"id":"halt",`
        + `"speakers":["guard"],"present":[],"absent":[],"text":"Halt!"}}],`
        + `"branches":[{"to":{"scene":"gate"},"present":[],"absent":[]}]}]}`
    expect one.header("etag")
      == `"4751e4e3477bb122ceef50d7aba8e34c0cb1b2a9a08318ae24412a98b2f2d06a"`

    // An empty list of facts is the same as none.
    no_facts = small_cast.replace("]}", `],"facts":[]}`)
    expect petra.try_set_cast(no_facts).header("etag") == players.header("etag")
    no_conditions = one.body.replace(`"absent":[]`, `"absent":[],"if_set":[],"if_clear":[]`)
    expect petra.try_write("one", no_conditions).header("etag") == one.header("etag")
  })
}
