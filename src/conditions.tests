// Tests conditions on the party's size and on story facts, through the server.
import json { Json }
import server/scenarios { Reply }
import ./main { with_server }
import ./studio { layla_alone, open_studio, small_cast, Studio, write_small_game }

with scenarios

const cast = `{"companions":[{"id":"layla","gender":"feminine"},{"id":"hala","gender":"feminine"},`
  + `{"id":"omar","gender":"masculine"}],"extras":[{"id":"guard","gender":"masculine"}]}`

fn new_game(players: Str = cast) -> Studio {
  studio = open_studio("petra")
  expect studio.writer.put("{studio.game}/cast", players).status() == 204
  studio
}

// These four write a script's JSON. A `condition` is some more members, as in `"min_party":2`.
fn say(id: Str, condition: Str = "", speaker: Str = "guard") -> Text {
  more = if condition.is_empty() { "" } else { ",{condition}" }
  "\{\"line\":\{\"id\":\"{id}\",\"speakers\":[\"{speaker}\"],\"text\":\"Hello\"{more}}}"
}

fn go(to: Str, condition: Str = "", kind: Str = "scene") -> Text {
  more = if condition.is_empty() { "" } else { ",{condition}" }
  "\{\"to\":\{\"{kind}\":\"{to}\"}{more}}"
}

fn scene(id: Str, steps: [Text] = [], branches: [Text] = []) -> Text {
  "\{\"id\":\"{id}\",\"steps\":[{steps.join(",")}],\"branches\":[{branches.join(",")}]}"
}

fn chapter(scenes: [Text], openings: Str = `["layla"]`) -> Text {
  "\{\"openings\":[{openings}],\"scenes\":[{scenes.join(",")}]}"
}

fn put(studio: Studio, id: Str, script: Str) -> Reply {
  studio.writer.put("{studio.game}/chapters/{id}", script)
}

fn report(studio: Studio, id: Str, line: Str) -> Reply {
  studio.translator.get("{studio.game}/chapters/{id}/lines/{line}")
}

fn parties(studio: Studio, id: Str, at: Str) -> Reply {
  studio.translator.get("{studio.game}/chapters/{id}/scenes/{at}/parties")
}

data Need { listeners: Text }
data Needs is Json { needs: List<Need> }

// The listeners that a line needs wording for, or its status if there are none.
fn needs(studio: Studio, id: Str, line: Str) -> Text {
  reply = report(studio, id, line)
  listeners = json.decode<Needs>(reply.body).needs.map(need => need.listeners)
  if listeners.is_empty() { reply.text_at("status") } else { listeners.join(" ") }
}

test "a party's size counts a companion who is speaking, and never an extra" {
  with_server(() => {
    petra = new_game()
    lines = [
      say("pair", `"min_party":2,"max_party":2`),
      say("alone", `"max_party":1`, speaker: "layla"),
      say("crowd", `"min_party":3`, speaker: "layla"),
      say("never", `"min_party":3,"max_party":2`),
    ]

    openings = `["layla"],["layla","hala"],["layla","hala","omar"]`
    petra.write("one", chapter([scene("gate", lines)], openings))
    expect needs(petra, "one", "pair") == "feminine_dual"
    expect needs(petra, "one", "alone") == "nobody"
    expect needs(petra, "one", "crowd") == "masculine_dual"
    expect needs(petra, "one", "never") == "unreachable"
  })
}

// Any of the `recruits` may leave, or join if the condition holds, before Layla speaks on the road.
fn camp(recruits: [Text], condition: Str) -> Text {
  var branches: List<Text> = [go("road")], tents = List<Text>()
  for name in recruits {
    branches += [go("join-{name}", condition), go("leave-{name}")]
    for step in ["join", "leave"] {
      tents.push(scene("{step}-{name}", ["\{\"{step}\":\"{name}\"}"], [go("camp")]))
    }
  }

  chapter([scene("camp", [], branches), scene("road", [say("onward", speaker: "layla")])] + tents)
}

test "a camp of twenty can be followed once it says that the party is full" {
  set_time_limit(120s)
  with_server(() => {
    recruits = List.filled_by(20, i => "c{i}")
    listed = List.filled_by(20, i => {
      "\{\"id\":\"c{i}\",\"gender\":\"{if i < 10 { "feminine" } else { "masculine" }}\"}"
    })

    petra = new_game(`{"companions":[{"id":"layla","gender":"feminine"},` + listed.join(",") + "]}")
    refused = put(petra, "one", camp(recruits, ""))
    expect refused.status() == 422 and refused.text_at("error") == "too_many_parties"

    petra.write("one", camp(recruits, `"max_party":2`))
    expect parties(petra, "one", "road").int_at("total") == 211
    expect needs(petra, "one", "onward")
      == "nobody masculine_singular feminine_singular masculine_dual feminine_dual"
  })
}

test "a party's size is a whole number from 0 to 64" {
  with_server(() => {
    petra = new_game()
    for field in ["min_party", "max_party"] {
      for size in ["0", "64", "65", "-1", "1.5", `"2"`, "null"] {
        condition = "\"{field}\":{size}"
        for gate in [
          scene("gate", [say("halt", condition)]),
          scene("gate", [], [go("gate", condition)]),
        ] {
          before = petra.writer.get("{petra.game}/chapters/one").body
          status = put(petra, "one", chapter([gate])).status()
          after = petra.writer.get("{petra.game}/chapters/one").body
          if size is "0" | "64" {
            expect status == 204 and after.contains(condition)
          } else {
            expect status == 400 and after == before
          }
        }
      }
    }
  })
}

// These are the replies of the last build that had neither facts nor sizes.
test "a script that uses neither reads back as it always has, with the same ETag" {
  with_server(() => {
    petra = write_small_game()
    petra.write(
      "one",
      layla_alone.replace("}}]}]}", `}}], "branches": [{"to": {"scene": "gate"}}]}]}`),
    )
    players = petra.writer.get("{petra.game}/cast")
    expect players.body == small_cast
    expect players.header("etag")
      == `"182d78bfd1e49f4e681c1fe6178461121cd1c3e1ded463c336d1bd770b5b6177"`

    one = petra.writer.get("{petra.game}/chapters/one")
    expect one.body
      == `{"openings":[["layla"]],"scenes":[{"id":"gate","steps":[{"line":{"id":"halt",`
        + `"speakers":["guard"],"present":[],"absent":[],"text":"Halt!"}}],`
        + `"branches":[{"to":{"scene":"gate"},"present":[],"absent":[]}]}]}`
    expect one.header("etag")
      == `"4751e4e3477bb122ceef50d7aba8e34c0cb1b2a9a08318ae24412a98b2f2d06a"`
  })
}
