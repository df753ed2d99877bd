import tasks
import server/scenarios
import ./main { with_server }
import ./samples {
  alone, cast, city, longer_desert, small_cast, two_gates, write_game, write_small_game,
}
import ./script_json { gate, say }
import ./studio { new_game, open_studio, sign_up, Studio }

with scenarios

test "a writer sets the cast, which a client or a stranger can't read" {
  with_server(() => {
    petra = open_studio("petra")
    path = "{petra.game}/cast"
    expect petra.writer.get(path).int_at("companions.size") == 0
    expect petra.translator.put(path, cast).status() == 403
    expect petra.writer.put(path, cast).status() == 204
    expect petra.translator.get(path).body == cast
    expect petra.client.get(path).status() == 403
    expect sign_up("stranger").get(path).status() == 404
  })
}

test "a cast that has someone twice is refused" {
  with_server(() => {
    petra = open_studio("petra")
    refused = petra.try_set_cast(cast.replace("guard", "omar"))
    expect refused.status() == 422 and refused.text_at("error") == "duplicate_character"
    expect refused.text_at("message") == "cast.omar: is in the cast twice"
  })
}

fn parties_at_gate(studio: Studio, query: Str = "") -> Text {
  studio.parties("city", "gate", query).json_at("parties")
}

test "parties carry over from one chapter to the next, and follow each change" {
  with_server(() => {
    petra = write_game("petra")
    expect parties_at_gate(petra) == `[["omar","layla"],["omar","nour"]]`

    petra.write("desert", longer_desert())
    expect parties_at_gate(petra) == `[["omar","layla"],["omar","nour"],["omar","layla","nour"]]`
    expect parties_at_gate(petra, "?from=1&limit=1") == `[["omar","nour"]]`
    expect parties_at_gate(petra, "?from=9") == "[]"

    petra.delete("desert")
    expect petra.writer.get("{petra.game}/chapters/desert").status() == 404
    expect parties_at_gate(petra) == "[]"
  })
}

test "a scene's parties come 200 to a page, or up to 1,000 if that's asked for" {
  with_server(() => {
    names = List.filled_by(8, i => "c{i}")
    companions = names.map(id => script.Character { id, gender: :feminine })
    petra = new_game(json.encode(Cast { companions }))
    var openings: List<List<Text>> = [[]]
    for name in names { openings += openings.map(party => party + [name]) }
    petra.write("one", gate([], json.encode(openings)))

    [first, rest, all] = ["", "?from=200", "?limit=1000"].map(query => {
      json.decode<Parties>(petra.parties("one", "gate", query).body)
    }) else panic("there are three pages")

    expect first.total == 256 and rest.total == 256 and all.total == 256
    expect first.parties.size == 200 and rest.parties.size == 56
    expect all.parties == first.parties + rest.parties and all.parties.sorted() == openings.sorted()

    for query in ["?limit=0", "?limit=1001", "?from=-1"] {
      expect petra.parties("one", "gate", query).status() == 400
    }
  })
}

test "a change that would leave a wrong name in the script saves nothing" {
  with_server(() => {
    petra = write_game("petra")
    path = "{petra.game}/chapters/city"
    refused = petra.writer.put(path, city(say("halt", speakers: ["zaid"])))
    expect refused.status() == 422 and refused.text_at("field") == "chapters.city.zaid"
    expect petra.writer.get(path).text_at("scenes.0.steps.0.line.speakers.0") == "guard"

    recast = petra.try_set_cast(cast.replace("nour", "rana"))
    expect recast.status() == 422 and recast.text_at("field") == "chapters.desert.nour"
    expect petra.writer.get("{petra.game}/cast").body == cast
  })
}

test "of two writers who edit the version that they read, only one succeeds" {
  with_server(() => {
    petra = write_game("petra")
    path = "{petra.game}/chapters/city"
    careful = petra.writer.with_header("if-match", petra.writer.get(path).header("etag"))
    replies = simulate(
      only: [],
      () => tasks.map_index(2, i => careful.put(path, city(say("halt", text: "Halt {i}")))),
    )
    expect replies.map(reply => reply.status()).sorted() == [204, 412]
    expect careful.delete(path).status() == 412

    winner = if replies[0].status() == 204 { 0 } else { 1 }
    saved = petra.writer.get(path)
    expect saved.contains("Halt {winner}")
      and saved.header("etag") == replies[winner].header("etag")
  })
}

test "a writer can ask that a chapter exists, or that it's new, but a cast ignores the second" {
  with_server(() => {
    petra = two_gates()
    (path, sent) = (petra.chapter_path("three"), alone("wait"))
    if_there = petra.writer.with_header("if-match", "*")
    missing = if_there.put(path, sent)
    expect missing.status() == 412 and missing.text_at("error") == "chapter_changed"
    expect if_there.delete(path).status() == 404

    if_new = petra.writer.with_header("if-none-match", "*")
    expect if_new.put(path, sent).status() == 204
    again = if_new.put(path, sent)
    expect again.status() == 412 and again.text_at("error") == "chapter_changed"
    expect if_new.put("{petra.game}/cast", small_cast).status() == 204
  })
}

fn cast_with(id: Str, gender: Str) -> Text {
  small_cast.replace(`}],"extras"`, "},\{\"id\":\"{id}\",\"gender\":\"{gender}\"}],\"extras\"")
}

test "a writer who sends If-Match doesn't overwrite a colleague's cast" {
  with_server(() => {
    petra = write_small_game()
    path = "{petra.game}/cast"
    first = petra.writer.get(path).header("etag")
    careful = petra.writer.with_header("if-match", first)
    saved = careful.put(path, cast_with("hala", "feminine"))
    expect saved.status() == 204 and saved.header("etag") != first

    refused = careful.put(path, cast_with("sami", "masculine"))
    expect refused.status() == 412 and refused.text_at("error") == "cast_changed"
    expect petra.writer.get(path).body == cast_with("hala", "feminine")

    // Without the header, the last save wins.
    expect petra.writer.put(path, small_cast).header("etag") == first
  })
}

test "of two writers who fill in a new game's cast at once, only one succeeds" {
  with_server(() => {
    petra = open_studio("petra")
    path = "{petra.game}/cast"
    careful = petra.writer.with_header("if-match", petra.writer.get(path).header("etag"))
    casts = [cast, small_cast]
    replies = simulate(only: [], () => tasks.map_index(2, i => careful.put(path, casts[i])))
    expect replies.map(reply => reply.status()).sorted() == [204, 412]
    expect petra.writer.get(path).body == casts[if replies[0].status() == 204 { 0 } else { 1 }]
  })
}

// Each way to change a script, as the method and the path in a game, with two bodies for it.
fn script_writes() -> List<(Text, Text, List<Text>)> {
  [
    ("PUT", "/cast", [cast_with("hala", "feminine"), small_cast]),
    ("PUT", "/chapters/one", [alone("halt", "Stop!"), alone("halt")]),
    ("DELETE", "/chapters/one", ["", ""]),
  ]
}

type Pick = Int where 0 <= it < 12

test "a write with If-Match works just if what its sender read is still there" (
  steps: [(Pick, Pick, Pick); 8],
) {
  with_server(() => {
    petra = write_small_game()
    var readings = Map<Text, List<(Text, Text)>>()
    for (which, wording, age) in steps {
      (method, part, bodies) = script_writes()[which % 3]
      path = petra.game + part
      if petra.writer.get(path).status() == 404 { petra.write("one", alone("halt")) }

      now = petra.writer.get(path)
      edit earlier = readings.get_or_insert(part, [])
      earlier.push((now.header("etag"), now.body))
      (etag, seen) = earlier[age % earlier.size]
      reply = petra.writer.with_header("if-match", etag).call(method, path, bodies[wording % 2])
      after = petra.writer.get(path)
      if seen != now.body {
        expect reply.status() == 412 and after.body == now.body
      } else {
        expect reply.status() == 204
        if method == "PUT" { expect reply.header("etag") == after.header("etag") }
      }
    }
  })
}
