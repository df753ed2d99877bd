// Helpers for the tests that run the server.
import json
import server/scenarios { Reply, TestClient, anonymous, as_user }

pub fn sign_up(name: Str) -> TestClient {
  as_user(name).with_login(anonymous().post("/join", "name={name}&password={name}+password", :form))
}

pub fn log_in(name: Str) -> TestClient {
  as_user(name)
    .with_login(anonymous().post("/login", "name={name}&password={name}+password", :form))
}

// One game, with a person in each role. `game` is its path.
pub data Studio {
  game: Text,
  admin: TestClient,
  writer: TestClient,
  translator: TestClient,
  reviewer: TestClient,
  client: TestClient,
}

pub fn hire(admin: TestClient, game: Str, name: Str, role: Str) -> TestClient {
  person = sign_up(name)
  expect admin.put("{game}/team/{name}", "\{\"roles\":[\"{role}\"]}").status() == 200
  person
}

pub fn open_studio(title: Str) -> Studio {
  admin = log_in("admin")
  id = admin.post("/games", "\{\"title\":\"{title}\"}").text_at("id")
  game = "/games/{id}"
  Studio {
    writer: hire(admin, game, "{title}-writer", "writer"),
    translator: hire(admin, game, "{title}-translator", "translator"),
    reviewer: hire(admin, game, "{title}-reviewer", "reviewer"),
    client: hire(admin, game, "{title}-client", "client"),
    game,
    admin,
  }
}

pub const cast = `{"companions":[{"id":"omar","gender":"masculine"},`
  + `{"id":"layla","gender":"feminine"},{"id":"nour","gender":"feminine"}],`
  + `"extras":[{"id":"guard","gender":"masculine"}]}`

// Omar sets out with Layla or with Nour, and goes on to the chapter "city".
pub const desert = """
  \{"openings": [["omar"]], "scenes": [
    \{"id": "well", "branches": [\{"to": \{"scene": "north"}}, \{"to": \{"scene": "south"}}]},
    \{"id": "north", "steps": [\{"join": "layla"}], "branches": [\{"to": \{"chapter": "city"}}]},
    \{"id": "south", "steps": [\{"join": "nour"}], "branches": [\{"to": \{"chapter": "city"}}]}]}
  """

// The same, except that the south road may also be taken after the north one.
pub fn longer_desert() -> Text {
  north = `"layla"}], "branches": [`
  desert.replace(north, north + `{"to": {"scene": "south"}}, `)
}

// The guard speaks to the whole party, and Omar to his companions.
pub const city = """
  \{"scenes": [\{"id": "gate", "steps": [
    \{"line": \{"id": "halt", "speakers": ["guard"], "text": "Halt!"}},
    \{"line": \{"id": "wait", "speakers": ["omar"], "text": "Wait here."}},
    \{"line": \{"id": "peace", "speakers": ["omar"], "listeners": ["guard"], "text": "Peace."}}]}]}
  """

// Returns a game with that cast and those two chapters.
pub fn write_game(title: Str) -> Studio {
  studio = open_studio(title)
  expect studio.writer.put("{studio.game}/cast", cast).status() == 204
  studio.write("desert", desert)
  studio.write("city", city)
  studio
}

pub fn Studio.write(self, chapter: Str, script: Str) {
  expect @writer.put("{@game}/chapters/{chapter}", script).status() == 204
}

// Saves variants for one of the city's lines, as a translator who has just read it.
pub fn Studio.translate(self, line: Str, variants: Str) -> Reply {
  path = "{@game}/chapters/city/lines/{line}"
  opened = @translator.get(path)
  seen = "\"source\":{opened.json_at("source")},\"revision\":{opened.json_at("revision")}"
  @translator.put("{path}/variants", "\{{seen},\"variants\":{variants}}")
}

// Returns the path of a line that's named as in "city/halt".
pub fn Studio.line_path(self, line: Str) -> Text {
  "{@game}/chapters/{line.replace("/", "/lines/")}"
}

pub fn Studio.copy_line(self, to: Str, from: Str, revision: Str? = none) -> Reply {
  (chapter, some(line)) = from.cut('/') else panic("a line is named with its chapter")
  var body = json.object().put("chapter", chapter).put("line", line)
  if revision is some(seen) { body = body.put("revision", seen) }
  @translator.post("{@line_path(to)}/copy", body.finish())
}

// Returns that game, with all that the city needs translated.
pub fn translate_game(title: Str) -> Studio {
  studio = write_game(title)
  _ = studio.translate("halt", `[{"listeners":["masculine_dual"],"text":"قفا!"}]`)
  _ = studio.translate("wait", `[{"listeners":["feminine_singular"],"text":"انتظري هنا."}]`)
  _ = studio.translate("peace", `[{"text":"السلام عليكم."}]`)
  studio
}

pub fn Studio.draft(self) -> Reply { @reviewer.get("{@game}/chapters/city/draft") }

pub fn Studio.approve(self, digest: Str) -> Reply {
  @reviewer.post("{@game}/chapters/city/releases", "\{\"digest\":\"{digest}\"}")
}

pub fn Studio.release(self) -> Reply { @approve(@draft().text_at("digest")) }

pub fn Studio.fetch(self) -> Reply { @client.get("{@game}/chapters/city/table") }

// A smaller game, whose only chapter is "one". In it the guard says "Halt!" to the party.
pub const small_cast = `{"companions":[{"id":"layla","gender":"feminine"},`
  + `{"id":"omar","gender":"masculine"}],"extras":[{"id":"guard","gender":"masculine"}]}`

pub const layla_alone = """
  \{"openings": [["layla"]], "scenes": [\{"id": "gate", "steps": [
    \{"line": \{"id": "halt", "speakers": ["guard"], "text": "Halt!"}}]}]}
  """

pub fn write_small_game() -> Studio {
  studio = open_studio("petra")
  expect studio.writer.put("{studio.game}/cast", small_cast).status() == 204
  studio.write("one", layla_alone)
  studio
}

pub fn Studio.add_omar(self) {
  @write("one", layla_alone.replace(`["layla"]`, `["layla"], ["layla", "omar"]`))
}

pub fn Studio.halt(self) -> Reply { @translator.get("{@game}/chapters/one/lines/halt") }

pub fn Studio.save_halt(self, variants: Str, revision: Str? = none) -> Reply {
  named = if revision is some(seen) { "\"revision\":\"{seen}\"," } else { "" }
  body = "\{\"source\":\"Halt!\",{named}\"variants\":{variants}}"
  @translator.put("{@game}/chapters/one/lines/halt/variants", body)
}

pub fn Studio.release_one(self) -> Reply {
  path = "{@game}/chapters/one"
  digest = @reviewer.get("{path}/draft").json_at("digest")
  @reviewer.post("{path}/releases", "\{\"digest\":{digest}}")
}

pub const for_both = `[{"listeners":["feminine_singular"],"text":"قفي!"},`
  + `{"listeners":["masculine_dual"],"text":"قفا!"}]`

pub const to_her = `[{"speaker":"masculine","listeners":"feminine_singular"}]`
pub const to_two = `[{"speaker":"masculine","listeners":"masculine_dual"}]`

// A chapter in which the guard says "Halt!" to Layla alone.
pub fn alone(line: Str) -> Text { layla_alone.replace("halt", line) }

// The same, but Omar may be with her.
pub fn together(line: Str) -> Text {
  alone(line).replace(`["layla"]`, `["layla"], ["layla", "omar"]`)
}

pub fn Studio.read(self, line: Str) -> Reply { @translator.get(@line_path(line)) }

// Saves as a translator who has just read the line.
pub fn Studio.save(self, line: Str, variants: Str) {
  opened = @read(line)
  seen = "\"source\":{opened.json_at("source")},\"revision\":{opened.json_at("revision")}"
  body = "\{{seen},\"variants\":{variants}}"
  expect @translator.put("{@line_path(line)}/variants", body).status() == 200
}

pub fn Studio.draft_two(self) -> Reply { @reviewer.get("{@game}/chapters/two/draft") }

pub fn Studio.release_two(self) {
  approval = "\{\"digest\":{@draft_two().json_at("digest")}}"
  expect @reviewer.post("{@game}/chapters/two/releases", approval).status() == 201
}
