// Helpers for the tests that run the server. One that changes something expects to succeed, unless
// its name begins with `try_`. A line is named with its chapter, as in "city/halt".
import json
import server/scenarios { Reply, TestClient, anonymous, as_user }

pub fn sign_up(name: Str) -> TestClient {
  as_user(name).with_login(anonymous().post("/join", "name={name}&password={name}+password", :form))
}

pub fn log_in(name: Str) -> TestClient {
  as_user(name)
    .with_login(anonymous().post("/login", "name={name}&password={name}+password", :form))
}

// One game, with a person in each role. `game` is its path.
pub data Studio {
  game: Text,
  admin: TestClient,
  writer: TestClient,
  translator: TestClient,
  reviewer: TestClient,
  client: TestClient,
}

pub fn hire(admin: TestClient, game: Str, name: Str, role: Str) -> TestClient {
  person = sign_up(name)
  expect admin.put("{game}/team/{name}", "\{\"roles\":[\"{role}\"]}").status() == 200
  person
}

pub fn open_studio(title: Str) -> Studio {
  admin = log_in("admin")
  id = admin.post("/games", "\{\"title\":\"{title}\"}").text_at("id")
  game = "/games/{id}"
  Studio {
    writer: hire(admin, game, "{title}-writer", "writer"),
    translator: hire(admin, game, "{title}-translator", "translator"),
    reviewer: hire(admin, game, "{title}-reviewer", "reviewer"),
    client: hire(admin, game, "{title}-client", "client"),
    game,
    admin,
  }
}

pub fn new_game(players: Str, title: Str = "petra") -> Studio {
  studio = open_studio(title)
  studio.set_cast(players)
  studio
}

pub fn Studio.chapter_path(self, chapter: Str) -> Text { "{@game}/chapters/{chapter}" }

pub fn Studio.line_path(self, line: Str) -> Text { @chapter_path(line.replace("/", "/lines/")) }

pub fn Studio.try_set_cast(self, players: Str) -> Reply { @writer.put("{@game}/cast", players) }

pub fn Studio.set_cast(self, players: Str) { expect @try_set_cast(players).status() == 204 }

pub fn Studio.try_write(self, chapter: Str, script: Str) -> Reply {
  @writer.put(@chapter_path(chapter), script)
}

pub fn Studio.write(self, chapter: Str, script: Str) {
  expect @try_write(chapter, script).status() == 204
}

pub fn Studio.delete(self, chapter: Str) {
  expect @writer.delete(@chapter_path(chapter)).status() == 204
}

pub fn Studio.parties(self, chapter: Str, scene: Str, query: Str = "") -> Reply {
  @translator.get("{@chapter_path(chapter)}/scenes/{scene}/parties{query}")
}

pub fn Studio.list_lines(self, chapter: Str) -> Reply {
  @translator.get("{@chapter_path(chapter)}/lines")
}

pub fn Studio.read(self, line: Str) -> Reply { @translator.get(@line_path(line)) }

pub fn Studio.revision(self, line: Str) -> Text { @read(line).text_at("revision") }

// Sends just this source and revision, whatever the line has now.
pub fn Studio.try_save(
  self,
  line: Str,
  source: Str,
  variants: Str,
  revision: Str? = none,
) -> Reply {
  named = if revision is some(seen) { "\"revision\":{json.quote(seen)}," } else { "" }
  body = "\{\"source\":{json.quote(source)},{named}\"variants\":{variants}}"
  @translator.put("{@line_path(line)}/variants", body)
}

// Saves as a translator who has just read the line.
pub fn Studio.save(self, line: Str, variants: Str) -> ignorable Reply {
  opened = @read(line)
  saved = @try_save(line, opened.text_at("source"), variants, opened.text_at("revision"))
  expect saved.status() == 200
  saved
}

pub fn Studio.try_copy(self, to: Str, from: Str, revision: Str? = none) -> Reply {
  (chapter, some(line)) = from.cut('/') else panic("a line is named with its chapter")
  var body = json.object().put("chapter", chapter).put("line", line)
  if revision is some(seen) { body = body.put("revision", seen) }
  @translator.post("{@line_path(to)}/copy", body.finish())
}

pub fn Studio.copy_line(self, to: Str, from: Str, revision: Str? = none) -> ignorable Reply {
  copied = @try_copy(to, from, revision)
  expect copied.status() == 200
  copied
}

pub fn Studio.draft(self, chapter: Str) -> Reply { @reviewer.get("{@chapter_path(chapter)}/draft") }

pub fn Studio.digest(self, chapter: Str) -> Text { @draft(chapter).text_at("digest") }

pub fn Studio.try_release(self, chapter: Str, digest: Str) -> Reply {
  @reviewer.post("{@chapter_path(chapter)}/releases", json.object().put("digest", digest).finish())
}

// Adds a release, as a reviewer who has just read the draft.
pub fn Studio.release(self, chapter: Str) -> ignorable Reply {
  released = @try_release(chapter, @digest(chapter))
  expect released.status() == 201
  released
}

// Fetches the chapter's last table, as the client.
pub fn Studio.fetch(self, chapter: Str) -> Reply { @client.get("{@chapter_path(chapter)}/table") }

pub const cast = `{"companions":[{"id":"omar","gender":"masculine"},`
  + `{"id":"layla","gender":"feminine"},{"id":"nour","gender":"feminine"}],`
  + `"extras":[{"id":"guard","gender":"masculine"}]}`

// Omar sets out with Layla or with Nour, and goes on to the chapter "city".
pub const desert = """
  \{"openings": [["omar"]], "scenes": [
    \{"id": "well", "branches": [\{"to": \{"scene": "north"}}, \{"to": \{"scene": "south"}}]},
    \{"id": "north", "steps": [\{"join": "layla"}], "branches": [\{"to": \{"chapter": "city"}}]},
    \{"id": "south", "steps": [\{"join": "nour"}], "branches": [\{"to": \{"chapter": "city"}}]}]}
  """

// The same, except that the south road may also be taken after the north one.
pub fn longer_desert() -> Text {
  north = `"layla"}], "branches": [`
  desert.replace(north, north + `{"to": {"scene": "south"}}, `)
}

// The guard speaks to the whole party, and Omar to his companions.
pub const city = """
  \{"scenes": [\{"id": "gate", "steps": [
    \{"line": \{"id": "halt", "speakers": ["guard"], "text": "Halt!"}},
    \{"line": \{"id": "wait", "speakers": ["omar"], "text": "Wait here."}},
    \{"line": \{"id": "peace", "speakers": ["omar"], "listeners": ["guard"], "text": "Peace."}}]}]}
  """

// Returns a game with that cast and those two chapters.
pub fn write_game(title: Str) -> Studio {
  studio = new_game(cast, title)
  studio.write("desert", desert)
  studio.write("city", city)
  studio
}

// Returns that game, with all that the city needs translated.
pub fn translate_game(title: Str) -> Studio {
  studio = write_game(title)
  studio.save("city/halt", `[{"listeners":["masculine_dual"],"text":"قفا!"}]`)
  studio.save("city/wait", `[{"listeners":["feminine_singular"],"text":"انتظري هنا."}]`)
  studio.save("city/peace", `[{"text":"السلام عليكم."}]`)
  studio
}

// A smaller game, whose only chapter is "one". In it the guard says "Halt!" to the party.
pub const small_cast = `{"companions":[{"id":"layla","gender":"feminine"},`
  + `{"id":"omar","gender":"masculine"}],"extras":[{"id":"guard","gender":"masculine"}]}`

pub const layla_alone = """
  \{"openings": [["layla"]], "scenes": [\{"id": "gate", "steps": [
    \{"line": \{"id": "halt", "speakers": ["guard"], "text": "Halt!"}}]}]}
  """

pub fn write_small_game() -> Studio {
  studio = new_game(small_cast)
  studio.write("one", layla_alone)
  studio
}

pub const for_both = `[{"listeners":["feminine_singular"],"text":"قفي!"},`
  + `{"listeners":["masculine_dual"],"text":"قفا!"}]`

pub const to_her = `[{"speaker":"masculine","listeners":"feminine_singular"}]`
pub const to_two = `[{"speaker":"masculine","listeners":"masculine_dual"}]`

// A chapter in which the guard says "Halt!" to Layla alone.
pub fn alone(line: Str) -> Text { layla_alone.replace("halt", line) }

// The same, but Omar may be with her.
pub fn together(line: Str) -> Text {
  alone(line).replace(`["layla"]`, `["layla"], ["layla", "omar"]`)
}
