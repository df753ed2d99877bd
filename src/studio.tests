// Helpers for the tests that run the server. One that changes something expects to succeed, unless
// its name begins with `try_`. A line is named with its chapter, as in "city/halt".
import json
import server/scenarios { Reply, TestClient, anonymous, as_user }

pub fn sign_up(name: Str) -> TestClient {
  as_user(name).with_login(anonymous().post("/join", "name={name}&password={name}+password", :form))
}

pub fn log_in(name: Str) -> TestClient {
  as_user(name)
    .with_login(anonymous().post("/login", "name={name}&password={name}+password", :form))
}

// One game, with a person in each role. `game` is its path.
pub data Studio {
  game: Text,
  admin: TestClient,
  writer: TestClient,
  translator: TestClient,
  reviewer: TestClient,
  client: TestClient,
}

pub fn hire(admin: TestClient, game: Str, name: Str, role: Str) -> TestClient {
  person = sign_up(name)
  expect admin.put("{game}/team/{name}", "\{\"roles\":[\"{role}\"]}").status() == 200
  person
}

pub fn open_studio(title: Str) -> Studio {
  admin = log_in("admin")
  id = admin.post("/games", "\{\"title\":\"{title}\"}").text_at("id")
  game = "/games/{id}"
  Studio {
    writer: hire(admin, game, "{title}-writer", "writer"),
    translator: hire(admin, game, "{title}-translator", "translator"),
    reviewer: hire(admin, game, "{title}-reviewer", "reviewer"),
    client: hire(admin, game, "{title}-client", "client"),
    game,
    admin,
  }
}

pub fn new_game(players: Str, title: Str = "petra") -> Studio {
  studio = open_studio(title)
  studio.set_cast(players)
  studio
}

pub fn Studio.chapter_path(self, chapter: Str) -> Text { "{@game}/chapters/{chapter}" }

pub fn Studio.line_path(self, line: Str) -> Text { @chapter_path(line.replace("/", "/lines/")) }

pub fn Studio.try_set_cast(self, players: Str) -> Reply { @writer.put("{@game}/cast", players) }

pub fn Studio.set_cast(self, players: Str) { expect @try_set_cast(players).status() == 204 }

pub fn Studio.try_write(self, chapter: Str, script: Str) -> Reply {
  @writer.put(@chapter_path(chapter), script)
}

pub fn Studio.write(self, chapter: Str, script: Str) {
  expect @try_write(chapter, script).status() == 204
}

pub fn Studio.delete(self, chapter: Str) {
  expect @writer.delete(@chapter_path(chapter)).status() == 204
}

pub fn Studio.parties(self, chapter: Str, scene: Str, query: Str = "") -> Reply {
  @translator.get("{@chapter_path(chapter)}/scenes/{scene}/parties{query}")
}

pub fn Studio.list_lines(self, chapter: Str) -> Reply {
  @translator.get("{@chapter_path(chapter)}/lines")
}

pub fn Studio.read(self, line: Str) -> Reply { @translator.get(@line_path(line)) }

pub fn Studio.revision(self, line: Str) -> Text { @read(line).text_at("revision") }

// Sends just this source and revision, whatever the line has now.
pub fn Studio.try_save(
  self,
  line: Str,
  source: Str,
  variants: Str,
  revision: Str? = none,
) -> Reply {
  named = if revision is some(seen) { "\"revision\":{json.quote(seen)}," } else { "" }
  body = "\{\"source\":{json.quote(source)},{named}\"variants\":{variants}}"
  @translator.put("{@line_path(line)}/variants", body)
}

// Saves as a translator who has just read the line.
pub fn Studio.save(self, line: Str, variants: Str) -> ignorable Reply {
  opened = @read(line)
  saved = @try_save(line, opened.text_at("source"), variants, opened.text_at("revision"))
  expect saved.status() == 200
  saved
}

pub fn Studio.try_copy(self, to: Str, from: Str, revision: Str? = none) -> Reply {
  (chapter, some(line)) = from.cut('/') else panic("a line is named with its chapter")
  var body = json.object().put("chapter", chapter).put("line", line)
  if revision is some(seen) { body = body.put("revision", seen) }
  @translator.post("{@line_path(to)}/copy", body.finish())
}

pub fn Studio.copy_line(self, to: Str, from: Str, revision: Str? = none) -> ignorable Reply {
  copied = @try_copy(to, from, revision)
  expect copied.status() == 200
  copied
}

pub fn Studio.draft(self, chapter: Str) -> Reply { @reviewer.get("{@chapter_path(chapter)}/draft") }

pub fn Studio.digest(self, chapter: Str) -> Text { @draft(chapter).text_at("digest") }

pub fn Studio.try_release(self, chapter: Str, digest: Str) -> Reply {
  @reviewer.post("{@chapter_path(chapter)}/releases", json.object().put("digest", digest).finish())
}

// Adds a release, as a reviewer who has just read the draft.
pub fn Studio.release(self, chapter: Str) -> ignorable Reply {
  released = @try_release(chapter, @digest(chapter))
  expect released.status() == 201
  released
}

// Fetches the chapter's last table, as the client.
pub fn Studio.fetch(self, chapter: Str) -> Reply { @client.get("{@chapter_path(chapter)}/table") }
