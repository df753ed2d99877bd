// Helpers for the tests that run the server.
import server/scenarios { TestClient, anonymous, as_user }

pub fn sign_up(name: Str) -> TestClient {
  as_user(name).with_login(anonymous().post("/join", "name={name}&password={name}+password", :form))
}

pub fn log_in(name: Str) -> TestClient {
  as_user(name)
    .with_login(anonymous().post("/login", "name={name}&password={name}+password", :form))
}

// One game, with a person in each role. `game` is its path.
pub data Studio {
  game: Text,
  admin: TestClient,
  writer: TestClient,
  translator: TestClient,
  reviewer: TestClient,
  client: TestClient,
}

pub fn hire(admin: TestClient, game: Str, name: Str, role: Str) -> TestClient {
  person = sign_up(name)
  expect admin.put("{game}/team/{name}", "\{\"roles\":[\"{role}\"]}").status() == 200
  person
}

pub fn open_studio(title: Str) -> Studio {
  admin = log_in("admin")
  id = admin.post("/games", "\{\"title\":\"{title}\"}").text_at("id")
  game = "/games/{id}"
  Studio {
    writer: hire(admin, game, "{title}-writer", "writer"),
    translator: hire(admin, game, "{title}-translator", "translator"),
    reviewer: hire(admin, game, "{title}-reviewer", "reviewer"),
    client: hire(admin, game, "{title}-client", "client"),
    game,
    admin,
  }
}

pub const cast = `{"companions":[{"id":"omar","gender":"masculine"},`
  + `{"id":"layla","gender":"feminine"},{"id":"nour","gender":"feminine"}],`
  + `"extras":[{"id":"guard","gender":"masculine"}]}`
