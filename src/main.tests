// These tests run the real server on a simulated network, disk and clock.
import json
import server/access_test { Customer }
import server/request_search
import server/scenarios { TestClient, anonymous, as_user, day, wait }
import ./samples { cast, city, city_lines, desert, translate_game }
import ./script_json { gate, no_openings, say }
import ./studio { hire, log_in, open_studio, sign_up }

pub fn with_server(scene: fn()) {
  scenarios.run(main, settings: ["ADMIN_NAME=admin", "ADMIN_PASSWORD=admin password"], scene)
}

with scenarios

test "only an admin adds a game" {
  with_server(() => {
    expect log_in("admin").post("/games", `{"title":"Petra"}`).text_at("title") == "Petra"
    expect sign_up("ann").post("/games", `{"title":"Petra"}`).status() == 403
    expect anonymous().post("/games", `{"title":"Petra"}`).status() == 401
  })
}

test "a title has to show something" {
  with_server(() => {
    admin = log_in("admin")
    expect admin.post("/games", `{"title":"\u200f"}`).status() == 400
    expect admin.post("/games", `{"title":"\u200fالبتراء"}`).status() == 201
    expect admin.get("/games").int_at("games.size") == 1
  })
}

test "an old session needs the password to delete the account" {
  with_server(() => {
    ann = sign_up("ann")
    wait(day)
    expect ann.delete("/me").status() == 403
    expect ann.call("DELETE", "/me", `{"password":"ann password"}`).status() == 204
  })
}

test "a member lists the games whose teams they're on, and an admin lists them all" {
  with_server(() => {
    (petra, _) = (open_studio("petra"), open_studio("jerash"))
    games = petra.writer.get("/games")
    expect games.int_at("games.size") == 1 and games.text_at("games.0.title") == "petra"
    expect games.json_at("games.0.roles") == `["writer"]`
    expect petra.admin.get("/games").int_at("games.size") == 2
  })
}

test "an admin changes a member's roles, or takes them off the team" {
  with_server(() => {
    studio = open_studio("petra")
    seat = "{studio.game}/team/petra-writer"
    expect studio.writer.put(seat, `{"roles":["reviewer"]}`).status() == 403
    stranger = sign_up("stranger")
    expect stranger.get("{studio.game}/team").status() == 403
    expect stranger.put("/games/none/team/stranger", `{"roles":[]}`).status() == 403
    expect studio.admin.put("{studio.game}/team/nobody", `{"roles":[]}`).status() == 404
    expect studio.admin.put("/games/none/team/petra-writer", `{"roles":[]}`).status() == 404

    changed = studio.admin.put(seat, `{"roles":["client","writer","client"]}`)
    expect changed.json_at("roles") == `["writer","client"]`
    expect studio.admin.put(seat, `{"roles":[]}`).status() == 200
    expect studio.writer.get("/games").int_at("games.size") == 0
    expect studio.admin.get("{studio.game}/team").int_at("team.size") == 3
  })
}

test "someone who takes a removed member's name doesn't get their roles" {
  with_server(() => {
    studio = open_studio("petra")
    expect studio.writer.delete("/me").status() == 204
    expect sign_up("petra-writer").get("/games").int_at("games.size") == 0
    expect studio.admin.get("{studio.game}/team").int_at("team.size") == 3
  })
}

test "an email address isn't taken as a name, since nothing here could confirm it" {
  with_server(() => {
    login = `{"name":"layla@example.com","password":"a long password"}`
    refused = anonymous().post("/join", login)
    expect refused.status() == 400 and refused.text_at("error") == "bad_name"
    expect anonymous().post("/login", login).status() == 401
    expect anonymous().post("/join", login.replace("layla@example.com", "ليلى حداد")).status()
      == 200
  })
}

// These mean something in a path, an address or right-to-left text.
const name_parts: List<Text> = [
  "a",
  "B",
  "ليلى",
  " ",
  "@",
  ".",
  "/",
  "\\",
  "%2F",
  "?",
  "#",
  "+",
  ";",
  "\u{200f}",
]

type NamePart = Int where 0 <= it < name_parts.size

test "whoever can join can be put on a team, and taken off it" (parts: [NamePart; 3]) {
  name = "x" + parts.map(part => name_parts[part]).join("")
  with_server(() => {
    login = json.object().put("name", name).put("password", "a long password").finish()
    joined = anonymous().post("/join", login)
    if joined.status() == 400 and joined.text_at("error") == "bad_name" { return }

    (admin, member) = (log_in("admin"), as_user("member").with_login(joined))
    game = admin.post("/games", `{"title":"Petra"}`).text_at("id")
    seat = "/games/{game}/team/{name.percent_encode()}"
    expect admin.put(seat, `{"roles":["writer"]}`).status() == 200
    expect member.get("/games/{game}/cast").status() == 200
    expect admin.put(seat, `{"roles":[]}`).status() == 200
    expect member.get("/games/{game}/cast").status() == 404
  })
}

// The access test makes up a step of each kind, and has only a few guesses at a name for it. The
// word "cast" is among its first, so that's a companion and a fact here. If it stops guessing that,
// `stet test` says that a case of `steps` wasn't tested.
const guessable_cast = cast.replace(
  `}],"extras"`,
  `},{"id":"cast","gender":"feminine"}],"facts":["cast","spared"],"extras"`,
)

const every_kind_of_step: List<Text> = [
  `{"join":"layla"}`,
  `{"leave":"nour"}`,
  `{"set":"spared"}`,
  `{"clear":"spared"}`,
  `{"line":{"id":"hail","speakers":["omar"],"present":["omar"],"absent":["nour"],`
    + `"if_set":["cast"],"if_clear":["spared"],"min_party":1,"max_party":2,"text":"Hail!"}}`,
]

// This doesn't depend on any guess, and fails if a kind of step can't be saved.
test "only the game's writer saves a chapter, whatever kind of step it has" {
  with_server(() => {
    (petra, jerash) = (open_studio("petra"), open_studio("jerash"))
    petra.set_cast(guessable_cast)
    path = "{petra.game}/chapters/ruins"
    others = [
      petra.translator,
      petra.reviewer,
      petra.client,
      petra.admin,
      jerash.writer,
      anonymous(),
    ]
    for step in every_kind_of_step {
      before = petra.writer.get(path).body
      expect others.map(person => person.put(path, gate([step], no_openings)).status())
        == [403, 403, 403, 404, 404, 401]
      expect petra.writer.get(path).body == before

      petra.write("ruins", gate([step], no_openings))
      expect petra.writer.get(path).json_at("scenes.0.steps.0") == step
    }
  })
}

// A customer is one game. The tests that use this find each route by themselves.
fn set_up_customer(name: Str) -> Customer {
  studio = open_studio(name)
  game = studio.game
  studio.set_cast(guessable_cast)
  studio.write("desert", desert())
  studio.write("city", city())
  for gender in ["chosen", "feminine"] {
    recast = guessable_cast.replace("masculine", gender)
    studio.set_cast(recast)
  }

  studio.write("{name}-ruins", gate(every_kind_of_step, no_openings))

  secret = "A secret of {name}"
  lines = city_lines(say("halt", text: secret))
  studio.write("city", gate(lines, `[["omar","layla"]]`))
  studio.write("{name}-ruins", gate([`{"leave":"nour"}`] + lines, no_openings))
  for varied in [
    say("halt", `"present":["omar"]`, secret, speakers: ["guard", "omar"]),
    say("halt", `"absent":["nour"]`, secret),
  ] {
    studio.write("{name}-ruins", gate(city_lines(varied), `[[],["omar"]]`))
  }

  studio.delete("desert")
  for line in ["halt", "wait", "peace"] {
    studio.save("city/{line}", "[\{\"text\":\"A wording of {name}\"}]")
  }

  studio.copy_line("{name}-ruins/halt", from: "city/halt")
  studio.release("city")
  expect studio.writer.get("{game}/chapters/city/scenes/gate/parties").status() == 200
  expect studio.client.get("{game}/chapters/city/releases/1").status() == 200

  spare = hire(studio.admin, game, "{name}-spare", "writer")
  dismissal = studio.admin.new_request("PUT", "{game}/team/{name}-spare", `{"roles":[]}`)
  chapter = "/games/:game/chapters/:chapter"
  Customer {
    people: [studio.writer, studio.translator, studio.reviewer, studio.client],
    staff: [studio.admin],
    staff_only: ["POST /games", "/games/:game/team/*"],
    refused: [
      (studio.writer, "POST PUT {chapter}/lines/* {chapter}/releases"),
      (studio.translator, "POST PUT DELETE /games/:game/* except {chapter}/lines/*"),
      (studio.reviewer, "PUT DELETE /games/:game/*"),
      (studio.reviewer, "POST {chapter}/lines/*"),
      (studio.client, "POST PUT DELETE /games/:game/*"),
      (
        studio.client,
        "GET /games/:game/* except /games/:game/releases {chapter}/releases/* {chapter}/table",
      ),
    ],
    leavers: [(spare, dismissal)],
  }
}

test "each route keeps games apart, and each role to its own work" {
  set_time_limit(5m)
  access_test.run(with_server, set_up_customer)
}

test "no sequence of requests breaks a rule" (seed: request_search.Seed) {
  set_time_limit(5m)
  request_search.run(with_server, seed, set_up_customer)
}

// Returns what `person` is sent by each read of a game, and of its chapters "city" and "ruins", and
// by each write to those.
fn seen_by(person: TestClient, game: Str) -> List<Text> {
  var paths: List<Text> = ["/cast", "/team", "/chapters", "/releases"]
  for chapter in ["city", "ruins"] {
    for part in [
      "", "/scenes/gate/parties", "/lines", "/lines/halt", "/draft", "/releases/1", "/table",
    ] {
      paths.push("/chapters/{chapter}{part}")
    }
  }

  var replies = paths.map(path => (path, person.get(game + path)))
  replies.push(("/cast", person.put("{game}/cast", "\{}")))
  script = city()
  for chapter in ["city", "ruins"] {
    for (method, part, body) in [
      ("PUT", "", script[..]),
      ("DELETE", "", ""),
      ("PUT", "/lines/halt/variants", `{"source":"Halt!","variants":[]}`),
      ("POST", "/lines/halt/copy", `{"chapter":"city","line":"wait"}`),
      ("POST", "/releases", `{"digest":""}`),
    ] {
      path = "/chapters/{chapter}{part}"
      replies.push((path, person.with_header("if-match", "*").call(method, game + path, body)))
    }
  }

  replies.map(((path, reply)) => "{path} {reply.status()} {reply.body}")
}

test "neither the client nor another game's team can tell that drafts have changed" {
  with_server(() => {
    (petra, jerash) = (translate_game("petra"), open_studio("jerash"))
    petra.release("city")
    outsiders = [petra.client, jerash.writer, anonymous()]
    before = outsiders.map(person => seen_by(person, petra.game))

    petra.write("ruins", city())
    petra.write("city", city(say("stop")))
    petra.save("city/wait", `[{"text":"مهلاً."}]`)
    expect outsiders.map(person => seen_by(person, petra.game)) == before
    expect seen_by(jerash.writer, petra.game) == seen_by(jerash.writer, "/games/none")
  })
}
