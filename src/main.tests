// These tests run the real server on a simulated network, disk and clock.
import server/scenarios { anonymous, day, wait }
import ./studio { log_in, open_studio, sign_up }

pub fn with_server(scene: fn()) {
  scenarios.run(main, settings: ["ADMIN_NAME=admin", "ADMIN_PASSWORD=admin password"], scene)
}

with scenarios

test "only an admin adds a game" {
  with_server(() => {
    expect log_in("admin").post("/games", `{"title":"Petra"}`).text_at("title") == "Petra"
    expect sign_up("ann").post("/games", `{"title":"Petra"}`).status() == 403
    expect anonymous().post("/games", `{"title":"Petra"}`).status() == 401
  })
}

test "an old session needs the password to delete the account" {
  with_server(() => {
    ann = sign_up("ann")
    wait(day)
    expect ann.delete("/me").status() == 403
    expect ann.call("DELETE", "/me", `{"password":"ann password"}`).status() == 204
  })
}

test "a member lists the games whose teams they're on, and an admin lists them all" {
  with_server(() => {
    (petra, _) = (open_studio("petra"), open_studio("jerash"))
    games = petra.writer.get("/games")
    expect games.int_at("games.size") == 1 and games.text_at("games.0.title") == "petra"
    expect games.json_at("games.0.roles") == `["writer"]`
    expect petra.admin.get("/games").int_at("games.size") == 2
  })
}

test "an admin changes a member's roles, or takes them off the team" {
  with_server(() => {
    studio = open_studio("petra")
    seat = "{studio.game}/team/petra-writer"
    expect studio.writer.put(seat, `{"roles":["reviewer"]}`).status() == 403
    expect studio.admin.put("{studio.game}/team/nobody", `{"roles":[]}`).status() == 404
    expect studio.admin.put("/games/none/team/petra-writer", `{"roles":[]}`).status() == 404

    changed = studio.admin.put(seat, `{"roles":["client","writer","client"]}`)
    expect changed.json_at("roles") == `["writer","client"]`
    expect studio.admin.put(seat, `{"roles":[]}`).status() == 200
    expect studio.writer.get("/games").int_at("games.size") == 0
    expect studio.admin.get("{studio.game}/team").int_at("team.size") == 3
  })
}

test "someone who takes a removed member's name doesn't get their roles" {
  with_server(() => {
    studio = open_studio("petra")
    expect studio.writer.delete("/me").status() == 204
    expect sign_up("petra-writer").get("/games").int_at("games.size") == 0
    expect studio.admin.get("{studio.game}/team").int_at("team.size") == 3
  })
}
