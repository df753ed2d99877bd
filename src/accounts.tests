import json
import tasks
import server/scenarios { anonymous, hour, wait, start, TestClient }
import ./main { with_server }
import ./studio

with scenarios

// Restarts the server with another admin.
fn add_admin(name: Str) {
  start(["ADMIN_NAME={name}", "ADMIN_PASSWORD={name} password"])
}

fn login_status(name: Str, password: Str) -> Int {
  login = json.object().put("name", name).put("password", password)
  anonymous().post("/login", login.finish()).status()
}

test "logging out ends only its own session" {
  with_server(() => {
    (first, second) = (studio.log_in("admin"), studio.log_in("admin"))
    expect second.post("/logout", "").status() == 204
    expect second.get("/games").status() == 401 and first.get("/games").status() == 200
  })
}

test "a restart with another password doesn't change the admin's" {
  with_server(() => {
    start(["ADMIN_NAME=admin", "ADMIN_PASSWORD=another password"])
    expect login_status("admin", "another password") == 401
    expect login_status("admin", "admin password") == 200
  })
}

test "a leaked password is shut out by adding another admin, and deleting the old one" {
  with_server(() => {
    thief = studio.log_in("admin")
    add_admin("second")
    expect thief.get("/games").status() == 200

    expect studio.log_in("admin").delete("/me").status() == 204
    expect thief.get("/games").status() == 401 and login_status("admin", "admin password") == 401
    expect studio.log_in("second").post("/games", `{"title":"Petra"}`).status() == 201

    // The old settings don't bring the account back.
    add_admin("admin")
    expect login_status("admin", "admin password") == 401
  })
}

test "the last admin can't leave, but may once there's another" {
  with_server(() => {
    first = studio.log_in("admin")
    refused = first.delete("/me")
    expect refused.status() == 409 and refused.text_at("error") == "last_admin"
    expect first.post("/games", `{"title":"Petra"}`).status() == 201

    add_admin("second")
    expect first.delete("/me").status() == 204
    expect first.get("/games").status() == 401
    expect studio.log_in("second").delete("/me").text_at("error") == "last_admin"
  })
}

test "however many admins leave at once, just one stays" {
  count = each(1..=3)
  with_server(() => {
    var admins: List<TestClient> = [studio.log_in("admin")]
    member = studio.sign_up("ann")
    for i in 1..count {
      add_admin("admin{i}")
      admins.push(studio.log_in("admin{i}"))
    }

    everyone = admins + [member]
    replies = simulate(only: [], () => tasks.map(everyone, person => person.delete("/me")))
    stayed = everyone.filter(person => person.post("/games", `{"title":"Petra"}`).status() == 201)
    expect stayed.size == 1
    expect replies.map(reply => reply.status()).sorted() == List.filled(count, 204) + [409]
  })
}

test "an admin may leave though the other joined after many members" {
  set_time_limit(120s)
  with_server(() => {
    for i in 0..120 {
      wait(hour)  // Joining has a limit on its rate.
      _ = studio.sign_up("member{i}")
    }

    first = studio.log_in("admin")
    expect first.delete("/me").status() == 409
    add_admin("second")
    expect first.delete("/me").status() == 204
  })
}
