import tasks
import server/scenarios { hour, wait, start, TestClient }
import ./main { with_server }
import ./studio

with scenarios

// Restarts the server with another admin.
fn add_admin(name: Str) {
  start(["ADMIN_NAME={name}", "ADMIN_PASSWORD={name} password"])
}

test "the last admin can't leave, but may once there's another" {
  with_server(() => {
    first = studio.log_in("admin")
    refused = first.delete("/me")
    expect refused.status() == 409 and refused.text_at("error") == "last_admin"
    expect first.post("/games", `{"title":"Petra"}`).status() == 201

    add_admin("second")
    expect first.delete("/me").status() == 204
    expect first.get("/games").status() == 401
    expect studio.log_in("second").delete("/me").text_at("error") == "last_admin"
  })
}

test "however many admins leave at once, just one stays" {
  count = each(1..=3)
  with_server(() => {
    var admins: List<TestClient> = [studio.log_in("admin")]
    member = studio.sign_up("ann")
    for i in 1..count {
      add_admin("admin{i}")
      admins.push(studio.log_in("admin{i}"))
    }

    everyone = admins + [member]
    replies = simulate(only: [], () => tasks.map(everyone, person => person.delete("/me")))
    stayed = everyone.filter(person => person.post("/games", `{"title":"Petra"}`).status() == 201)
    expect stayed.size == 1
    expect replies.map(reply => reply.status()).sorted() == List.filled(count, 204) + [409]
  })
}

test "an admin may leave though the other joined after many members" {
  set_time_limit(120s)
  with_server(() => {
    for i in 0..120 {
      wait(hour)  // Joining has a limit on its rate.
      _ = studio.sign_up("member{i}")
    }

    first = studio.log_in("admin")
    expect first.delete("/me").status() == 409
    add_admin("second")
    expect first.delete("/me").status() == 204
  })
}
