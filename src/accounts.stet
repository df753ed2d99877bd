// Signing up, logging in and leaving.
import error
import server/account
import server/http { Anyone, NoLimit, Request, Response, SignedIn }
import server/members
import server/verbs { Verbs }
import ./state { admin_role, database, has_admin, State }

pub fn add_writes(edit router: http.Router<Text>) {
  router.write("POST /logout", log_out)

  // These hash a password, so they get a longer time limit.
  router.with(members.slow, group => {
    group.write("POST /join", join)
    group.write("POST /login", log_in)
    group.write("DELETE /me", leave)
  })

  members.on_removed(edit router, database, State.remove_member)
}

// Anyone may join, since an account can do nothing until an admin gives it a role in a game.
// server/members limits the rate of these two itself.
fn join(_: Anyone<NoLimit>, request: Request) -> Response {
  login = members.login_in(request, "name")
  members.sign_up_and_log_in(request, login, database, (_, joined) => {
    // Anyone can type a colleague's address, and this service sends no mail to confirm it.
    member = joined.to_member()
    if member.unconfirmed {
      fail error.new(400, "a name can't be an email address", code: "bad_name")
    }

    member.to_response()
  })
}

fn log_in(_: Anyone<NoLimit>, request: Request) -> Response {
  members.log_in_by_name(request, database)
}

fn log_out(caller: SignedIn<Text>, request: Request) -> Response {
  members.log_out(request, caller, database)
}

// Ten minutes after logging in, a member has to send their password to do this.
fn leave(caller: SignedIn<Text>, request: Request) -> Response {
  password = account.password_if_sent(request)
  members.confirm_caller(request, caller, password, database, grace: 600s)
  database.write(request, caller, (_, tx) => {
    tx.allow_when_full()
    members.remove_account(edit tx, caller.id, members.as_self(), database)
    if tx.role >= admin_role and not has_admin(tx.members) {
      fail error.conflict("the studio would be left with no admin", code: "last_admin")
    }

    http.empty(204)
  })
}
