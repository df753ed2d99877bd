// A service that releases a game's Arabic dialogue only when each line has wording for every
// speaker and listeners that can reach it. NOTES.md lists the rules that must always hold.
import cores
import settings
import system
import server/auth
import server/config
import server/http
import server/members
import server/private_rows
import server/saved_state
import ./access
import ./accounts
import ./chapter_list
import ./games
import ./line_reports
import ./privacy
import ./releases
import ./script_routes
import ./state { admin_role, database }
import ./translating

// With the claims in access.stet, this keeps a game's rows from anyone who isn't on its team.
claim never uses private_rows.read_as except [access.viewer_for, access.viewer_for_change]

// That would remove an account without `State.rules`, which keeps the studio an admin.
claim never uses members.delete_account

// Any write may be the one that has to rewrite the store's log. So they all get as much processor
// time as the largest change to a script, though most need very little of it.
const write_options = http.Options { cpu: 5s }

// A small change to a script may rewrite the surveys of its whole game, which can take more than
// the store's usual limit on one change. The limits on a script already bound those.
const store_options = saved_state.Options { max_change_bytes: system.no_limit }

fn add_routes(edit router: http.Router<Text>) {
  // No read is left out of privacy.stet's proofs, but for these two and the admin's.
  claim before http.Router.adds(_, route, _) {
    route.writes
      or route.entry is :staff
      or route.text is "GET /games" | "GET /healthz"
      or any listed: privacy.Route { listed.text == route.text }
  }

  add_reads(edit router)
  router.with(write_options, group => {
    accounts.add_writes(edit group)
    games.add_writes(edit group)
    script_routes.add_writes(edit group)
    translating.add_writes(edit group)
    releases.add_writes(edit group)
  })
}

fn add_reads(edit router: http.Router<Text>) {
  // A write here would go without `write_options`.
  claim before http.Router.adds(_, route, _) { not route.writes }

  games.add_reads(edit router)
  script_routes.add_reads(edit router)
  chapter_list.add_reads(edit router)
  line_reports.add_reads(edit router)
  releases.add_reads(edit router)
  router.health("/healthz", () => true)
}

fn sign_in(request: http.SignInRequest) -> auth.SignIn<Text> {
  members.identify_caller(request, database.members())
}

fn main() {
  system.private_file_modes()  // so that this machine's other users can't read what it saves
  host = settings.host("HOST") else "127.0.0.1"
  port = settings.port("PORT") else 8080
  http_config = http.Config { max_body: 65_536, staff_role: admin_role }

  // Check the settings first, since opening the data may upgrade it, and that can't be undone.
  http_config.validate(host)
  with saved_state.Store = database.open(store_options) {
    members.add_admin_from_env("ADMIN_NAME", "ADMIN_PASSWORD", database, role: admin_role)
    cores.each(config.core_count(port), _ => {
      http.serve(
        host,
        port,
        http_config,
        sign_in,
        http.coded_errors,
        add_routes,
        store: database.upkeep(),
      )
    })
  }
}
