// These tests break each rule in `State.rules` on purpose. The routes never do, so nothing else
// would notice if a rule were weakened or removed.

fn release_row(digest: Str) -> Private<Release> {
  Private("petra", Release { at: Moment.epoch(), digest, lines: Frozen.of([]) })
}

// Whether the rules let `user` make this edit. The game "petra" has a release, and a member for
// each role, whose id is the role's name. The "outsider" has every role in another game.
fn is_allowed(user: Str, make_edit: fn(edit State)) -> Bool {
  var before = State {}
  for role in Role.all {
    before.seats.put((role.name, "petra"), Seat { roles: [role] })
  }

  before.seats.put(("outsider", "jerash"), Seat { roles: Role.all })
  before.releases.put(("petra", "city", 1), release_row("first"))

  var after = copy before, tx = saved_state.fake_tx(user, Moment.epoch())
  make_edit(edit after)
  saved_state.run_rules(before, after, edit tx)
  tx.broken_rule is none
}

fn who_may(make_edit: fn(edit State)) -> Text {
  users: List<Text> = ["writer", "translator", "reviewer", "client", "outsider", ""]
  users.filter(user => is_allowed(user, make_edit)).map(user => "<{user}>").join("")
}

test "each role changes only its own work, in its own game" {
  expect who_may(state => state.casts.put("petra", Private("petra", Cast {}))) == "<writer>"

  chapter = Private("petra", Frozen.of(Chapter { scenes: [script.Scene { id: "gate" }] }))
  expect who_may(state => state.chapters.put(("petra", "city"), chapter)) == "<writer>"

  surveys = Private("petra", Frozen.of(List<SceneSurvey>()))
  expect who_may(state => state.surveys.put(("petra", "city"), surveys)) == "<writer>"

  translation =
    Private("petra", Frozen.of(Translation { source: "Hi", checked_here: [], variants: [] }))
  expect who_may(state => state.translations.put(("petra", "city", "hi"), translation))
    == "<translator>"

  expect who_may(state => state.releases.put(("petra", "city", 2), release_row("next")))
    == "<reviewer>"
}

test "nobody changes or removes a release" {
  expect who_may(state => state.releases.put(("petra", "city", 1), release_row("other"))) == ""
  expect who_may(state => state.releases.remove(("petra", "city", 1))) == ""
}

test "members can't add a game or give a role, but may leave" {
  expect who_may(state => state.games.put("wadi", Game { title: "Wadi" })) == ""
  expect who_may(state => state.seats.put(("client", "petra"), Seat { roles: Role.all })) == ""
  expect who_may(state => state.seats.remove(("client", "petra"))) == "<client>"
}
