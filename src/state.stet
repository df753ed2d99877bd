// The stored data, and the rules that every change to it has to follow.
import server/members { Members }
import server/private_rows { Private }
import server/saved_state { Tx }
import server/store
import ./finished_table { FinishedLine }
import ./integrity
import ./script { Cast, Chapter, is_visible }
import ./survey { SceneSurvey }
import ./wording { Translation }

// The account role of the studio's admin, who adds games and chooses their teams.
pub const admin_role = 1

// Anyone can join, so this reads a page at a time, and stops at the first admin.
pub fn has_admin(accounts: Members) -> Bool {
  var cursor: Text = ""
  loop {
    page = accounts.list(cursor, limit: 100)
    if page.items.any(member => member.role >= admin_role) { return true }
    cursor = page.next else return false
  }
}

pub type Title = Text where not it.is_blank() and it.char_count() <= 200
pub data Game { title: Title }

pub type Role = writer | translator | reviewer | client

// A member's place on a game's team.
pub data Seat { roles: List<Role> }
pub data SeatIndexes { game: store.Index<Text> }

pub SeatIndexes is store.Indexes<(Text, Text), Seat> {
  fn add_keys(edit self, key: (Text, Text), _seat: Seat) { @game.add(key.1) }
}

pub data Release { at: Moment, digest: Text, lines: Frozen<List<FinishedLine>> }

pub type State {
  pub games: store.Table<Text, Game> = store.Table(),

  // By member and game.
  pub seats: store.Table<(Text, Text), Seat, store.InMemory, SeatIndexes> = store.Table(),

  // The rest are a game's own rows. Each is owned by its game, whose id begins its key.
  pub casts: store.Table<Text, Private<Cast>> = store.Table(),
  pub chapters: store.Table<(Text, Text), Private<Frozen<Chapter>>> = store.Table(),

  // What was found by following the script, for each chapter's scenes in order.
  pub surveys: store.Table<(Text, Text), Private<Frozen<List<SceneSurvey>>>> = store.Table(),

  // By game, chapter and line. These outlast their lines, so that a writer's slip loses no work.
  pub translations: store.Table<(Text, Text, Text), Private<Frozen<Translation>>> = store.Table(),

  // By game, chapter and number, which counts from 1.
  pub releases: store.Table<(Text, Text, Int), Private<Release>> = store.Table(),
}

pub State is store.Tables

pub const database = saved_state.Database<State>.new()

pub fn State.has_role(self, member: Str, game: Str, role: Role) -> Bool {
  @seats.get((member, game)) is some(seat) and seat.roles.has(role)
}

// Takes a removed member off every team. Their work belongs to its game, and stays.
pub fn State.remove_member(edit self, edit tx: Tx, _member_id: Str) {
  _ = @seats.remove_range(:under(tx.user_id))
}

pub State is saved_state.Stored {
  keeps_members = true

  fn rules(before: State, after: State, edit tx: Tx) {
    // A new table won't compile until it's listed here.
    State { games, seats, casts, chapters, surveys, translations, releases } = after
    user = copy tx.user_id
    is_admin = tx.role >= admin_role

    // Only an admin's own change can end their account or their role.
    is_still_admin = tx.members.get(user) is some(member) and member.role >= admin_role
    admin_remains = not is_admin or is_still_admin or has_admin(tx.members)
    tx.guard_rule("the studio keeps an admin", admin_remains)

    admin_adds_games = games.all_changes(before.games, (_, _, _) => is_admin)
    tx.guard_rule("only an admin changes the games", admin_adds_games)

    titles_show = games.all_new_values(before.games, game => game.title, title => is_visible(title))
    kept_titles_show = tx.keeps_rule("a new title shows something", titles_show)
    proved require kept_titles_show

    admin_sets_roles = seats.all_changes(before.seats, ((member, _), _, seat) => {
      is_admin or (member == user and seat is none)
    })

    tx.guard_rule("only an admin changes a team, though anyone may leave", admin_sets_roles)

    writers_write = casts.all_changes(
      before.casts,
      (game, _, _) => before.has_role(user, game, :writer),
    )
      and chapters.all_changes(
        before.chapters,
        ((game, _), _, _) => before.has_role(user, game, :writer),
      )
      and surveys.all_changes(
        before.surveys,
        ((game, _), _, _) => before.has_role(user, game, :writer),
      )
    kept_writers_write = tx.keeps_rule("only a game's writers change its script", writers_write)
    proved require kept_writers_write

    translators_word = translations.all_changes(before.translations, ((game, _, _), _, _) => {
      before.has_role(user, game, :translator)
    })

    kept_translators_word =
      tx.keeps_rule("only a game's translators change its variants", translators_word)
    proved require kept_translators_word

    reviewers_release = releases.all_changes(before.releases, ((game, _, _), _, _) => {
      before.has_role(user, game, :reviewer)
    })

    kept_reviewers_release = tx.keeps_rule("only a game's reviewers release it", reviewers_release)
    proved require kept_reviewers_release

    releases_stay = releases.all_old_rows(before.releases, _ => false)
    kept_releases_stay = tx.keeps_rule("a release is never changed or removed", releases_stay)
    proved require kept_releases_stay

    // Testing these would mean following the script and wording the chapter twice, so they're only
    // proved. package.stet keeps any change but a test's from skipping the proof.
    if not tx.skips_proof {
      proved require integrity.surveys_follow_scripts(before, after)
      proved require integrity.translations_are_current(before, after)
      proved require integrity.releases_are_finished(before, after)
      proved require integrity.releases_come_last(before, after)
    }
  }
}
