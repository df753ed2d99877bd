// Who may do what in a game. Handlers look inside a game's rows only through a Viewer.
import error
import server/http { SignedIn }
import server/private_rows { Private, Reader }
import server/saved_state { Tx }
import ./integrity { inside, is_last_number }
import ./state { Release, Role, State }

pub type Action = read_drafts | write_script | translate | release | fetch

table may(role: Role, action: Action) -> Bool {
  :writer or :translator or :reviewer | :read_drafts  => true
  :writer                             | :write_script => true
  :translator                         | :translate    => true
  :reviewer                           | :release      => true
  _                                   | :fetch        => true
  _                                   | _             => false
}

// A member of one game's team.
pub check Viewer { reader: Reader, roles: List<Role> }

pub fn viewer_for(state: State, caller: SignedIn<Text>, game: Str, action: Action) -> Viewer {
  claim if succeeds {
    result.game() == game and result.is_seat_of(state, caller.id)
  }

  claim if succeeds { result.may(action) }

  admit(state, caller.id, game, action)
}

// The same for whoever a change to the store is made for, in any role.
pub fn viewer_for_change(state: State, tx: Tx, game: Str, action: Action) -> Viewer {
  claim if succeeds {
    result.game() == game and result.is_seat_of(state, tx.user_id)
  }

  claim if succeeds { result.may(action) }

  admit(state, tx.user_id, game, action)
}

// Someone who isn't on the team gets 404, as if the game didn't exist.
fn admit(state: State, member: Str, game: Str, action: Action) -> Viewer {
  seat = error.found(state.seats.get((member, game)))
  viewer = Viewer { reader: private_rows.read_as(game), roles: seat.roles }
  viewer.permit(action)
  viewer
}

spec fn Viewer.is_seat_of(self, state: State, member: Str) -> Bool {
  state.seats.row((member, @game())) is some(seat) and seat.roles == @roles
}

pub fn Viewer.game(self) -> Str { @reader.owner }

fn Viewer.may(self, action: Action) -> Bool { @roles.any(role => may(role, action)) }

fn Viewer.permit(self, action: Action) {
  if not @may(action) {
    fail error.forbidden("your roles don't allow that", code: "not_allowed")
  }
}

// Opens a row of the game's unreleased work.
pub fn Viewer.draft<T>(self, stored: Private<T>) -> read T {
  claim if succeeds {
    stored.owner == @game() and @roles.any(role => role is not :client)
  }

  @permit(:read_drafts)
  @open(stored)
}

// Opens one of the game's releases, which the whole team may see.
pub fn Viewer.release(self, stored: Private<Release>) -> Release {
  claim stored.owner == @game()

  @open(stored)
}

fn Viewer.open<T>(self, stored: Private<T>) -> read T {
  stored.read(@reader) else panic("a row is kept under the key of the game that owns it")
}

// Returns the chapter's last release, and its number.
pub fn last_release(state: State, viewer: Viewer, chapter: Str) -> (Int, Release)? {
  claim is_last_number(result?.0, state, viewer.game(), chapter)
  claim if result is some((number, release)) {
    inside(state.releases.row((viewer.game(), chapter, number))) == release
  }

  last = state.releases.all().under((viewer.game(), chapter)).reversed().limit(1).to_list()
  ((_, _, number), stored) = try last.first()
  (number, viewer.release(stored))
}
