// The routes for the studio's games and their teams.
import error
import json { Json }
import server/http { Created, MaybeStaff, Reply, Request, Response, Staff }
import server/verbs { Verbs }
import ./script { is_visible }
import ./state { database, Game, Role, Seat, Title }

pub fn add_reads(edit router: http.Router<Text>) {
  router.read("GET /games", list_games)
  router.read("GET /games/:game/team", list_team)
}

pub fn add_writes(edit router: http.Router<Text>) {
  router.write("POST /games", add_game)
  router.write("PUT /games/:game/team/:name", set_roles)
}

// Titles that are already stored needn't meet this.
type NewTitle = Title
  where is_visible(it), "needs a letter, a number, a punctuation mark or a symbol"

data NewGame is Json { title: NewTitle }

// `roles` are the caller's own.
data GameView is Json { id: Text, title: Text, roles: List<Role> }
data GameList is Json { games: List<GameView> }

fn add_game(admin: Staff<Text>, request: Request, new: NewGame) -> Response {
  database.write(request, admin, (state, tx) => {
    id = tx.new_id()
    state.games.insert(id, Game { title: new.title })
    Created(GameView { id, title: new.title, roles: [] }).respond()
  })
}

fn list_games(who: MaybeStaff<Text>, request: Request) -> GameList {
  is_admin = who.staff is not none
  database.read(request, state => {
    var games = List<GameView>()
    for (id, game) in state.games.all().to_list() {
      seat = state.seats.get((who.caller.id, id))
      if is_admin or seat is not none {
        games.push(GameView { id, title: game.title, roles: seat?.roles else [] })
      }
    }

    GameList { games }
  })
}

data Teammate is Json { name: Text, roles: List<Role> }
data Team is Json { team: List<Teammate> }

fn list_team(_: Staff<Text>, request: Request, game: Str) -> Team {
  seats = database.read(request, state => {
    _ = error.found(state.games.get(game))
    state.seats.all_with_key(it => it.game, game).to_list()
  })

  // A removed member's seats outlast their account for a moment.
  accounts = database.members()
  team = seats.filter_map((((member_id, _), seat)) => {
    member = try accounts.get(member_id)
    Teammate { name: member.name, roles: seat.roles }
  })

  Team { team }
}

data NewRoles is Json { roles: List<Role> }

// With no roles, the member leaves the team.
fn set_roles(
  admin: Staff<Text>,
  request: Request,
  game: Str,
  name: Str,
  new: NewRoles,
) -> Response {
  database.write(request, admin, (state, tx) => {
    _ = error.found(state.games.get(game))
    member = error.found(tx.members.by_name(name))
    roles = Role.all.filter(role => new.roles.has(role))
    if roles.is_empty() {
      state.seats.remove((member.id, game))
    } else {
      state.seats.put((member.id, game), Seat { roles })
    }

    // Otherwise, repeating an old request would show them what they may no longer see.
    tx.withhold_stored_responses(member.id)
    http.json_of(200, Teammate { name: member.name, roles })
  })
}
