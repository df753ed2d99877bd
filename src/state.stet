// The stored data, and the rules that every change to it has to follow.
import server/saved_state { Tx }
import server/store

// The account role of the studio's admin, who adds games and chooses their teams.
pub const admin_role = 1

pub type Title = Text where not it.is_blank() and it.char_count() <= 200
pub data Game { title: Title }

pub type State { pub games: store.Table<Text, Game> = store.Table() }
pub State is store.Tables

pub const database = saved_state.Database<State>.new()

pub State is saved_state.Stored {
  keeps_members = true

  fn rules(before: State, after: State, edit tx: Tx) {
    // A new table won't compile until it's listed here.
    State { games } = after
    is_admin = tx.role >= admin_role

    admin_adds_games = games.all_changes(before.games, (_, _, _) => is_admin)
    tx.guard_rule("only an admin changes the games", admin_adds_games)
  }
}
