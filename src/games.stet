// The routes for the studio's games.
import json { Json }
import server/http { Created, Reply, Request, Response, Staff }
import server/verbs { Verbs }
import ./state { database, Game, Title }

pub fn add_routes(edit router: http.Router<Text>) { router.write("POST /games", add_game) }

data NewGame is Json { title: Title }
data GameView is Json { id: Text, title: Text }

fn add_game(admin: Staff<Text>, request: Request, new: NewGame) -> Response {
  database.write(request, admin, (state, tx) => {
    id = tx.new_id()
    state.games.insert(id, Game { title: new.title })
    Created(GameView { id, title: new.title }).respond()
  })
}
