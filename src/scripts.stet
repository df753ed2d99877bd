// The routes by which writers supply a game's script.
import error
import server/http { Request, Response, SignedIn }
import server/private_rows { Private }
import server/verbs { Verbs }
import ./access { Viewer }
import ./resolve { Fault }
import ./script { Cast }
import ./state { database, State }

pub fn add_routes(edit router: http.Router<Text>) {
  router.read("GET /games/:game/cast", show_cast)
  router.with(http.Options { max_body: 4 << 20 }, group => {
    // allow(mass-assignment): the writer is meant to set every field.
    group.write("PUT /games/:game/cast", put_cast)
  })
}

// A new game's cast is empty.
pub fn cast_of(state: State, viewer: Viewer) -> Cast {
  stored = state.casts.get(viewer.game()) else return Cast {}
  viewer.draft(stored)
}

fn show_cast(caller: SignedIn<Text>, request: Request, game: Str) -> Cast {
  database.read(
    request,
    state => cast_of(state, access.viewer_for(state, caller, game, :read_drafts)),
  )
}

fn put_cast(caller: SignedIn<Text>, request: Request, game: Str, cast: Cast) -> Response {
  database.write(request, caller, (state, tx) => {
    _ = access.writer_for(state, tx, game, :write_script)
    _ = resolve.resolve(cast, Map()) catch fault { fail refusal(fault) }
    state.casts.put(game, Private(game, cast))
    http.empty(204)
  })
}

// The reply's "field" says which name is wrong, as in "cast.layla" or "chapters.one.layla".
fn refusal(fault: Fault) -> error.Error {
  place = if fault.chapter is some(chapter) { "chapters.{chapter}" } else { "cast" }
  refused = error.new(422, "{fault.kind.reason}", code: "{fault.kind}")
  error.with_field(refused, "{place}.{fault.name}")
}
