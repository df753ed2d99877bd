// The route that lists a game's chapters, with how far along each one is.
import json { Json }
import server/http { Request, SignedIn }
import server/verbs { Verbs }
import ./access
import ./flags
import ./script { Name }
import ./script_routes
import ./state { database, State }
import ./stored_lines { lines_of }

pub fn add_reads(edit router: http.Router<Text>) {
  router.read("GET /games/:game/chapters", list_chapters)
}

// The first four numbers are counts of lines. `unwritten` is the chapters that this one's branches
// name, and that aren't in the script.
pub data ChapterReport is Json {
  id: Text,
  lines: Int,
  unreachable: Int,
  not_ready: Int,
  flagged: Int,
  last_release: Int?,
  unwritten: List<Name>,
}

pub data ChapterList is Json { chapters: List<ChapterReport> }

fn list_chapters(caller: SignedIn<Text>, request: Request, game: Str) -> ChapterList {
  database.read(request, state => read_chapters(state, caller, game))
}

pub fn read_chapters(state: State, caller: SignedIn<Text>, game: Str) -> ChapterList {
  viewer = access.viewer_for(state, caller, game, :read_drafts)
  chapters = state.chapters.all().under(game).keys().map(((_, id)) => {
    lines = lines_of(state, viewer, id)
    sequels = script_routes.chapter_of(state, viewer, id).value.sequels()
    ChapterReport {
      id,
      lines: lines.size,
      unreachable: lines.count(line => not line.is_reached()),
      not_ready: lines.count(line => not line.is_ready()),
      flagged: lines.count(line => not flags.flagged(line).is_empty()),
      last_release: access.last_release(state, viewer, id)?.0,
      unwritten: sequels.filter(next => not state.chapters.has((game, next))),
    }
  })

  ChapterList { chapters }
}
