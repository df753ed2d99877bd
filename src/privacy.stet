// Proves that a game's GET routes tell nobody about work that they may not see, even by a count or
// a refusal. Nothing calls this code.
import error
import server/http { Response, SignedIn }
import ./chapter_list { ChapterList }
import ./line_reports { LineDetail, LineList }
import ./releases { Draft, ReleaseList }
import ./script_routes { Parties, PartyPage }
import ./state { Release, State }

// Each GET route that a game's team can call. A claim in main.stet keeps this list complete.
pub table Route | text: Str {
  cast          | "GET /games/:game/cast"
  chapter       | "GET /games/:game/chapters/:chapter"
  parties       | "GET /games/:game/chapters/:chapter/scenes/:scene/parties"
  chapters      | "GET /games/:game/chapters"
  lines         | "GET /games/:game/chapters/:chapter/lines"
  line          | "GET /games/:game/chapters/:chapter/lines/:line"
  draft         | "GET /games/:game/chapters/:chapter/draft"
  releases      | "GET /games/:game/releases"
  release       | "GET /games/:game/chapters/:chapter/releases/:number"
  latest        | "GET /games/:game/chapters/:chapter/table"
}

// A route uses just the parameters that its path and query have.
pub data Get {
  route: Route,
  game: Text,
  chapter: Text,
  scene: Text,
  line: Text,
  number: Int,
  page: PartyPage,
}

type Reply =
  | cast(Response)
  | chapter(Response)
  | parties(Parties)
  | chapters(ChapterList)
  | lines(LineList)
  | line(LineDetail)
  | draft(Draft)
  | releases(ReleaseList)
  | release(Release)
  | latest((Int, Release))
  | refused(error.Error)

fn reply_to(state: State, caller: SignedIn<Text>, get: Get) -> Reply {
  Get { route, game, chapter, scene, line, number, page } = get
  match route {
    :cast => Reply.cast(script_routes.read_cast(state, caller, game))
    :chapter => Reply.chapter(script_routes.read_chapter(state, caller, game, chapter))
    :parties => Reply.parties(script_routes.read_parties(state, caller, game, chapter, scene, page))
    :chapters => Reply.chapters(chapter_list.read_chapters(state, caller, game))
    :lines => Reply.lines(line_reports.read_lines(state, caller, game, chapter))
    :line => Reply.line(line_reports.read_line(state, caller, game, chapter, line))
    :draft => Reply.draft(releases.read_draft(state, caller, game, chapter))
    :releases => Reply.releases(releases.read_releases(state, caller, game))
    :release => Reply.release(releases.read_release(state, caller, game, chapter, number))
    :latest => Reply.latest(releases.read_latest(state, caller, game, chapter))
  } catch refusal {
    Reply.refused(refusal)
  }
}

// A client gets the same reply whatever the casts, chapters, surveys and variants are.
pub fn client_learns_nothing_of_drafts(
  state: State,
  take other: State,
  caller: SignedIn<Text>,
  get: Get,
) -> ProofOnly<Bool> fails nothing {
  claim result

  seat = state.seats.get((caller.id, get.game)) else return proof_only(true)
  if seat.roles.any(role => role is not :client) { return proof_only(true) }

  reply = reply_to(state, caller, get)
  other_reply =
    reply_to(State { ..other, seats: copy state.seats, releases: copy state.releases }, caller, get)
  proof_only(identical(reply, other_reply))
}

// Someone who isn't on the team gets the same reply whatever is stored, even if there's no such
// game.
pub fn stranger_learns_nothing(
  state: State,
  other: State,
  caller: SignedIn<Text>,
  get: Get,
) -> ProofOnly<Bool> fails nothing {
  claim result

  key = (caller.id, get.game)
  if state.seats.has(key) or other.seats.has(key) { return proof_only(true) }

  reply = reply_to(state, caller, get)
  other_reply = reply_to(other, caller, get)
  proof_only(identical(reply, other_reply))
}
