// The routes by which translators see what each line needs, and how it stands.
import codec
import format
import json { Json }
import sha256
import server/http { Request, SignedIn }
import server/verbs { Verbs }
import ./access
import ./flags
import ./grammar { Audience, Combination, Gender }
import ./resolve
import ./script { Cast }
import ./script_routes
import ./state { database, State }
import ./stored_lines { line_of, lines_of }
import ./wording { DraftLine, Variant }

pub fn add_reads(edit router: http.Router<Text>) {
  router.read("GET /games/:game/chapters/:chapter/lines", list_lines)
  router.read("GET /games/:game/chapters/:chapter/lines/:line", show_line)
}

pub type Status = unreachable | stale | incomplete | ready

fn status_of(line: DraftLine) -> Status {
  if not line.is_reached() { return :unreachable }
  if line.is_ready() { :ready } else if line.is_stale() { :stale } else { :incomplete }
}

// What a translator goes by in wording a line. It leaves out the example parties and the flags,
// which a new party with the same grammar or a release would change.
data Revised is Json { source: Text, combinations: List<Combination>, variants: List<Variant> }

pub fn revision_of(line: DraftLine) -> Text {
  revised = Revised {
    source: line.source,
    combinations: line.combinations(),
    variants: line.variants(),
  }

  codec.hex(sha256.sha256(json.encode(revised)))
}

pub data LineReport is Json {
  id: Text,
  scene: Text,
  source: Text,
  revision: Text,
  status: Status,
  missing: List<Combination>,
  ambiguous: List<Combination>,
  flagged: List<Combination>,
}

fn report_on(line: DraftLine) -> LineReport {
  LineReport {
    id: line.id,
    scene: line.scene,
    source: line.source,
    revision: revision_of(line),
    status: status_of(line),
    missing: line.missing(),
    ambiguous: line.ambiguous(),
    flagged: flags.flagged(line),
  }
}

pub data LineList is Json { lines: List<LineReport> }

fn list_lines(caller: SignedIn<Text>, request: Request, game: Str, chapter: Str) -> LineList {
  database.read(request, state => read_lines(state, caller, game, chapter))
}

pub fn read_lines(state: State, caller: SignedIn<Text>, game: Str, chapter: Str) -> LineList {
  viewer = access.viewer_for(state, caller, game, :read_drafts)
  LineList { lines: lines_of(state, viewer, chapter).map(line => report_on(line)) }
}

pub data NeedView is Json { speaker: Gender, listeners: Audience, example_party: List<Text> }

pub data LineDetail is Json {
  report: format.Flat<LineReport>,
  needs: List<NeedView>,
  translated_source: Text?,
  variants: List<Variant>,
}

pub fn detail_of(line: DraftLine, cast: Cast) -> LineDetail {
  needs = line.needs.map(need => NeedView {
    speaker: need.combination.speaker,
    listeners: need.combination.listeners,
    example_party: resolve.names_in(cast, need.example),
  })

  LineDetail {
    report: format.Flat(report_on(line)),
    needs,
    translated_source: line.translation?.source,
    variants: line.variants(),
  }
}

fn show_line(
  caller: SignedIn<Text>,
  request: Request,
  game: Str,
  chapter: Str,
  line: Str,
) -> LineDetail {
  database.read(request, state => read_line(state, caller, game, chapter, line))
}

pub fn read_line(
  state: State,
  caller: SignedIn<Text>,
  game: Str,
  chapter: Str,
  line: Str,
) -> LineDetail {
  viewer = access.viewer_for(state, caller, game, :read_drafts)
  detail_of(line_of(state, viewer, chapter, line), script_routes.cast_of(state, viewer))
}
