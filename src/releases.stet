// The routes by which reviewers release a chapter, and the client fetches its table.
import codec
import error
import format
import json { Json }
import sha256
import server/http { Request, Response, SignedIn }
import server/private_rows { Private }
import server/verbs { Verbs }
import ./access { Viewer }
import ./dropped_wording
import ./finished_table { FinishedLine }
import ./flags
import ./integrity
import ./state { database, Release, State }
import ./stored_lines
import ./wording { LineCombinations }

// A table is saved in one change, and sent in one reply.
const max_wording_bytes = 8_000_000

pub fn add_reads(edit router: http.Router<Text>) {
  router.read("GET /games/:game/chapters/:chapter/draft", show_draft)
  router.read("GET /games/:game/releases", list_releases)
  router.read("GET /games/:game/chapters/:chapter/releases/:number", show_release)
  router.read("GET /games/:game/chapters/:chapter/table", show_latest)
}

pub fn add_writes(edit router: http.Router<Text>) {
  router.write("POST /games/:game/chapters/:chapter/releases", release)
}

// The table that a release would have now. `digest` is a hash of its lines. Neither a flag nor
// wording that's dropped from the last release holds it up, so the reviewer is shown both.
pub data Draft is Json {
  digest: Text,
  lines: List<FinishedLine>,
  flagged: List<LineCombinations>,
  dropped: List<LineCombinations>,
}

fn draft_of(state: State, viewer: Viewer, chapter: Str) -> Draft {
  claim if succeeds {
    integrity.is_finished(result.lines, state, viewer.game(), chapter)
  }

  claim if succeeds {
    integrity.shows_loss(result.dropped, result.lines, state, viewer.game(), chapter)
  }

  all = stored_lines.lines_of(state, viewer, chapter)
  reached = all.filter(line => line.is_reached())
  if reached.is_empty() {
    fail error.conflict("no play reaches any of the chapter's lines", code: "nothing_to_release")
  }

  if reached.sum(line => line.variants().sum(variant => variant.text.size)) > max_wording_bytes {
    fail error.conflict(
      "the variants take over {max_wording_bytes} bytes, so the chapter has to be split",
      code: "chapter_too_large",
    )
  }

  lines = finished_table.finish(all) else {
    count = reached.count(line => not line.is_ready())
    fail error.conflict("lines that aren't ready: {count}", code: "not_ready")
  }

  dropped = match access.last_release(state, viewer, chapter) {
    some((_, last)) => dropped_wording.dropped_from(last.lines.value, lines)
    none => []
  }

  Draft { digest: digest_of(lines), lines, flagged: flags.flags_of(all), dropped }
}

fn digest_of(lines: List<FinishedLine>) -> Text { codec.hex(sha256.sha256(json.encode(lines))) }

fn show_draft(caller: SignedIn<Text>, request: Request, game: Str, chapter: Str) -> Draft {
  database.read(request, state => read_draft(state, caller, game, chapter))
}

pub fn read_draft(state: State, caller: SignedIn<Text>, game: Str, chapter: Str) -> Draft {
  draft_of(state, access.viewer_for(state, caller, game, :read_drafts), chapter)
}

// The reviewer names the draft that they read, so that a later edit isn't released unseen.
data Approval is Json { digest: Text }

pub data Summary is Json { chapter: Text, number: Int, released_at: Moment, digest: Text }

fn summary_of(chapter: Str, number: Int, released: Release) -> Summary {
  Summary { chapter, number, released_at: released.at, digest: released.digest }
}

fn release(
  caller: SignedIn<Text>,
  request: Request,
  game: Str,
  chapter: Str,
  approval: Approval,
) -> Response {
  // What's saved is the wording whose digest the reviewer sent.
  claim before Private<Release>.new(_, saved) {
    saved.digest == approval.digest and digest_of(saved.lines.value) == approval.digest
  }

  database.write(request, caller, (state, tx) => {
    reviewer = access.viewer_for_change(state, tx, game, :release)
    Draft { digest, lines, .. } = draft_of(state, reviewer, chapter)
    if digest != approval.digest {
      fail error.conflict("the draft has changed since it was read", code: "draft_changed")
    }

    previous = access.last_release(state, reviewer, chapter)
    if previous is some((number, same)) and same.digest == digest {
      return http.json_of(200, summary_of(chapter, number, same))
    }

    number = (previous?.0 else 0) + 1
    released = Release { at: tx.now, digest, lines: Frozen.of(lines) }
    state.releases.insert((game, chapter, number), Private(game, released))
    http.json_of(201, summary_of(chapter, number, released))
  })
}

pub data ReleaseList is Json { releases: List<Summary> }

// Lists the last release of each chapter.
fn list_releases(caller: SignedIn<Text>, request: Request, game: Str) -> ReleaseList {
  database.read(request, state => read_releases(state, caller, game))
}

pub fn read_releases(state: State, caller: SignedIn<Text>, game: Str) -> ReleaseList {
  viewer = access.viewer_for(state, caller, game, :fetch)
  var by_chapter = Map<Text, Summary>()
  for ((_, chapter, number), stored) in state.releases.all().under(game).to_list() {
    by_chapter[chapter] = summary_of(chapter, number, viewer.release(stored))
  }

  ReleaseList { releases: by_chapter.values() }
}

fn show_release(
  caller: SignedIn<Text>,
  request: Request,
  game: Str,
  chapter: Str,
  number: Int,
) -> Response {
  released = database.read(request, state => read_release(state, caller, game, chapter, number))
  send_table(request, chapter, number, released)
}

pub fn read_release(
  state: State,
  caller: SignedIn<Text>,
  game: Str,
  chapter: Str,
  number: Int,
) -> Release {
  viewer = access.viewer_for(state, caller, game, :fetch)
  viewer.release(error.found(state.releases.get((game, chapter, number))))
}

fn show_latest(caller: SignedIn<Text>, request: Request, game: Str, chapter: Str) -> Response {
  (number, released) = database.read(request, state => read_latest(state, caller, game, chapter))
  send_table(request, chapter, number, released)
}

pub fn read_latest(
  state: State,
  caller: SignedIn<Text>,
  game: Str,
  chapter: Str,
) -> (Int, Release) {
  error.found(access.last_release(state, access.viewer_for(state, caller, game, :fetch), chapter))
}

data DialogueTable is Json { summary: format.Flat<Summary>, lines: Frozen<List<FinishedLine>> }

// A client that sends back the ETag of the table that it has gets 304.
fn send_table(request: Request, chapter: Str, number: Int, released: Release) -> Response {
  version = http.Version { tag: "{number}-{released.digest}" }
  wanted = request.check_preconditions(version)
  if wanted is not :full { return wanted.empty_response(version) }

  summary = format.Flat(summary_of(chapter, number, released))
  request
    .compute(() => http.json_of(200, DialogueTable { summary, lines: released.lines }))
    .header("etag", version.etag())
}
