// The routes by which writers supply a game's script.
import codec
import error
import json { Json }
import sha256
import server/http { Request, Response, SignedIn }
import server/private_rows { Private }
import server/verbs { Verbs }
import ./access { Viewer }
import ./chapter_survey { ChapterSurvey }
import ./integrity
import ./resolve { Fault }
import ./script { Cast, Chapter, Chapters, Name }
import ./state { database, State }
import ./story { Story, TooManyParties }

// Every change to a script follows the whole game again, while other changes wait. These keep that
// to about a second.
const max_chapters = 500
const max_script_size = 500_000
const max_work = 30_000_000

pub fn add_reads(edit router: http.Router<Text>) {
  router.read("GET /games/:game/cast", show_cast)
  router.read("GET /games/:game/chapters/:chapter", show_chapter)
  router.read("GET /games/:game/chapters/:chapter/scenes/:scene/parties", list_parties)
}

pub fn add_writes(edit router: http.Router<Text>) {
  router.with(http.Options { max_body: 8 << 20, memory: 512 << 20 }, group => {
    group.write("PUT /games/:game/cast", put_cast)
    group.write("PUT /games/:game/chapters/:chapter", put_chapter)
    group.write("DELETE /games/:game/chapters/:chapter", delete_chapter)
  })
}

// A new game's cast is empty.
pub fn cast_of(state: State, viewer: Viewer) -> Cast {
  stored = state.casts.get(viewer.game()) else return Cast {}
  viewer.draft(stored)
}

pub fn chapter_of(state: State, viewer: Viewer, chapter: Str) -> Frozen<Chapter> {
  stored = error.found(state.chapters.get((viewer.game(), chapter)))
  viewer.draft(stored)
}

// Returns the survey of a chapter that exists.
pub fn survey_of(state: State, viewer: Viewer, chapter: Str) -> ChapterSurvey {
  stored = state.surveys.get((viewer.game(), chapter)) else panic("every chapter has been surveyed")
  viewer.draft(stored)
}

fn show_cast(caller: SignedIn<Text>, request: Request, game: Str) -> Response {
  database.read(request, state => read_cast(state, caller, game))
}

pub fn read_cast(state: State, caller: SignedIn<Text>, game: Str) -> Response {
  cast = cast_of(state, access.viewer_for(state, caller, game, :read_drafts))
  http.json_of(200, cast).header("etag", version_of(cast).etag())
}

// Anyone can have an account, so this comes before a large body is parsed.
fn refuse_all_but_writers(caller: SignedIn<Text>, game: Str) {
  _ = access.viewer_for(database.state().value, caller, game, :write_script)
}

fn put_cast(
  caller: SignedIn<Text>,
  request: Request,
  game: Str,
  body: http.Later<Cast>,
) -> Response {
  refuse_all_but_writers(caller, game)

  // allow(mass-assignment): the writer is meant to set every field.
  cast = body.read()
  etag = request.compute(() => version_of(cast).etag())
  database.write(request, caller, (state, tx) => {
    writer = access.viewer_for_change(state, tx, game, :write_script)
    check_cast_version(request, state, writer)
    state.casts.put(game, Private(game, cast))
    resurvey(edit state, writer)
    http.empty(204).header("etag", etag)
  })
}

fn show_chapter(caller: SignedIn<Text>, request: Request, game: Str, chapter: Str) -> Response {
  database.read(request, state => read_chapter(state, caller, game, chapter))
}

pub fn read_chapter(state: State, caller: SignedIn<Text>, game: Str, chapter: Str) -> Response {
  viewer = access.viewer_for(state, caller, game, :read_drafts)
  written = chapter_of(state, viewer, chapter)
  http.json_of(200, written).header("etag", version_of(written.value).etag())
}

fn put_chapter(
  caller: SignedIn<Text>,
  request: Request,
  game: Str,
  chapter: Name,
  body: http.Later<Chapter>,
) -> Response {
  refuse_all_but_writers(caller, game)

  // allow(mass-assignment): the writer is meant to set every field.
  sent = Frozen.of(body.read())
  etag = request.compute(() => version_of(sent.value).etag())
  database.write(request, caller, (state, tx) => {
    writer = access.viewer_for_change(state, tx, game, :write_script)
    check_chapter_version(request, state, writer, chapter)
    state.chapters.put((game, chapter), Private(game, sent))
    resurvey(edit state, writer)
    http.empty(204).header("etag", etag)
  })
}

fn delete_chapter(caller: SignedIn<Text>, request: Request, game: Str, chapter: Str) -> Response {
  database.write(request, caller, (state, tx) => {
    writer = access.viewer_for_change(state, tx, game, :write_script)
    _ = chapter_of(state, writer, chapter)
    check_chapter_version(request, state, writer, chapter)
    state.chapters.remove((game, chapter))
    state.surveys.remove((game, chapter))
    resurvey(edit state, writer)
    http.empty(204)
  })
}

fn version_of<T: Json>(written: T) -> http.Version {
  http.Version { tag: codec.hex(sha256.sha256(json.encode(written))) }
}

// With these two, a writer who sends If-Match can't overwrite a change that they haven't seen.
//
// Every game has a cast, if only an empty one, so `If-None-Match: *` could never save one. The
// early return lets that save through, and spares a save with no If-Match from hashing the old
// cast.
fn check_cast_version(request: Request, state: State, writer: Viewer) {
  if request.header("if-match") is none { return }
  if request.check_preconditions(version_of(cast_of(state, writer))) is :precondition_failed {
    fail error.new(412, "the cast has changed since it was read", code: "cast_changed")
  }
}

// A chapter may not exist yet, so this has no early return. It lets a writer send
// `If-None-Match: *` to add a chapter without replacing one.
fn check_chapter_version(request: Request, state: State, writer: Viewer, chapter: Str) {
  var current: http.Version? = none
  if state.chapters.has((writer.game(), chapter)) {
    current = version_of(chapter_of(state, writer, chapter).value)
  }

  if request.check_preconditions(current) is :precondition_failed {
    fail error.new(412, "the chapter has changed since it was read", code: "chapter_changed")
  }
}

// Brings the game's surveys up to date, or refuses its script. It covers all of the chapters, since
// a party carries over from one to the next.
fn resurvey(edit state: State, writer: Viewer) {
  claim if succeeds { integrity.is_surveyed(state, writer.game()) }
  claim identical(state, State { ..old state, surveys: state.surveys })
  claim every key: (Text, Text) {
    key.0 == writer.game() or identical(state.surveys.row(key), (old state).surveys.row(key))
  }

  chapters = chapters_of(state, writer)
  size = chapters.values().sum(chapter => chapter.value.size())
  if chapters.size > max_chapters or size > max_script_size {
    fail error.new(
      422,
      "a game may have {max_chapters} chapters, and {max_script_size} parts in its script",
      code: "script_too_large",
    )
  }

  cast = cast_of(state, writer)
  found = chapter_survey.follow(cast, chapters, max_work) catch e {
    match e {
      Fault(fault) => fail refusal(fault)
      TooManyParties(_) => {
        fail error.new(422, "the script has too many parties to follow", code: "too_many_parties")
      }
    }
  }

  save_surveys(edit state, writer.game(), chapters, found)
  prove every story: Story {
    if chapter_survey.are_surveys_of(found, story, cast, chapters) {
      integrity.is_surveyed_as(state, writer.game(), chapters, story)
    }
  }
}

fn chapters_of(state: State, viewer: Viewer) -> Chapters {
  claim if succeeds { integrity.are_stored_chapters(result, state, viewer.game()) }

  rows = state.chapters.all().under(viewer.game()).to_list()
  prove every id: Text {
    if state.chapters.row((viewer.game(), id)) is not none {
      any row in rows { row.0.1 == id }
    }
  }

  var chapters = Chapters()
  for done, ((_, id), stored) in rows {
    invariant every i in 0..done { chapters.has(rows[i].0.1) }
    invariant every each: Text {
      if chapters.has(each) {
        chapters.get(each) == integrity.inside(state.chapters.row((viewer.game(), each)))
      }
    }

    chapters[id] = viewer.draft(stored)
  }

  chapters
}

// A chapter whose survey hasn't changed isn't written again.
fn save_surveys(edit state: State, game: Str, chapters: Chapters, found: [ChapterSurvey]) {
  require found.size == chapters.size
  claim every at, entry in chapters.entry_list() {
    integrity.inside(state.surveys.row((game, entry.key))) == found[at]
  }

  claim identical(state, State { ..old state, surveys: state.surveys })
  claim every key: (Text, Text) {
    key.0 == game or identical(state.surveys.row(key), (old state).surveys.row(key))
  }

  for at, id in chapters.keys() {
    fresh = Private(game, found[at])
    if state.surveys.get((game, id)) != fresh { state.surveys.put((game, id), fresh) }
  }
}

// The reply's "field" says which name is wrong, as in "cast.layla" or "chapters.one.layla".
fn refusal(fault: Fault) -> error.Error {
  place = if fault.chapter is some(chapter) { "chapters.{chapter}" } else { "cast" }
  refused = error.new(422, "{fault.kind.reason}", code: "{fault.kind}")
  error.with_field(refused, "{place}.{fault.name}")
}

pub type PageSize = Int where 1 <= it <= 1_000
pub data PartyPage is http.Query { from: Size = 0, limit: PageSize = 200 }
pub data Parties is Json { total: Int, parties: List<List<Text>> }

// Lists the parties that can be present as a scene begins.
fn list_parties(
  caller: SignedIn<Text>,
  request: Request,
  game: Str,
  chapter: Str,
  scene: Str,
  page: PartyPage,
) -> Parties {
  database.read(request, state => read_parties(state, caller, game, chapter, scene, page))
}

pub fn read_parties(
  state: State,
  caller: SignedIn<Text>,
  game: Str,
  chapter: Str,
  scene: Str,
  page: PartyPage,
) -> Parties {
  viewer = access.viewer_for(state, caller, game, :read_drafts)
  at = error.found(chapter_of(state, viewer, chapter).scenes.find_where(each => each.id == scene))
  survey = survey_of(state, viewer, chapter)
  all = survey.value[at].parties
  shown = all[min(page.from, all.size)..].first_items(page.limit)
  cast = cast_of(state, viewer)
  Parties { total: all.size, parties: shown.map(party => resolve.names_in(cast, party)) }
}
