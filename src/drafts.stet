// The routes by which translators see what each line needs, and draft its variants.
import codec
import error
import format
import json { Json }
import sha256
import server/http { Request, Response, SignedIn }
import server/private_rows { Private }
import server/verbs { Verbs }
import ./access { Viewer }
import ./grammar { Audience, Combination, Gender }
import ./integrity {
  has_scene, inside, is_last_number, is_line_at, is_released_as, is_stored_line, knows_last_release,
}
import ./meaning { lines_called }
import ./resolve
import ./script { Cast, is_visible, Name, Source }
import ./script_routes
import ./state { database, State }
import ./wording { DraftLine, FinishedLine, Translation, Variant, Variants }

pub fn add_reads(edit router: http.Router<Text>) {
  router.read("GET /games/:game/chapters", list_chapters)
  router.read("GET /games/:game/chapters/:chapter/lines", list_lines)
  router.read("GET /games/:game/chapters/:chapter/lines/:line", show_line)
}

pub fn add_writes(edit router: http.Router<Text>) {
  // This allows for the longest variants, with every letter escaped.
  router.with(http.Options { max_body: 512 << 10 }, group => {
    group.write("PUT /games/:game/chapters/:chapter/lines/:line/variants", put_variants)
  })

  router.write("POST /games/:game/chapters/:chapter/lines/:line/copy", copy_variants)
}

// Returns the chapter's lines in order, or with `only`, any that has that id.
pub fn lines_of(state: State, viewer: Viewer, chapter: Str, only: Str? = none) -> List<DraftLine> {
  claim if succeeds {
    every line in result { is_stored_line(line, state, viewer.game(), chapter) }
  }

  claim if succeeds {
    every line in result { knows_last_release(line, state, viewer.game(), chapter) }
  }

  claim if succeeds {
    match only {
      some(id) => every line in result { line.id == id }
      none => integrity.are_stored_lines(result, state, viewer.game(), chapter)
    }
  }

  written = script_routes.chapter_of(state, viewer, chapter)
  survey = script_routes.survey_of(state, viewer, chapter)
  released = released_lines(state, viewer, chapter, only)
  var lines = List<DraftLine>()
  for scene_at, scene in written.scenes {
    invariant every line in lines { knows_last_release(line, state, viewer.game(), chapter) }
    invariant every line in lines {
      is_stored_line(line, state, viewer.game(), chapter) and (only is none or only == line.id)
    }

    invariant if only is none {
      every done in 0..scene_at { has_scene(lines, written.value, survey, done) }
    }

    invariant if only is none {
      every id: Text {
        lines.count(line => line.id == id)
          == written.scenes[..scene_at].sum(each => lines_called(id, each.steps))
      }
    }

    spec earlier = lines
    for step_at, step in scene.steps {
      invariant earlier.is_prefix_of(lines)
      invariant every line in lines {
        is_stored_line(line, state, viewer.game(), chapter) and (only is none or only == line.id)
      }

      invariant if only is none {
        every done in 0..step_at {
          if scene.steps[done] is :line(_) {
            any line in lines { is_line_at(line, written.value, survey, scene_at, done) }
          }
        }
      }

      invariant if only is none {
        every id: Text {
          lines.count(line => line.id == id)
            == earlier.count(line => line.id == id) + lines_called(id, scene.steps[..step_at])
        }
      }

      :line(line) = step else continue
      if only is some(id) and id != line.id { continue }
      lines.push(DraftLine {
        id: line.id,
        scene: scene.id,
        source: line.text,
        needs: survey.value[scene_at].needs[step_at],
        translation: translation_of(state, viewer, chapter, line.id),
        released: released.map(by_line => released_as(by_line, line.id)),
      })
    }
  }

  lines
}

fn line_of(state: State, viewer: Viewer, chapter: Str, line: Str) -> DraftLine {
  error.found(lines_of(state, viewer, chapter, only: line).first())
}

fn translation_of(state: State, viewer: Viewer, chapter: Str, line: Str) -> Frozen<Translation>? {
  stored = try state.translations.get((viewer.game(), chapter, line))
  viewer.draft(stored)
}

// Returns the lines of the chapter's last release, if it has had one.
fn released_lines(
  state: State,
  viewer: Viewer,
  chapter: Str,
  only: Str?,
) -> Map<Text, FinishedLine>? {
  claim if result is none { is_last_number(none, state, viewer.game(), chapter) }
  claim if result is some(by_line) {
    any number: Int {
      is_last_number(number, state, viewer.game(), chapter)
        and inside(state.releases.row((viewer.game(), chapter, number))) is some(release)
        and every id: Text {
          if only is none or only == id {
            is_released_as(released_as(by_line, id), id, release.lines.value)
          }
        }
    }
  }

  (_, release) = try access.last_release(state, viewer, chapter)
  var by_line = Map<Text, FinishedLine>()
  for done, line in release.lines.value {
    invariant every id: Text {
      if only is none or only == id {
        is_released_as(released_as(by_line, id), id, release.lines.value[..done])
      }
    }

    if only is none or only == line.id { by_line[line.id] = line }
  }

  by_line
}

fn released_as(by_line: Map<Text, FinishedLine>, id: Str) -> FinishedLine {
  by_line.get(id) else FinishedLine { id, variants: [] }
}

// The first four numbers are counts of lines. `unwritten` is the chapters that this one's branches
// name, and that aren't in the script.
pub data ChapterReport is Json {
  id: Text,
  lines: Int,
  unreachable: Int,
  not_ready: Int,
  flagged: Int,
  last_release: Int?,
  unwritten: List<Name>,
}

pub data ChapterList is Json { chapters: List<ChapterReport> }

fn list_chapters(caller: SignedIn<Text>, request: Request, game: Str) -> ChapterList {
  database.read(request, state => read_chapters(state, caller, game))
}

pub fn read_chapters(state: State, caller: SignedIn<Text>, game: Str) -> ChapterList {
  viewer = access.viewer_for(state, caller, game, :read_drafts)
  chapters = state.chapters.all().under(game).keys().map(((_, id)) => {
    lines = lines_of(state, viewer, id)
    sequels = script_routes.chapter_of(state, viewer, id).value.sequels()
    ChapterReport {
      id,
      lines: lines.size,
      unreachable: lines.count(line => not line.is_reached()),
      not_ready: lines.count(line => not line.is_ready()),
      flagged: lines.count(line => not line.flagged().is_empty()),
      last_release: access.last_release(state, viewer, id)?.0,
      unwritten: sequels.filter(next => not state.chapters.has((game, next))),
    }
  })

  ChapterList { chapters }
}

pub type Status = unreachable | stale | incomplete | ready

fn status_of(line: DraftLine) -> Status {
  if not line.is_reached() { return :unreachable }
  if line.is_ready() { :ready } else if line.is_stale() { :stale } else { :incomplete }
}

// What a translator goes by in wording a line. It leaves out the example parties and the flags,
// which a new party with the same grammar or a release would change.
data Revised is Json { source: Text, combinations: List<Combination>, variants: List<Variant> }

fn revision_of(line: DraftLine) -> Text {
  revised = Revised {
    source: line.source,
    combinations: line.combinations(),
    variants: line.variants(),
  }

  codec.hex(sha256.sha256(json.encode(revised)))
}

pub data LineReport is Json {
  id: Text,
  scene: Text,
  source: Text,
  revision: Text,
  status: Status,
  missing: List<Combination>,
  ambiguous: List<Combination>,
  flagged: List<Combination>,
}

fn report_on(line: DraftLine) -> LineReport {
  LineReport {
    id: line.id,
    scene: line.scene,
    source: line.source,
    revision: revision_of(line),
    status: status_of(line),
    missing: line.missing(),
    ambiguous: line.ambiguous(),
    flagged: line.flagged(),
  }
}

pub data LineList is Json { lines: List<LineReport> }

fn list_lines(caller: SignedIn<Text>, request: Request, game: Str, chapter: Str) -> LineList {
  database.read(request, state => read_lines(state, caller, game, chapter))
}

pub fn read_lines(state: State, caller: SignedIn<Text>, game: Str, chapter: Str) -> LineList {
  viewer = access.viewer_for(state, caller, game, :read_drafts)
  LineList { lines: lines_of(state, viewer, chapter).map(line => report_on(line)) }
}

pub data NeedView is Json { speaker: Gender, listeners: Audience, example_party: List<Text> }

pub data LineDetail is Json {
  report: format.Flat<LineReport>,
  needs: List<NeedView>,
  translated_source: Text?,
  variants: List<Variant>,
}

fn detail_of(line: DraftLine, cast: Cast) -> LineDetail {
  needs = line.needs.map(need => NeedView {
    speaker: need.combination.speaker,
    listeners: need.combination.listeners,
    example_party: resolve.names_in(cast, need.example),
  })

  LineDetail {
    report: format.Flat(report_on(line)),
    needs,
    translated_source: line.translation?.source,
    variants: line.variants(),
  }
}

fn show_line(
  caller: SignedIn<Text>,
  request: Request,
  game: Str,
  chapter: Str,
  line: Str,
) -> LineDetail {
  database.read(request, state => read_line(state, caller, game, chapter, line))
}

pub fn read_line(
  state: State,
  caller: SignedIn<Text>,
  game: Str,
  chapter: Str,
  line: Str,
) -> LineDetail {
  viewer = access.viewer_for(state, caller, game, :read_drafts)
  detail_of(line_of(state, viewer, chapter, line), script_routes.cast_of(state, viewer))
}

// The translator says which text they translated, and which revision of the line they read, since
// a writer or another translator may have changed it meanwhile.
data NewVariants is Json { source: Source, revision: Text? = none, variants: Variants }

// This isn't in a variant's type, since those that are already stored needn't meet it.
fn refuse_invisible(variants: [Variant]) {
  at = variants.find_where(variant => not is_visible(variant.text)) else return
  refused = error.bad_request("needs a letter, a number, a punctuation mark or a symbol")
  fail error.with_field(refused, "variants[{at}].text")
}

fn refuse_other_revision(named: Text?, line: DraftLine) {
  if named is some(revision) and revision != revision_of(line) {
    fail error.conflict("the line has changed since it was read", code: "line_changed")
  }
}

fn refuse_late_save(new: NewVariants, line: DraftLine) {
  if new.source != line.source {
    fail error.conflict("that isn't the line's text now", code: "source_changed")
  }

  refuse_other_revision(new.revision, line)
  if new.revision is none and not line.flagged().is_empty() {
    fail error.conflict("the line has a flag, so send its revision", code: "revision_needed")
  }
}

fn put_variants(
  caller: SignedIn<Text>,
  request: Request,
  game: Str,
  chapter: Str,
  line: Str,
  new: NewVariants,
) -> Response {
  database.write(request, caller, (state, tx) => {
    // A save names the revision that the line has in this same change, or else has no flag to
    // clear.
    claim before Private<Frozen<Translation>>.new(_, _) {
      last line_of(chapter: chapter, line: line) returned found
        and (new.revision == revision_of(found)
          or (new.revision is none and found.flagged().is_empty()))
    }

    // Unlike a copy, it records the line's own text, and all that can reach it.
    claim before Private<Frozen<Translation>>.new(_, saved) {
      last line_of(chapter: chapter, line: line) returned found
        and saved.source == found.source
        and saved.known == found.combinations()
        and saved.saved_for() == found.combinations()
    }

    refuse_invisible(new.variants)
    translator = access.viewer_for_change(state, tx, game, :translate)
    var draft = line_of(state, translator, chapter, line)
    refuse_late_save(new, draft)

    translation = Frozen.of(Translation {
      source: new.source,
      known: draft.combinations(),
      variants: new.variants,
    })

    state.translations.put((game, chapter, line), Private(game, translation))
    draft.translation = translation
    http.json_of(200, detail_of(draft, script_routes.cast_of(state, translator)))
  })
}

// The line to copy from, which needn't be in the script any more.
data Original { chapter: Text, line: Text }

// `revision` is that of the line that's copied to, as the translator read it.
data NewCopy is Json { original: format.Flat<Original>, revision: Text? = none }

fn copy_variants(
  caller: SignedIn<Text>,
  request: Request,
  game: Str,
  chapter: Str,
  line: Str,
  new: NewCopy,
) -> Response {
  database.write(request, caller, (state, tx) => {
    translator = access.viewer_for_change(state, tx, game, :translate)
    draft = copy_to(edit state, translator, chapter, line, new.original.value, new.revision)
    http.json_of(200, detail_of(draft, script_routes.cast_of(state, translator)))
  })
}

// Gives the line the original's variants, and returns it as it is then.
fn copy_to(
  edit state: State,
  translator: Viewer,
  chapter: Str,
  line: Str,
  original: Original,
  revision: Text?,
) -> DraftLine {
  spec key = (translator.game(), chapter, line)

  // No other line changes, and nothing else that's stored.
  claim identical(state, State { ..old state, translations: state.translations })
  claim every other: (Text, Text, Text) {
    other == key or identical(state.translations.row(other), (old state).translations.row(other))
  }

  // The line gets the variants that this game kept for the original, in their order.
  claim if succeeds {
    inside(state.translations.row(key)) is some(saved)
      and result.translation == saved
      and inside((old state).translations.row((key.0, original.chapter, original.line)))
        is some(kept)
      and saved.variants == kept.variants
      and saved.source == kept.source
  }

  // A copy names the revision that the line has in this same change, or else clears no flag.
  claim if succeeds {
    last line_of(chapter: chapter, line: line) returned found
      and result == DraftLine { ..found, translation: result.translation }
      and (revision == revision_of(found)
        or (revision is none and every each in found.flagged() { result.flagged().has(each) }))
  }

  // Its flags are those that `copy_of` has claims about.
  claim if succeeds {
    last line_of(chapter: chapter, line: line) returned found
      and inside((old state).translations.row((key.0, original.chapter, original.line)))
        is some(kept)
      and result.translation?.value == found.copy_of(kept.value)
  }

  claim if succeeds { integrity.translations_are_current(old state, state) }

  if original.chapter == chapter and original.line == line {
    fail error.with_field(error.bad_request("can't be the line that's copied to"), "line")
  }

  var draft = line_of(state, translator, chapter, line)
  refuse_other_revision(revision, draft)
  kept = variants_to_copy(state, translator, original)
  translation = Frozen.of(draft.copy_of(kept.value))
  prove is_stored_line(draft, state, key.0, chapter) and draft.id == line
  prove integrity.is_copy_for(translation.value, draft, state, key.0)
  flagged = draft.flagged()
  draft.translation = translation

  // A flag ends if the line is as in its last release again, whatever the copy records.
  if revision is none and not flagged.all(each => draft.flagged().has(each)) {
    fail error.conflict(
      "that would clear a flag, so send the line's revision",
      code: "revision_needed",
    )
  }

  game = translator.game()
  state.translations.put((game, chapter, line), Private(game, translation))
  draft
}

fn variants_to_copy(state: State, translator: Viewer, original: Original) -> Frozen<Translation> {
  claim if succeeds {
    result == inside(state.translations.row((translator.game(), original.chapter, original.line)))
      and not result.variants.is_empty()
      and every variant in result.variants { is_visible(variant.text) }
  }

  if translation_of(state, translator, original.chapter, original.line) is some(kept)
      and not kept.variants.is_empty() {
    refuse_invisible(kept.variants)
    return kept
  }

  fail error.conflict("no variants are kept for that line", code: "nothing_to_copy")
}
