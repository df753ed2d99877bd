// The routes by which translators save a line's variants, or copy another's.
import error
import format
import json { Json }
import server/http { Request, Response, SignedIn }
import server/private_rows { Private }
import server/verbs { Verbs }
import ./access { Viewer }
import ./copy_rule { copy_of }
import ./flags
import ./integrity { inside, is_stored_line }
import ./line_reports { detail_of, revision_of }
import ./script { is_visible, Source }
import ./script_routes
import ./state { database, State }
import ./stored_lines { line_of, translation_of }
import ./wording { DraftLine, Translation, Variant, Variants }

pub fn add_writes(edit router: http.Router<Text>) {
  // This allows for the longest variants, with every letter escaped.
  router.with(http.Options { max_body: 512 << 10 }, group => {
    group.write("PUT /games/:game/chapters/:chapter/lines/:line/variants", put_variants)
  })

  router.write("POST /games/:game/chapters/:chapter/lines/:line/copy", copy_variants)
}

// The translator says which text they translated, and which revision of the line they read, since
// a writer or another translator may have changed it meanwhile.
data NewVariants is Json { source: Source, revision: Text? = none, variants: Variants }

// This isn't in a variant's type, since those that are already stored needn't meet it.
fn refuse_invisible(variants: [Variant]) {
  at = variants.find_where(variant => not is_visible(variant.text)) else return
  refused = error.bad_request("needs a letter, a number, a punctuation mark or a symbol")
  fail error.with_field(refused, "variants[{at}].text")
}

fn refuse_other_revision(named: Text?, line: DraftLine) {
  if named is some(revision) and revision != revision_of(line) {
    fail error.conflict("the line has changed since it was read", code: "line_changed")
  }
}

fn refuse_late_save(new: NewVariants, line: DraftLine) {
  if new.source != line.source {
    fail error.conflict("that isn't the line's text now", code: "source_changed")
  }

  refuse_other_revision(new.revision, line)
  if new.revision is none and not flags.flagged(line).is_empty() {
    fail error.conflict("the line has a flag, so send its revision", code: "revision_needed")
  }
}

fn put_variants(
  caller: SignedIn<Text>,
  request: Request,
  game: Str,
  chapter: Str,
  line: Str,
  new: NewVariants,
) -> Response {
  database.write(request, caller, (state, tx) => {
    // A save names the revision that the line has in this same change, or else has no flag to
    // clear.
    claim before Private<Frozen<Translation>>.new(_, _) {
      last line_of(chapter: chapter, line: line) returned found
        and (new.revision == revision_of(found)
          or (new.revision is none and flags.flagged(found).is_empty()))
    }

    // Unlike a copy, it records the line's own text, and all that can reach it.
    claim before Private<Frozen<Translation>>.new(_, saved) {
      last line_of(chapter: chapter, line: line) returned found
        and saved.source == found.source
        and saved.checked_here == found.combinations()
        and saved.saved_for() == found.combinations()
    }

    refuse_invisible(new.variants)
    translator = access.viewer_for_change(state, tx, game, :translate)
    updated = save_to(edit state, translator, chapter, line, new)
    reply_with(updated, state, translator)
  })
}

// Gives the line the new variants, and returns it as it is then. Its claims are in `put_variants`,
// where they're about the line that the request names.
fn save_to(
  edit state: State,
  translator: Viewer,
  chapter: Str,
  line: Str,
  new: NewVariants,
) -> DraftLine {
  var current = line_of(state, translator, chapter, line)
  refuse_late_save(new, current)
  translation = Frozen.of(Translation {
    source: new.source,
    checked_here: current.combinations(),
    variants: new.variants,
  })

  game = translator.game()
  state.translations.put((game, chapter, line), Private(game, translation))
  current.translation = translation
  current
}

fn reply_with(line: DraftLine, state: State, translator: Viewer) -> Response {
  http.json_of(200, detail_of(line, script_routes.cast_of(state, translator)))
}

// The line to copy from, which needn't be in the script any more.
data Original { chapter: Text, line: Text }

// `revision` is that of the line that's copied to, as the translator read it.
data NewCopy is Json { original: format.Flat<Original>, revision: Text? = none }

fn copy_variants(
  caller: SignedIn<Text>,
  request: Request,
  game: Str,
  chapter: Str,
  line: Str,
  new: NewCopy,
) -> Response {
  database.write(request, caller, (state, tx) => {
    translator = access.viewer_for_change(state, tx, game, :translate)
    updated = copy_to(edit state, translator, chapter, line, new.original.value, new.revision)
    reply_with(updated, state, translator)
  })
}

// Gives the line the original's variants, and returns it as it is then.
fn copy_to(
  edit state: State,
  translator: Viewer,
  chapter: Str,
  line: Str,
  original: Original,
  revision: Text?,
) -> DraftLine {
  spec key = (translator.game(), chapter, line)

  // No other line changes, and nothing else that's stored.
  claim identical(state, State { ..old state, translations: state.translations })
  claim every other: (Text, Text, Text) {
    other == key or identical(state.translations.row(other), (old state).translations.row(other))
  }

  // The line gets the variants that this game kept for the original, in their order.
  claim if succeeds {
    inside(state.translations.row(key)) is some(saved)
      and result.translation == saved
      and inside((old state).translations.row((key.0, original.chapter, original.line)))
        is some(kept)
      and saved.variants == kept.variants
      and saved.source == kept.source
  }

  // A copy names the revision that the line has in this same change, or else clears no flag.
  claim if succeeds {
    last line_of(chapter: chapter, line: line) returned found
      and result == DraftLine { ..found, translation: result.translation }
      and (revision == revision_of(found)
        or (revision is none
          and every each in flags.flagged(found) { flags.flagged(result).has(each) }))
  }

  // Its flags are those that `copy_of` has claims about.
  claim if succeeds {
    last line_of(chapter: chapter, line: line) returned found
      and inside((old state).translations.row((key.0, original.chapter, original.line)))
        is some(kept)
      and result.translation?.value == copy_of(found, kept.value)
  }

  claim if succeeds { integrity.translations_are_current(old state, state) }

  if original.chapter == chapter and original.line == line {
    fail error.with_field(error.bad_request("can't be the line that's copied to"), "line")
  }

  var current = line_of(state, translator, chapter, line)
  refuse_other_revision(revision, current)
  kept = variants_to_copy(state, translator, original)
  translation = Frozen.of(copy_of(current, kept.value))
  prove is_stored_line(current, state, key.0, chapter) and current.id == line
  prove integrity.is_copy_for(translation.value, current, state, key.0)
  flagged = flags.flagged(current)
  current.translation = translation

  // A flag ends if the line is as in its last release again, whatever the copy records.
  if revision is none and not flagged.all(each => flags.flagged(current).has(each)) {
    fail error.conflict(
      "that would clear a flag, so send the line's revision",
      code: "revision_needed",
    )
  }

  game = translator.game()
  state.translations.put((game, chapter, line), Private(game, translation))
  current
}

fn variants_to_copy(state: State, translator: Viewer, original: Original) -> Frozen<Translation> {
  claim if succeeds {
    result == inside(state.translations.row((translator.game(), original.chapter, original.line)))
      and not result.variants.is_empty()
      and every variant in result.variants { is_visible(variant.text) }
  }

  if translation_of(state, translator, original.chapter, original.line) is some(kept)
      and not kept.variants.is_empty() {
    refuse_invisible(kept.variants)
    return kept
  }

  fail error.conflict("no variants are kept for that line", code: "nothing_to_copy")
}
