// A plain model of the rules in README.md and NOTES.md on variants, flags, copies and releases. It
// calls none of the service's code. What can be heard comes from the model in model.tests.
import ./grammar { all_combinations, Audience, Combination, Gender }
import ./model { label }
import ./replies { Report }
import ./script { Cast, Chapter, Line }
import ./wording { Variant }

// What a translator last saved for a line, and what could reach the line then. For a copy, that's
// what both lines' translators had seen, and `first` is the save that it began as.
pub data Saved {
  source: Text,
  variants: List<Variant>,
  needed: List<Combination>,
  first: Frozen<Saved>? = none,
}

// All that a line's revision stands for.
pub data Shown { source: Text, needed: List<Combination>, variants: List<Variant> }

// A table has the text of each line and combination, under a key such as "one/a0: feminine to
// nobody".
pub type Table = Map<Text, Text>

// `released_sources` has the text that each line had when it was last released.
pub data Model {
  cast: Cast,
  chapters: Map<Text, Frozen<Chapter>> = Map(),
  heard: Set<Text> = Set(),
  saved: Map<(Text, Text), Saved> = Map(),
  releases: Map<Text, List<Table>> = Map(),
  released_sources: Map<(Text, Text), Text> = Map(),
}

pub fn Model.lines(self, chapter: Str) -> List<Line> {
  steps = @chapters[chapter].scenes.flat_map(scene => scene.steps)
  steps.filter_map(step => if step is :line(line) { line } else { none })
}

pub fn Model.needed(self, chapter: Str, line: Line) -> List<Combination> {
  all_combinations.filter(each => @heard.has(label(chapter, line.id, each)))
}

pub fn Model.shown(self, chapter: Str, line: Line) -> Shown {
  variants = @saved.get((chapter, line.id))?.variants else []
  Shown { source: line.text, needed: @needed(chapter, line), variants }
}

// Why a save of variants for this text is refused, if it is. `seen` is what its revision stood for.
pub fn Model.refusal(self, chapter: Str, line: Line, source: Str, seen: Shown?) -> Text? {
  if source != line.text { return "source_changed" }
  match seen {
    some(shown) if shown != @shown(chapter, line) => "line_changed"
    none if not @report(chapter, line).flagged.is_empty() => "revision_needed"
    else => none
  }
}

// Makes a copy, or returns why it's refused. `seen` is what its revision stood for.
pub fn Model.copy_line(
  edit self,
  chapter: Str,
  line: Line,
  from: (Text, Text),
  seen: Shown?,
) -> Text? {
  if from.0 == chapter and from.1 == line.id { return "bad_request" }
  if seen is some(shown) and shown != @shown(chapter, line) { return "line_changed" }
  kept = @saved.get(from) else return "nothing_to_copy"
  original = kept.first?.value else kept
  if original.variants.is_empty() { return "nothing_to_copy" }

  flagged = @report(chapter, line).flagged
  own = @saved.get((chapter, line.id))
  var needed = List<Combination>()
  for each in @needed(chapter, line) {
    if flagged.has(each) and own is some(earlier) and not earlier.needed.has(each) { continue }
    if original.needed.has(each) { needed.push(each) }
  }

  var after = copy self
  after.saved[(chapter, line.id)] = Saved { ..original, needed, first: Frozen.of(original) }
  if seen is none and flagged.any(each => not after.report(chapter, line).flagged.has(each)) {
    return "revision_needed"
  }

  @saved = after.saved
  none
}

// The texts that were saved for this line and combination.
fn Model.texts(self, chapter: Str, line: Line, combination: Combination) -> List<Text> {
  saved = @saved.get((chapter, line.id)) else return []
  var texts = List<Text>()
  for variant in saved.variants {
    for speaker in Gender.all.filter(each => each == (variant.speaker else each)) {
      for listeners in Audience.all.filter(each => variant.listeners?.has(each) != false) {
        if combination == Combination { speaker, listeners } { texts.push(variant.text) }
      }
    }
  }

  texts
}

// The text that this line and combination have in the chapter's last release.
pub fn Model.released(self, chapter: Str, line: Str, combination: Combination) -> Text? {
  tables = try @releases.get(chapter)
  tables[tables.size - 1].get(label(chapter, line, combination))
}

pub fn Model.report(self, chapter: Str, line: Line) -> Report {
  needed = @needed(chapter, line)
  saved = @saved.get((chapter, line.id))
  missing = needed.filter(each => @texts(chapter, line, each).is_empty())
  ambiguous = needed.filter(each => @texts(chapter, line, each).size > 1)
  unseen = needed.filter(each => saved is some(earlier) and not earlier.needed.has(each))
  var flagged = copy unseen
  if @releases.has(chapter) {
    is_reworded = all_combinations.any(each => {
      @released(chapter, line.id, each) is some(text) and @texts(chapter, line, each) != [text]
    })

    is_for_another_text = saved?.source != @released_sources.get((chapter, line.id))
    flagged = needed.filter(each => {
      @released(chapter, line.id, each) is none
        or ((is_reworded or is_for_another_text) and unseen.has(each))
    })
  }

  var status: Text = "ready"
  if not (missing + ambiguous).is_empty() { status = "incomplete" }
  if saved is some(earlier) and earlier.source != line.text { status = "stale" }
  if needed.is_empty() { status = "unreachable" }
  Report { id: line.id, source: line.text, status, missing, ambiguous, flagged }
}

pub fn Model.reports(self, chapter: Str) -> List<Report> {
  @lines(chapter).map(line => @report(chapter, line))
}

// The chapters that this one's branches name, and that the script lacks.
pub fn Model.unwritten(self, chapter: Str) -> List<Text> {
  var named = List<Text>()
  for scene in @chapters[chapter].scenes {
    for branch in scene.branches {
      if branch.to is :chapter(id) and not @chapters.has(id) { _ = named.push_unique(id) }
    }
  }

  named
}

// Returns none if the chapter can't be released.
pub fn Model.draft(self, chapter: Str) -> Table? {
  var table = Table()
  for line in @lines(chapter) {
    for each in @needed(chapter, line) {
      if @report(chapter, line).status != "ready" { return none }
      table[label(chapter, line.id, each)] = @texts(chapter, line, each)[0]
    }
  }

  if table.is_empty() { none } else { table }
}

// Words that a translator saved, or a reviewer released, for this text and combination.
pub data Checked { source: Text, combination: Combination, words: List<Text> }

pub fn Model.wordings(self, chapter: Str, line: Line) -> List<Checked> {
  @needed(chapter, line).map(combination => Checked {
    source: line.text,
    combination,
    words: @texts(chapter, line, combination),
  })
}
