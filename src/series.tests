// Makes each edit both on the server and in the model of studio_model.tests, and compares the two.
// The series themselves are in edits.tests.
import json { Json }
import random
import server/scenarios { Reply }
import ./grammar { Audience, Gender }
import ./model { label }
import ./replies { lines_in, Report, reports_in }
import ./script { Cast, Chapter, Line }
import ./studio { open_studio, Studio }
import ./studio_model { Checked, Model, Saved, Shown, Table }
import ./wording { LineCombinations, Variant }

// A line as a translator once read it.
pub data Reading { revision: Text, shown: Shown }

// The server beside its model. `seen` has each draft that the reviewer has read, by its digest, and
// `readings` each state in which a line has been read. `met` names the situations that have come
// up.
pub data Series {
  studio: Studio,
  rng: random.Rng,
  model: Model,
  seen: Map<Text, Table> = Map(),
  readings: Map<(Text, Text), List<Reading>> = Map(),
  checked: Set<Checked> = Set(),
  met: Set<Text> = Set(),
}

fn Series.replay(edit self) {
  @model.heard = Set.of(model.play_every_way(@model.cast, @model.chapters))
}

pub fn Series.recast(edit self) {
  cast = model.any_cast(edit @rng)
  @set_cast(cast)
}

fn Series.set_cast(edit self, take cast: Cast) {
  @model.cast = cast
  @studio.set_cast(json.encode(@model.cast))
  @replay()
}

fn Series.write(edit self, chapter: Str, take script: Chapter) {
  @studio.write(chapter, json.encode(script))
  @model.chapters[chapter] = Frozen.of(script)
  @replay()
}

pub fn Series.rewrite(edit self, chapter: Str) {
  script = model.any_chapter(edit @rng)
  @write(chapter, script)
}

pub fn Series.delete(edit self, chapter: Str) {
  @studio.delete(chapter)
  _ = @model.chapters.swap_remove(chapter)
  @replay()
}

// With only two texts, a line often goes back to the one that was translated.
pub fn Series.reword(edit self, chapter: Str) {
  var script = copy @model.chapters[chapter].value
  for edit scene in script.scenes {
    for edit step in scene.steps {
      if edit step is :line(line) and @rng.below(3) == 0 {
        line.text = if line.text == "Hello" { "Halt" } else { "Hello" }
      }
    }
  }

  @write(chapter, script)
}

pub fn Series.add_opening(edit self, chapter: Str) {
  var script = copy @model.chapters[chapter].value
  script.openings.push(model.any_party(edit @rng))
  @write(chapter, script)
}

// Each has a text of its own, and may leave out its speaker, its listeners or both.
fn Series.any_variant(edit self) -> Variant {
  listeners = List.filled_by(@rng.below(5), _ => Audience.all[@rng.below(7)])
  Variant {
    speaker: if @rng.below(2) == 0 { Gender.all[@rng.below(2)] } else { none },
    listeners: if @rng.below(3) == 0 { none } else { listeners },
    text: "wording {@rng.below(1_000_000)}",
  }
}

// Two readings of a line have the same revision just when they showed the same.
fn Series.note_reading(edit self, chapter: Str, line: Line, revision: Str) {
  reading = Reading { revision, shown: @model.shown(chapter, line) }
  edit earlier = @readings.get_or_insert((chapter, line.id), [])
  expect earlier.all(each => (each.revision == revision) == (each.shown == reading.shown))
  earlier.push_unique(reading)
}

fn Series.open(edit self, chapter: Str, line: Line) -> Reading {
  revision = @studio.revision("{chapter}/{line.id}")
  reading = Reading { revision, shown: @model.shown(chapter, line) }
  @note_reading(chapter, line, revision)
  reading
}

// Saves as a translator who has just read the line.
fn Series.save(edit self, chapter: Str, line: Line, variants: [Variant]) {
  reading = @open(chapter, line)
  @send(chapter, line, variants, reading)
}

fn Series.send(edit self, chapter: Str, line: Line, variants: [Variant], reading: Reading?) {
  source = reading?.shown.source else line.text
  reply = @studio.try_save("{chapter}/{line.id}", source, json.encode(variants), reading?.revision)
  if @model.refusal(chapter, line, source, reading?.shown) is some(code) {
    expect reply.status() == 409 and reply.text_at("error") == code
    @met.add(code)
    return
  }

  flagged = @model.report(chapter, line).flagged
  needed = @model.needed(chapter, line)
  @model.saved[(chapter, line.id)] = Saved { source: line.text, variants, needed }
  @checked.extend(@model.wordings(chapter, line))
  report = json.decode<Report>(reply.body)
  expect report == @model.report(chapter, line)
  @note_reading(chapter, line, reply.text_at("revision"))

  // Whatever the rule on revisions is, no flag goes from a combination that wasn't shown.
  for cleared in flagged.filter(each => not report.flagged.has(each)) {
    expect reading?.shown.needed.has(cleared) == true
    @met.add("a flag that a save cleared")
  }
}

// Saves each line as a translator who read it at some earlier time, or who names no revision.
pub fn Series.translate_late(edit self, chapter: Str) {
  for line in copy @model.lines(chapter) {
    earlier = copy @readings[(chapter, line.id)]
    reading = if @rng.below(2) == 0 { @rng.choice(earlier) } else { none }
    variants = List.filled_by(@rng.below(3), _ => @any_variant())
    @send(chapter, line, variants, reading)
  }
}

// Leaves gaps and overlaps in about half of the lines.
pub fn Series.translate_carelessly(edit self, chapter: Str) {
  for line in copy @model.lines(chapter) {
    if @rng.below(2) == 0 {
      variants = List.filled_by(@rng.below(4), _ => @any_variant())
      @save(chapter, line, variants)
    }
  }
}

// Gives each line that isn't ready one variant at random, and then just what that one leaves out.
pub fn Series.translate_fully(edit self, chapter: Str) {
  for line in copy @model.lines(chapter) {
    if @model.report(chapter, line).status is "ready" | "unreachable" { continue }
    var variants: List<Variant> = [@any_variant()]
    @save(chapter, line, variants)
    for gap in @model.report(chapter, line).missing {
      variants.push(Variant { ..@any_variant(), speaker: gap.speaker, listeners: [gap.listeners] })
    }

    // If the first suits nobody, the line may need the room for 14 others.
    if variants.size > 14 { _ = variants.remove(0) }
    @save(chapter, line, variants)
    expect @model.report(chapter, line).status == "ready"
  }
}

// Has the chapter translated for another cast, and then brings this one back.
pub fn Series.translate_during_recast(edit self, chapter: Str) {
  original = copy @model.cast
  @recast()
  @translate_carelessly(chapter)
  @set_cast(original)
}

// Has some lines reworded while there's another cast, and their variants saved again as they are.
// Then it brings this cast back.
pub fn Series.confirm_during_recast(edit self, chapter: Str) {
  original = copy @model.cast
  @recast()
  @reword(chapter)
  for line in copy @model.lines(chapter) {
    variants = @model.shown(chapter, line).variants
    @save(chapter, line, variants)
  }

  @set_cast(original)
}

// Copies to about half of the lines, each from some line that has ever been saved.
pub fn Series.copy_at_random(edit self, chapter: Str) {
  for line in copy @model.lines(chapter) {
    saved = @model.saved.keys()
    from = @rng.choice(saved) else return
    if @rng.below(2) == 1 { @copy_to(chapter, line, from, none) }
  }
}

// Copies to each line as a translator who read it at some earlier time.
pub fn Series.copy_late(edit self, chapter: Str) {
  for line in copy @model.lines(chapter) {
    (saved, earlier) = (@model.saved.keys(), copy @readings[(chapter, line.id)])
    from = @rng.choice(saved) else return
    reading = @rng.choice(earlier)
    @copy_to(chapter, line, from, reading)
  }
}

// Keeps each line's variants in another line, copies over them, and copies them back.
pub fn Series.copy_and_undo(edit self, chapter: Str) {
  lines = @model.lines(chapter)
  for line in lines {
    saved = @model.saved.keys()
    wrong = @rng.choice(saved) else return
    spare = lines[@rng.below(lines.size)]
    copies: List<(Line, (Text, Text))> = [
      (spare, (chapter, line.id)),
      (line, wrong),
      (line, (chapter, spare.id)),
    ]
    for (to, from) in copies {
      reading: Reading? = if @rng.below(3) == 0 { none } else { @open(chapter, to) }
      @copy_to(chapter, to, from, reading)
    }
  }
}

fn Series.copy_to(edit self, chapter: Str, line: Line, from: (Text, Text), reading: Reading?) {
  (shown, flagged) = (@model.shown(chapter, line), @model.report(chapter, line).flagged)
  reply = @studio.try_copy("{chapter}/{line.id}", "{from.0}/{from.1}", reading?.revision)
  if @model.copy_line(chapter, line, from, reading?.shown) is some(code) {
    expect reply.text_at("error") == code
    @met.add(code)
    return
  }

  report = json.decode<Report>(reply.body)
  expect report == @model.report(chapter, line)
  expect reply.json_at("variants") == json.encode(@model.saved[from].variants)
  @met.add("a copy that's {report.status}")

  // Whatever the rule on revisions is, a copy that names one replaces only what its sender saw, and
  // one that doesn't clears no flag.
  is_cleared = flagged.any(each => not report.flagged.has(each))
  expect if reading is some(read) { read.shown == shown } else { not is_cleared }
  if is_cleared { @met.add("a flag that a copy ended") }
  if flagged.any(each => report.flagged.has(each)) { @met.add("a flag that a copy left") }
  if report.flagged.any(each => not flagged.has(each)) { @met.add("a flag that a copy brought") }
  if @model.saved[from].first is some(first) and first.needed != @model.saved[from].needed {
    @met.add("a copy through a line with fewer listeners")
  }

  if not @model.chapters.has(from.0) { @met.add("a copy from a deleted chapter") }
}

pub fn Series.release(edit self, chapter: Str) {
  wording = @model.draft(chapter)
  for digest, table in @seen {
    if wording != table {
      expect @studio.try_release(chapter, digest).status() == 409
      if wording is not none { @met.add("an approval of another draft") }
    }
  }

  draft = @studio.draft(chapter)
  digest = if draft.status() == 200 { draft.text_at("digest") } else { "" }
  reply = @studio.try_release(chapter, digest)
  table = wording else {
    expect draft.status() == 409 and reply.status() == 409
    @met.add("a refused release")
    return
  }

  expect table_in(chapter, draft) == table
  flags = @model.reports(chapter).filter(report => not report.flagged.is_empty())
  Warnings { flagged, dropped } = json.decode<Warnings>(draft.body)
  expect flagged
    == flags.map(report => LineCombinations { id: report.id, combinations: report.flagged })
  if not flags.is_empty() { @met.add("a draft with flags") }
  @seen[digest] = table
  edit tables = @model.releases.get_or_insert(chapter, [])

  // The draft showed all that the client's table loses, in that table's order, and nothing else.
  lost = (tables.last()?.keys() else []).filter(key => not table.has(key))
  expect dropped.flat_map(line => line.combinations.map(each => label(chapter, line.id, each)))
    == lost
  expect dropped.size == Set.of(lost.map(key => "{key.cut(':').0}")).size
  if not lost.is_empty() { @met.add("a draft that drops wording") }

  if reply.status() == 200 {
    expect tables.last() == table
  } else {
    expect reply.status() == 201
    tables.push(table)
    for line in copy @model.lines(chapter) {
      @model.released_sources[(chapter, line.id)] = line.text
      @checked.extend(@model.wordings(chapter, line))
    }
  }

  expect reply.int_at("number") == @model.releases[chapter].size
}

// Writes another chapter under this id, and releases it if any of its lines can be heard.
pub fn Series.release_anew(edit self, chapter: Str) {
  @rewrite(chapter)
  @add_opening(chapter)
  @translate_fully(chapter)
  @release(chapter)
}

data Warnings is Json { flagged: List<LineCombinations>, dropped: List<LineCombinations> }

fn table_in(chapter: Str, reply: Reply) -> Table {
  var table = Table()
  for line in lines_in(reply) {
    for variant in line.variants {
      for each in variant.combinations {
        expect table.put(label(chapter, line.id, each), variant.text) is none
      }
    }
  }

  table
}

data Outline is Json { id: Text, unwritten: List<Text> }
data Outlines is Json { chapters: List<Outline> }

pub fn Series.compare(edit self) {
  outlines = json.decode<Outlines>(@studio.writer.get("{@studio.game}/chapters").body).chapters
  expect outlines
    == @model.chapters.keys().sorted().map(id => Outline { id, unwritten: @model.unwritten(id) })
  if outlines.any(each => not each.unwritten.is_empty()) { @met.add("an unwritten chapter") }

  for chapter in @model.chapters.keys() {
    listed = @studio.list_lines(chapter)
    reports = reports_in(listed)
    for at, line in copy @model.lines(chapter) {
      @note_reading(chapter, line, listed.text_at("lines.{at}.revision"))

      // Whatever the rule on flags is, a ready line has one wherever nobody has checked its words.
      for each in @model.wordings(chapter, line) {
        if reports[at].status == "ready" and not @checked.has(each) {
          expect reports[at].flagged.has(each.combination)
          if @model.released(chapter, line.id, each.combination) == each.words[0] {
            @met.add("released words for another text")
          }
        }
      }
    }

    expect reports == @model.reports(chapter)
    @note_situations(chapter)
  }

  for chapter, tables in @model.releases {
    last = @studio.fetch(chapter)
    expect table_in(chapter, last) == tables.last()
    at = @rng.below(tables.size)
    earlier = @studio.client.get("{@studio.chapter_path(chapter)}/releases/{at + 1}")
    expect table_in(chapter, earlier) == tables[at]
  }
}

fn Series.note_situations(edit self, chapter: Str) {
  for report in @model.reports(chapter) {
    @met.add(report.status)
    if not report.ambiguous.is_empty() { @met.add("an overlap") }
    if report.flagged.is_empty() { continue }
    if report.status == "ready" { @met.add("a flag that a general variant covers") }
    if report.flagged.any(each => @model.released(chapter, report.id, each) is not none) {
      @met.add("a flag that has come back")
    }

    is_released = @model.releases.has(chapter)
    @met.add(if is_released { "a flag after a release" } else { "a flag before any release" })
  }
}

pub fn new_series(seed: u64) -> Series {
  var series = Series {
    studio: open_studio("petra"),
    rng: random.new(seed),
    model: Model { cast: Cast {} },
  }

  series.recast()
  series
}
