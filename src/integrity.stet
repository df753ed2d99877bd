// What has to be true of a game's stored rows, and of what's read from them. Nothing here runs.
//
// The terms that take a `before` and an `after` are rules on a change. `State.rules` has those
// proved of every change, so a route that forgets one can't be released. The others hold only where
// a rule or a function's claim uses them.
import server/private_rows { Private }
import ./chapter_survey { belongs_to, ChapterSurvey }
import ./dropped_wording
import ./finished_table { FinishedLine, Released }
import ./grammar { Combination }
import ./meaning { first_scene, is_story_of, lines_called }
import ./script { Cast, Chapter, Chapters, is_visible }
import ./state { State }
import ./story { Story }
import ./survey { is_needed, is_reachable }
import ./wording { DraftLine, LineCombinations, Translation }

// Any text that code can hold. A proof's own texts have no limit, and a table can't look those up.
type Key = Text where it.size <= Size.max_items()

// What's inside a row, if there is one.
pub spec fn inside<T: Copy>(row: Private<T>?) -> T? {
  stored = try row
  stored.read(private_rows.read_as(stored.owner))
}

pub spec fn stored_cast(state: State, game: Key) -> Cast {
  inside(state.casts.row(game)) else Cast {}
}

pub spec fn are_stored_chapters(chapters: Chapters, state: State, game: Key) -> Bool {
  every id: Text { chapters.get(id) == inside(state.chapters.row((game, id))) }
}

// Whether the game's stored surveys are those of the story that its stored script tells.
pub spec fn is_surveyed_as(state: State, game: Key, chapters: Chapters, story: Story) -> Bool {
  are_stored_chapters(chapters, state, game)
    and is_story_of(story, stored_cast(state, game), chapters)
    and every at, entry in chapters.entry_list() {
      inside(state.surveys.row((game, entry.key))) is some(found)
        and belongs_to(found, story, chapters, at)
    }
}

pub spec fn is_surveyed(state: State, game: Key) -> Bool {
  any chapters: Chapters {
    any story: Story { is_surveyed_as(state, game, chapters, story) }
  }
}

// A change that touches a game's cast, chapters or surveys leaves them in agreement.
pub spec fn surveys_follow_scripts(before: State, after: State) -> Bool {
  every game: Text {
    is_surveyed(after, game)
      or (after.casts.row(game) == before.casts.row(game) and every id: Text {
        after.chapters.row((game, id)) == before.chapters.row((game, id))
          and after.surveys.row((game, id)) == before.surveys.row((game, id))
      })
  }
}

// Whether `line` has the id, the text and the needs of this step of this scene.
pub spec fn is_line_at(
  line: DraftLine,
  written: Chapter,
  found: ChapterSurvey,
  scene: Int,
  step: Int,
) -> Bool {
  written.scenes.get(scene)?.steps.get(step) is some(:line(at))
    and line.id == at.id
    and line.source == at.text
    and found.value.get(scene)?.needs.get(step) == line.needs
}

// Whether `line` is one of the chapter's, with its own survey and its own variants.
pub spec fn is_stored_line(line: DraftLine, state: State, game: Key, chapter: Key) -> Bool {
  inside(state.chapters.row((game, chapter))) is some(written)
    and inside(state.surveys.row((game, chapter))) is some(found)
    and line.translation == inside(state.translations.row((game, chapter, line.id)))
    and any scene, each in written.scenes {
      any step in 0..each.steps.size { is_line_at(line, written.value, found, scene, step) }
    }
}

// Whether `lines` has each of the chapter's lines once, and no others.
pub spec fn are_stored_lines(lines: [DraftLine], state: State, game: Key, chapter: Key) -> Bool {
  inside(state.chapters.row((game, chapter))) is some(written)
    and inside(state.surveys.row((game, chapter))) is some(found)
    and (every line in lines { is_stored_line(line, state, game, chapter) })
    and (every scene in 0..written.scenes.size { has_scene(lines, written.value, found, scene) })
    and every id: Text {
      lines.count(line => line.id == id)
        == written.scenes.sum(scene => lines_called(id, scene.steps))
    }
}

pub spec fn has_scene(
  lines: [DraftLine],
  written: Chapter,
  found: ChapterSurvey,
  scene: Int,
) -> Bool {
  written.scenes.get(scene) is some(at) and every step, each in at.steps {
    if each is :line(_) {
      any line in lines { is_line_at(line, written, found, scene, step) }
    }
  }
}

pub spec fn is_finished(finished: [FinishedLine], state: State, game: Key, chapter: Key) -> Bool {
  any lines: List<DraftLine> {
    are_stored_lines(lines, state, game, chapter) and finished_table.is_wording_for(finished, lines)
  }
}

// A new release is the finished wording of its chapter, as the change found it.
pub spec fn releases_are_finished(before: State, after: State) -> Bool {
  every key: (Text, Text, Int) {
    after.releases.row(key) == before.releases.row(key)
      or (inside(after.releases.row(key)) is some(release)
        and is_finished(release.lines.value, before, key.0, key.1))
  }
}

// A new release comes after all of its chapter's others. Otherwise the client would go on fetching
// an older table.
pub spec fn releases_come_last(before: State, after: State) -> Bool {
  every key: (Text, Text, Int) {
    after.releases.row(key) == before.releases.row(key)
      or is_last_number(key.2, before, key.0, key.1)
  }
}

// Saved variants record the line's text and its reachable combinations as they are then. Otherwise
// a later change to either could go unflagged. Or they're a copy, as below. They're replaced, but
// never removed, and each new one shows something.
pub spec fn translations_are_current(before: State, after: State) -> Bool {
  every key: (Text, Text, Text) {
    after.translations.row(key) == before.translations.row(key)
      or (inside(after.translations.row(key)) is some(saved) and any line: DraftLine {
        line.id == key.2
          and is_stored_line(line, before, key.0, key.1)
          and (translates(saved.value, line) or is_copy_for(saved.value, line, before, key.0))
          and every variant in saved.variants { is_visible(variant.text) }
      })
  }
}

spec fn translates(saved: Translation, line: DraftLine) -> Bool {
  saved.source == line.source
    and saved.checked_here == line.needs.map(need => need.combination)
    and saved.saved_for() == saved.checked_here
}

// A copy is of variants that are kept in the same game, and keeps the text that they translate and
// the combinations that they were saved for. Of those, it counts as checked only for ones that can
// reach its line.
pub spec fn is_copy_for(saved: Translation, line: DraftLine, state: State, game: Key) -> Bool {
  any from: (Text, Text, Text) {
    from.0 == game
      and inside(state.translations.row(from)) is some(original)
      and saved.variants == original.variants
      and saved.source == original.source
      and saved.saved_for() == original.saved_for()
      and every each in saved.checked_here {
        original.saved_for().has(each) and is_needed(line.needs, each)
      }
  }
}

// Whether the chapter has no release, if `number` is none, or else none that's later than that one.
pub spec fn is_last_number(number: Int?, state: State, game: Key, chapter: Key) -> Bool {
  every other: Int {
    if state.releases.row((game, chapter, other)) is not none {
      number is some(last) and other <= last
    }
  }
}

// The next three are about reads, and are no part of any rule on a change. They're proved only of
// the functions that claim them, which gather a chapter's lines and make its draft.

// Whether `released` is what this table has for the line.
pub spec fn is_released_as(released: Released, id: Str, table: [FinishedLine]) -> Bool {
  match released {
    :no_release => false
    :left_out => every line in table { line.id != id }
    :included(found) => any line in table { line.id == id and found == line }
  }
}

// Whether the line's flags are judged by its chapter's last release, if there is one.
pub spec fn knows_last_release(line: DraftLine, state: State, game: Key, chapter: Key) -> Bool {
  if line.released is :no_release { return is_last_number(none, state, game, chapter) }
  any number: Int {
    is_last_number(number, state, game, chapter)
      and inside(state.releases.row((game, chapter, number))) is some(release)
      and is_released_as(line.released, line.id, release.lines.value)
  }
}

// Whether `dropped` is just what the draft would take out of the table that the client has now.
pub spec fn shows_loss(
  dropped: [LineCombinations],
  draft: [FinishedLine],
  state: State,
  game: Key,
  chapter: Key,
) -> Bool {
  (is_last_number(none, state, game, chapter) and dropped.is_empty()) or any number: Int {
    is_last_number(number, state, game, chapter)
      and inside(state.releases.row((game, chapter, number))) is some(release)
      and dropped_wording.is_loss(dropped, release.lines.value, draft)
  }
}

// The lemmas below put the rules together.

spec fn are_all_surveyed(state: State) -> Bool {
  every key: (Text, Text) {
    if state.chapters.row(key) is not none { is_surveyed(state, key.0) }
  }
}

// With the next lemma, this shows that every saved state has surveys that belong to its scripts.
pub proof fn starts_surveyed() { claim are_all_surveyed(State {}) }

pub proof fn stays_surveyed(before: State, after: State) {
  require are_all_surveyed(before), surveys_follow_scripts(before, after)
  claim are_all_surveyed(after)

  // A game that the change didn't touch still tells the same story.
  prove every game: Text {
    every chapters: Chapters {
      every story: Story {
        if is_surveyed_as(before, game, chapters, story) { is_surveyed(after, game) }
      }
    }
  }
}

// A player never meets a line with no wording, or with two. If some play of the stored script has a
// line said in some combination, then the chapter's finished wording has that line once, and the
// combination selects one of its variants.
pub proof fn every_player_has_wording(
  state: State,
  game: Text,
  chapters: Chapters,
  story: Story,
  at: Size,
  scene: Size,
  step: Size,
  heard: Combination,
  table: List<FinishedLine>,
) {
  require is_surveyed_as(state, game, chapters, story), at < chapters.size

  spec entry = chapters.entry_list()[at]

  require is_finished(table, state, game, entry.key)
  require scene < entry.value.scenes.size, step < entry.value.scenes[scene].steps.size

  claim if is_reachable(story, first_scene(chapters, at) + scene, step, heard) {
    entry.value.scenes[scene].steps[step] is :line(line)
      and finished_table.has_one_wording(table, line.id, heard)
  }

  if entry.value.scenes[scene].steps[step] is :line(line)
      and is_reachable(story, first_scene(chapters, at) + scene, step, heard)
      and inside(state.surveys.row((game, entry.key))) is some(found) {
    prove every lines: List<DraftLine> {
      if are_stored_lines(lines, state, game, entry.key)
          and finished_table.is_wording_for(table, lines) {
        finished_table.has_one_wording(table, line.id, heard)
      }
    } by {
      prove any each in lines { is_line_at(each, entry.value.value, found, scene, step) }
      finished_table.words_each_need(table, lines, line.id, heard)
    }
  }
}
