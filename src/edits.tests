// Long series of edits to made-up games. After each edit, the server has to agree with the model in
// studio_model.tests.
import server/scenarios
import ./main { with_server }
import ./model
import ./series { new_series, Series }

with scenarios

type Action =
  | rewrite
  | rewrite_with_opening
  | delete
  | recast
  | reword
  | add_opening
  | translate_carelessly
  | translate_fully
  | copy_at_random
  | nothing

fn take_action(edit series: Series, action: Action, chapter: Str) {
  match action {
    :rewrite => series.rewrite(chapter)
    :rewrite_with_opening => {
      series.rewrite(chapter)
      series.add_opening(chapter)
    }
    :delete => series.delete(chapter)
    :recast => series.recast()
    :reword => series.reword(chapter)
    :add_opening => series.add_opening(chapter)
    :translate_carelessly => series.translate_carelessly(chapter)
    :translate_fully => series.translate_fully(chapter)
    :copy_at_random => series.copy_at_random(chapter)
    :nothing => {}
  }
}

// An action on one chapter, and what may follow it.
data Turn { action: Action, may_release: Bool = false, may_save_late: Bool = false }

// Takes `count` of the turns at random, so one that's listed twice is twice as likely. A chapter
// that isn't written gets the first. Nothing is released in the first third of the turns.
fn take_turns(edit series: Series, turns: [Turn], count: Size) {
  for taken in 0..count {
    chapter = model.chapter_ids[series.rng.below(model.chapter_ids.size)]
    turn = turns[if series.model.chapters.has(chapter) { series.rng.below(turns.size) } else { 0 }]
    take_action(edit series, turn.action, chapter)
    if turn.may_release and taken >= count / 3 { series.release(chapter) }
    series.compare()
    if turn.may_save_late and series.rng.below(2) == 0 {
      series.translate_late(chapter)
      series.compare()
    }
  }
}

const turns_with_late_saves: List<Turn> = [
  Turn { action: :rewrite },
  Turn { action: :delete },
  Turn { action: :recast, may_save_late: true },
  Turn { action: :reword, may_save_late: true },
  Turn { action: :add_opening, may_save_late: true },
  Turn { action: :add_opening, may_save_late: true },
  Turn { action: :translate_carelessly, may_save_late: true },
  Turn { action: :translate_carelessly },
  Turn { action: :translate_fully },
  Turn { action: :translate_fully, may_release: true },
  Turn { action: :translate_fully, may_release: true },
  Turn { action: :nothing, may_release: true },
]

// Chance alone seldom has a released combination go, and come back after a translation. It may not
// reword a translated line either. So this goes on until both have come up.
fn bring_back_released_wording(edit series: Series) {
  for round in 0..12 {
    if round >= 3 and series.met.has("a flag that has come back") and series.met.has("stale") {
      break
    }

    for chapter in model.chapter_ids {
      series.rewrite(chapter)
      series.translate_fully(chapter)
      series.release(chapter)
      series.translate_during_recast(chapter)
      series.compare()
      series.reword(chapter)
      series.compare()
    }
  }
}

test "reports and tables agree with the model through gaps, rewording, late saves and releases" {
  set_time_limit(120s)
  seed = each(0..6)
  with_server(() => {
    var series = new_series(u64(seed))
    take_turns(edit series, turns_with_late_saves, 120)
    bring_back_released_wording(edit series)

    // A series that stopped meeting one of these would pass without testing it.
    expect series.met.keys().sorted() == [
      "a draft that drops wording",
      "a draft with flags",
      "a flag after a release",
      "a flag before any release",
      "a flag that a general variant covers",
      "a flag that a save cleared",
      "a flag that has come back",
      "a refused release",
      "an approval of another draft",
      "an overlap",
      "an unwritten chapter",
      "incomplete",
      "line_changed",
      "ready",
      "revision_needed",
      "source_changed",
      "stale",
      "unreachable",
    ]
  })
}

test "released words that come back are flagged unless someone has checked them for their text" {
  set_time_limit(120s)
  seed = each(0..4)
  with_server(() => {
    var series = new_series(u64(seed))
    for round in 0..20 {
      chapter = model.chapter_ids[round % 3]
      series.release_anew(chapter)
      for _ in 0..2 {
        series.confirm_during_recast(chapter)
        series.compare()
      }
    }

    expect series.met.has("released words for another text")
  })
}

// Without one more opening, few of a new chapter's lines would be reachable.
const turns_with_copies: List<Turn> = [
  Turn { action: :rewrite_with_opening },
  Turn { action: :delete },
  Turn { action: :recast },
  Turn { action: :reword },
  Turn { action: :add_opening },
  Turn { action: :translate_carelessly },
  Turn { action: :translate_fully, may_release: true },
  Turn { action: :translate_fully, may_release: true },
  Turn { action: :copy_at_random },
  Turn { action: :copy_at_random },
  Turn { action: :copy_at_random },
  Turn { action: :copy_at_random },
]

test "every line's report agrees with the model through copies, edits and releases" {
  set_time_limit(120s)
  seed = each(0..4)
  with_server(() => {
    var series = new_series(u64(seed))
    take_turns(edit series, turns_with_copies, 300)

    // A series that stopped meeting one of these would pass without testing it.
    for situation in [
      "a copy from a deleted chapter",
      "a copy that's incomplete",
      "a copy that's ready",
      "a copy that's stale",
      "a copy that's unreachable",
      "a copy through a line with fewer listeners",
      "a flag that a copy brought",
      "a flag that a copy left",
      "nothing_to_copy",
    ] {
      expect series.met.has(situation)
    }
  })
}

test "a copy that names a revision works just if what its sender read is still there" {
  set_time_limit(120s)
  seed = each(0..4)
  with_server(() => {
    var series = new_series(u64(seed))
    for round in 0..12 {
      chapter = model.chapter_ids[round % 3]
      series.release_anew(chapter)
      series.copy_and_undo(chapter)
      series.compare()
      if round % 2 == 0 { series.reword(chapter) } else { series.recast() }
      series.copy_late(chapter)
      series.compare()
    }

    for situation in ["a flag that a copy ended", "line_changed", "revision_needed"] {
      expect series.met.has(situation)
    }
  })
}
