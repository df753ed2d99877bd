// Long series of edits to made-up games. After each edit, the server has to agree with the model in
// studio_model.tests.
import server/scenarios
import ./main { with_server }
import ./model
import ./series { new_series }

with scenarios

// Nothing is released in the first third of the steps.
fn run_series(seed: u64, steps: Size) -> List<Text> {
  var series = new_series(seed)
  for step in 0..steps {
    chapter = model.chapter_ids[series.rng.below(3)]
    action = if series.model.chapters.has(chapter) { series.rng.below(12) } else { 0 }
    match action {
      0 => {
        script = model.any_chapter(edit series.rng)
        series.write(chapter, script)
      }
      1 => series.delete(chapter)
      2 => series.recast()
      3 => series.reword(chapter)
      4 | 5 => series.add_opening(chapter)
      6 | 7 => series.translate_carelessly(chapter)
      8..=10 => series.translate_fully(chapter)
      else => {}
    }

    if action >= 9 and step >= steps / 3 { series.release(chapter) }
    series.compare()
    if 2 <= action <= 6 and series.rng.below(2) == 0 {
      series.translate_late(chapter)
      series.compare()
    }
  }

  // Chance alone seldom has a released combination go, and come back after a translation. It may
  // not reword a translated line either. So this goes on until both have come up.
  for round in 0..12 {
    if round >= 3 and series.met.has("a flag that has come back") and series.met.has("stale") {
      break
    }

    for chapter in model.chapter_ids {
      script = model.any_chapter(edit series.rng)
      series.write(chapter, script)
      series.translate_fully(chapter)
      series.release(chapter)
      series.translate_during_recast(chapter)
      series.compare()
      series.reword(chapter)
      series.compare()
    }
  }

  series.met.keys().sorted()
}

test "reports and tables agree with the model through gaps, rewording, late saves and releases" {
  set_time_limit(120s)
  seed = each(0..6)
  with_server(() => {
    // A series that stopped meeting one of these would pass without testing it.
    expect run_series(u64(seed), 120) == [
      "a draft that drops wording",
      "a draft with flags",
      "a flag after a release",
      "a flag before any release",
      "a flag that a general variant covers",
      "a flag that a save cleared",
      "a flag that has come back",
      "a refused release",
      "an approval of another draft",
      "an overlap",
      "an unwritten chapter",
      "incomplete",
      "line_changed",
      "ready",
      "revision_needed",
      "source_changed",
      "stale",
      "unreachable",
    ]
  })
}

test "released words that come back are flagged unless someone has checked them for their text" {
  set_time_limit(120s)
  seed = each(0..4)
  with_server(() => {
    var series = new_series(u64(seed))
    for round in 0..20 {
      chapter = model.chapter_ids[round % 3]
      series.release_anew(chapter)
      for _ in 0..2 {
        series.confirm_during_recast(chapter)
        series.compare()
      }
    }

    expect series.met.has("released words for another text")
  })
}

// Nothing is released in the first third of the steps.
fn run_copies(seed: u64, steps: Size) -> Set<Text> {
  var series = new_series(seed)
  for step in 0..steps {
    chapter = model.chapter_ids[series.rng.below(3)]
    match if series.model.chapters.has(chapter) { series.rng.below(12) } else { 0 } {
      0 => {
        script = model.any_chapter(edit series.rng)
        series.write(chapter, script)
        series.add_opening(chapter)  // or few of its lines would be reachable
      }
      1 => series.delete(chapter)
      2 => series.recast()
      3 => series.reword(chapter)
      4 => series.add_opening(chapter)
      5 => series.translate_carelessly(chapter)
      6 | 7 => {
        series.translate_fully(chapter)
        if step >= steps / 3 { series.release(chapter) }
      }
      else => series.copy_at_random(chapter)
    }

    series.compare()
  }

  series.met
}

test "every line's report agrees with the model through copies, edits and releases" {
  set_time_limit(120s)
  seed = each(0..4)
  with_server(() => {
    met = run_copies(u64(seed), 300)

    // A series that stopped meeting one of these would pass without testing it.
    for situation in [
      "a copy from a deleted chapter",
      "a copy that's incomplete",
      "a copy that's ready",
      "a copy that's stale",
      "a copy that's unreachable",
      "a copy through a line with fewer listeners",
      "a flag that a copy brought",
      "a flag that a copy left",
      "nothing_to_copy",
    ] {
      expect met.has(situation)
    }
  })
}

test "a copy that names a revision works just if what its sender read is still there" {
  set_time_limit(120s)
  seed = each(0..4)
  with_server(() => {
    var series = new_series(u64(seed))
    for round in 0..12 {
      chapter = model.chapter_ids[round % 3]
      series.release_anew(chapter)
      series.copy_and_undo(chapter)
      series.compare()
      if round % 2 == 0 { series.reword(chapter) } else { series.recast() }
      series.copy_late(chapter)
      series.compare()
    }

    for situation in ["a flag that a copy ended", "line_changed", "revision_needed"] {
      expect series.met.has(situation)
    }
  })
}
