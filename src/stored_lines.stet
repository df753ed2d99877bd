// Gathers what the store has for each of a chapter's lines: its place in the script, its survey,
// its variants and its last release.
import error
import ./access { Viewer }
import ./finished_table { FinishedLine, Released }
import ./integrity {
  has_scene, inside, is_last_number, is_line_at, is_released_as, is_stored_line, knows_last_release,
}
import ./meaning { lines_called }
import ./script_routes
import ./state { State }
import ./wording { DraftLine, Translation }

// Returns the chapter's lines in order, or with `only`, any that has that id.
pub fn lines_of(state: State, viewer: Viewer, chapter: Str, only: Str? = none) -> List<DraftLine> {
  claim if succeeds {
    every line in result { is_stored_line(line, state, viewer.game(), chapter) }
  }

  claim if succeeds {
    every line in result { knows_last_release(line, state, viewer.game(), chapter) }
  }

  claim if succeeds {
    match only {
      some(id) => every line in result { line.id == id }
      none => integrity.are_stored_lines(result, state, viewer.game(), chapter)
    }
  }

  written = script_routes.chapter_of(state, viewer, chapter)
  survey = script_routes.survey_of(state, viewer, chapter)
  released = released_lines(state, viewer, chapter, only)
  var lines = List<DraftLine>()
  for scene_at, scene in written.scenes {
    invariant every line in lines { knows_last_release(line, state, viewer.game(), chapter) }
    invariant every line in lines {
      is_stored_line(line, state, viewer.game(), chapter) and (only is none or only == line.id)
    }

    invariant if only is none {
      every done in 0..scene_at { has_scene(lines, written.value, survey, done) }
    }

    invariant if only is none {
      every id: Text {
        lines.count(line => line.id == id)
          == written.scenes[..scene_at].sum(each => lines_called(id, each.steps))
      }
    }

    spec earlier = lines
    for step_at, step in scene.steps {
      invariant earlier.is_prefix_of(lines)
      invariant every line in lines {
        is_stored_line(line, state, viewer.game(), chapter) and (only is none or only == line.id)
      }

      invariant if only is none {
        every done in 0..step_at {
          if scene.steps[done] is :line(_) {
            any line in lines { is_line_at(line, written.value, survey, scene_at, done) }
          }
        }
      }

      invariant if only is none {
        every id: Text {
          lines.count(line => line.id == id)
            == earlier.count(line => line.id == id) + lines_called(id, scene.steps[..step_at])
        }
      }

      :line(line) = step else continue
      if only is some(id) and id != line.id { continue }
      lines.push(DraftLine {
        id: line.id,
        scene: scene.id,
        source: line.text,
        needs: survey.value[scene_at].needs[step_at],
        translation: translation_of(state, viewer, chapter, line.id),
        released: if released is some(by_line) {
          released_as(by_line, line.id)
        } else {
          :no_release
        },
      })
    }
  }

  lines
}

pub fn line_of(state: State, viewer: Viewer, chapter: Str, line: Str) -> DraftLine {
  error.found(lines_of(state, viewer, chapter, only: line).first())
}

pub fn translation_of(
  state: State,
  viewer: Viewer,
  chapter: Str,
  line: Str,
) -> Frozen<Translation>? {
  stored = try state.translations.get((viewer.game(), chapter, line))
  viewer.draft(stored)
}

// Returns the lines of the chapter's last release, if it has had one.
fn released_lines(
  state: State,
  viewer: Viewer,
  chapter: Str,
  only: Str?,
) -> Map<Text, FinishedLine>? {
  claim if result is none { is_last_number(none, state, viewer.game(), chapter) }
  claim if result is some(by_line) {
    any number: Int {
      is_last_number(number, state, viewer.game(), chapter)
        and inside(state.releases.row((viewer.game(), chapter, number))) is some(release)
        and every id: Text {
          if only is none or only == id {
            is_released_as(released_as(by_line, id), id, release.lines.value)
          }
        }
    }
  }

  (_, release) = try access.last_release(state, viewer, chapter)
  var by_line = Map<Text, FinishedLine>()
  for done, line in release.lines.value {
    invariant every id: Text {
      if only is none or only == id {
        is_released_as(released_as(by_line, id), id, release.lines.value[..done])
      }
    }

    if only is none or only == line.id { by_line[line.id] = line }
  }

  by_line
}

fn released_as(by_line: Map<Text, FinishedLine>, id: Str) -> Released {
  if by_line.get(id) is some(line) { :included(line) } else { :left_out }
}
