// Finds which facts matter at each scene, so that the search can forget the others.
import ./story { Condition, Facts, Scene }

// Returns for each scene the facts that a condition asks about there, or in any scene that its
// branches lead on to.
pub fn facts_that_matter(scenes: [Scene]) -> List<Facts> {
  sources = sources_of(scenes)
  var matter = scenes.map(scene => asked_in(scene)), pending = List.filled_by(scenes.size, at => at)

  // A scene is pending again only when it gains a fact, so no branch is taken more than 65 times.
  while pending.pop() is some(to) {
    for from in sources[to] {
      if (matter[to] & ~matter[from]) != 0 {
        matter[from] |= matter[to]
        pending.push(from)
      }
    }
  }

  matter
}

// Returns for each scene those that have a branch to it.
fn sources_of(scenes: [Scene]) -> List<List<Size>> {
  var sources = List.filled(scenes.size, List<Size>())
  for from, scene in scenes {
    for branch in scene.branches { sources[branch.to].push(from) }
  }

  sources
}

fn asked_in(scene: Scene) -> Facts {
  var asked: Facts = 0
  for branch in scene.branches { asked |= branch.condition.asked() }
  for step in scene.steps {
    :line(voices) = step else continue
    for voice in voices { asked |= voice.condition.asked() }
  }

  asked
}
