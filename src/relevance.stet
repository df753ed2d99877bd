// Finds which facts matter at each scene, so that the search can forget the others.
import ./story { Facts, is_enough, is_within, Scene, Step }

// Returns for each scene the facts that a condition asks about there, or in any scene that its
// branches lead on to.
pub fn facts_that_matter(scenes: [Scene]) -> List<Facts> {
  // No fact is forgotten while it can still be asked about, and none is kept any longer.
  claim is_enough(result, scenes)
  claim is_needful(result, scenes)

  sources = sources_of(scenes)
  var matter = scenes.map(scene => asked_in(scene)), pending = List.filled_by(scenes.size, at => at)

  // A scene is pending again only when it gains a fact, so no branch is taken more than 65 times.
  while pending.pop() is some(to) {
    invariant matter.size == scenes.size and is_needful(matter, scenes)
    invariant every at, scene in scenes { scene.asks_only(matter[at]) }
    invariant every at, froms in sources { pending.has(at) or is_passed_back(matter, at, froms) }

    for done, from in sources[to] {
      invariant matter.size == scenes.size and is_needful(matter, scenes)
      invariant every at, scene in scenes { scene.asks_only(matter[at]) }
      invariant every at, froms in sources {
        pending.has(at)
          or is_passed_back(matter, at, if at == to { froms[..done] } else { froms[..] })
      }

      if (matter[to] & ~matter[from]) != 0 {
        matter[from] |= matter[to]
        pending.push(from)
      }
    }
  }

  matter
}

// Whether any list that's enough has all of these facts.
spec fn is_needful(matter: [Facts], scenes: [Scene]) -> Bool {
  every other: List<Facts> {
    if is_enough(other, scenes) {
      every at, facts in matter { other.get(at) is some(theirs) and is_within(facts, theirs) }
    }
  }
}

spec fn is_passed_back(matter: [Facts], to: Int, sources: [Size]) -> Bool {
  every from in sources { is_within(matter.get(to) else 0, matter.get(from) else 0) }
}

// Returns for each scene those that have a branch to it.
fn sources_of(scenes: [Scene]) -> List<List<Size>> {
  claim result.size == scenes.size
  claim every from, scene in scenes {
    every branch in scene.branches { result.get(branch.to) is some(sources) and sources.has(from) }
  }

  claim every to, sources in result {
    every from in sources {
      scenes.get(from) is some(scene) and scene.branches.any(branch => branch.to == to)
    }
  }

  var sources = List.filled(scenes.size, List<Size>())
  for from, scene in scenes {
    for branch in scene.branches { sources[branch.to].push(from) }
  }

  sources
}

fn asked_in(scene: Scene) -> Facts {
  claim every facts: Facts { scene.asks_only(facts) == is_within(result, facts) }

  var asked: Facts = 0
  for done, branch in scene.branches {
    invariant every facts: Facts {
      is_within(asked, facts)
        == every each in scene.branches[..done] { each.condition.asks_only(facts) }
    }

    asked |= branch.condition.asked()
  }

  spec by_branches = asked
  for done, step in scene.steps {
    invariant every facts: Facts {
      is_within(asked, facts)
        == (is_within(by_branches, facts)
          and every each in scene.steps[..done] { each.asks_only(facts) })
    }

    asked |= asked_by(step)
  }

  asked
}

fn asked_by(step: Step) -> Facts {
  claim every facts: Facts { step.asks_only(facts) == is_within(result, facts) }

  :line(voices) = step else return 0
  var asked: Facts = 0
  for done, voice in voices {
    invariant every facts: Facts {
      is_within(asked, facts) == every each in voices[..done] { each.condition.asks_only(facts) }
    }

    asked |= voice.condition.asked()
  }

  asked
}
