import ./story { Branch, Condition }

type Position = Int where 0 <= it < 8

// Returns the scenes that branches lead on to from `start`, and that one.
fn onward_from(scenes: [Scene], start: Size) -> List<Size> {
  var found: List<Size> = [start], done = 0
  while done < found.size {
    for branch in scenes[found[done]].branches { found.push_unique(branch.to) }
    done += 1
  }

  found
}

test "a fact matters just where it's asked about, and wherever branches lead there from" (
  links: List<(Position, Position)>,
) {
  // Each scene sets every fact, and asks about its own, in a branch to itself.
  var scenes = List.filled_by(8, at => {
    own = u64(1) << (at * 9)
    condition = if at % 2 == 0 { Condition { if_set: own } } else { Condition { if_clear: own } }
    Scene { steps: [Step.set(Facts.max_value())], branches: [Branch { condition, to: at }] }
  })

  for (from, to) in links {
    scenes[from].branches.push(Branch { condition: Condition {}, to })
  }

  for at, facts in facts_that_matter(scenes) {
    expect facts == onward_from(scenes, at).sum(later => u64(1) << (later * 9))
  }
}
