import ./relevance

const layla: Party = 1
const omar: Party = 2

fn open_to(to: Size) -> Branch { Branch { condition: Condition {}, to } }

fn story_of(scenes: [Scene]) -> Story {
  Story {
    men: omar,
    women: layla,
    scenes,
    openings: [Arrival { scene: 0, situation: Situation { party: 0 } }],
  }
}

fn explored(story: Story, max_work: Size) -> Set<Arrival> {
  story.explore(relevance.facts_that_matter(story.scenes), max_work)
}

fn parties_at(story: Story, scene: Size) -> List<Party> {
  explored(story, 10_000)
    .filter_map(each => if each.scene == scene { each.situation.party } else { none })
    .sorted()
}

test "companions who always come together are never found apart" {
  story = story_of([
    Scene { steps: [], branches: [open_to(1), open_to(2)] },
    Scene { steps: [:join(layla), :join(omar)], branches: [open_to(2)] },
    Scene { steps: [], branches: [] },
    Scene { steps: [], branches: [open_to(2)] },
  ])

  expect parties_at(story, 2) == [0, layla | omar]
  expect parties_at(story, 3).is_empty()
}

test "a branch is tested against the party at the end of its scene" {
  story = story_of([
    Scene {
      steps: [:join(layla), :join(omar), :leave(omar)],
      branches: [
        Branch { condition: Condition { present: layla, absent: omar }, to: 1 },
        Branch { condition: Condition { present: layla | omar }, to: 2 },
        Branch { condition: Condition { absent: layla | omar }, to: 2 },
      ],
    },
    Scene { steps: [], branches: [] },
    Scene { steps: [], branches: [] },
  ])

  expect parties_at(story, 1) == [layla] and parties_at(story, 2).is_empty()
}

test "a camp where anyone may join has every party, until that's too much work" {
  var scenes: List<Scene> = [Scene { steps: [], branches: [] }]
  for companion in 0..7 {
    scenes[0].branches.push(open_to(scenes.size))
    scenes.push(Scene { steps: [:join(u64(1) << companion)], branches: [open_to(0)] })
  }

  story = story_of(scenes)
  expect explored(story, 1_000_000).count(each => each.scene == 0) == 128
  expect explored(story, 1_000) fails TooManyParties {}
}
