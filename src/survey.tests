import ./story { Condition, Scene }

const layla: Party = 1
const omar: Party = 2
const player: Party = 4

// An extra, who is a man, speaks to the whole party.
const greeting: Step = :line([
  Voice {
    condition: Condition {},
    speaker: :masculine,
    companions: layla | omar | player,
    extras: Headcount {},
  },
])

// Returns the audiences of each step in a story of one scene, and an example party for each.
fn audiences(steps: [Step], openings: [Party]) -> List<Text> {
  story = Story {
    men: omar,
    women: layla,
    scenes: [Scene { steps, branches: [] }],
    openings: openings.map(party => Arrival { scene: 0, situation: Situation { party } }),
  }

  survey(story, 1_000)[0].needs.map(needs => {
    needs.map(need => "{need.combination.listeners} {need.example}").join(", ")
  })
}

test "a line is heard by those who are present at that point in its scene" {
  steps: List<Step> = [greeting, :join(layla), greeting, :join(omar), :leave(layla), greeting]
  expect audiences(steps, [0])
    == ["nobody 0", "", "feminine_singular 1", "", "", "masculine_singular 2"]
}

test "a line needs the combinations of every party, each once" {
  expect audiences([greeting], [layla | omar, layla | player])
    == ["masculine_dual 3, feminine_dual 5"]
}

test "a line that no party reaches needs nothing" { expect audiences([greeting], []) == [""] }
