// Finds the combinations that each line of a story needs wording for.
import ./grammar { all_combinations, Combination, Combinations, Headcount }
import ./relevance
import ./story {
  admits_alike, Arrival, Facts, is_enough, Party, Situation, situation_after, stay_alike, Step,
  Story, Voice,
}

// `example` is a party that's present when the line is said in this combination.
pub data Need { combination: Combination, example: Party }

// `needs` has a list for each of the scene's steps, which is empty unless it's a line.
pub data SceneSurvey { parties: List<Party>, needs: List<List<Need>> }

// How many of the companions in `group` are in the party, and among those whom the voice addresses.
spec fn listeners_in(group: Party, voice: Voice, party: Party) -> Int {
  range_list(0, 64).count(place => {
    has_bit(group, place) and has_bit(party, place) and has_bit(voice.companions, place)
  })
}

fn headcount(story: Story, voice: Voice, party: Party) -> Headcount {
  claim result.masculine == voice.extras.masculine + listeners_in(story.men, voice, party)
  claim result.feminine == voice.extras.feminine + listeners_in(story.women, voice, party)
  claim result.chosen == voice.extras.chosen + listeners_in(~story.men & ~story.women, voice, party)

  listening = party & voice.companions
  Headcount {
    masculine: voice.extras.masculine + u16((listening & story.men).count_ones()),
    feminine: voice.extras.feminine + u16((listening & story.women).count_ones()),
    chosen: voice.extras.chosen + u16((listening & ~(story.men | story.women)).count_ones()),
  }
}

spec fn is_said_as(
  story: Story,
  voices: [Voice],
  situation: Situation,
  combination: Combination,
) -> Bool {
  any voice in voices {
    voice.condition.admits(situation)
      and voice.speaker.can_be(combination.speaker)
      and combination.listeners.can_describe(
        voice.extras.masculine + listeners_in(story.men, voice, situation.party),
        voice.extras.feminine + listeners_in(story.women, voice, situation.party),
        voice.extras.chosen + listeners_in(~story.men & ~story.women, voice, situation.party),
      )
  }
}

// Whether a play that begins these steps like this hears the one at `at` said in this combination.
spec fn hears(
  story: Story,
  steps: [Step],
  at: Int,
  start: Situation,
  combination: Combination,
) -> Bool {
  steps.get(at) is some(:line(voices))
    and is_said_as(story, voices, situation_after(steps[..at], start), combination)
}

// Whether some play comes to this step of this scene, and has it said in this combination.
pub spec fn is_reachable(story: Story, scene: Size, step: Int, combination: Combination) -> Bool {
  any situation: Situation {
    story.reaches(Arrival { scene, situation })
      and hears(story, story.scenes[scene].steps, step, situation, combination)
  }
}

// Whether some play comes to this step of this scene with the need's example as its party, and has
// it said to that party in the need's combination.
pub spec fn is_true_example(story: Story, scene: Size, step: Int, need: Need) -> Bool {
  any situation: Situation {
    story.reaches(Arrival { scene, situation })
      and leads_to_example(story, story.scenes[scene].steps, step, situation, need)
  }
}

spec fn leads_to_example(
  story: Story,
  steps: [Step],
  at: Int,
  start: Situation,
  need: Need,
) -> Bool {
  hears(story, steps, at, start, need.combination)
    and need.example == situation_after(steps[..at], start).party
}

// Whether some play brings this party to this scene, however its facts stand.
spec fn brings(story: Story, scene: Size, party: Party) -> Bool {
  any situation: Situation {
    story.reaches(Arrival { scene, situation }) and situation.party == party
  }
}

pub spec fn is_needed(needs: [Need], combination: Combination) -> Bool {
  needs.any(need => need.combination == combination)
}

// Whether `found` is all true of this scene, leaves nothing out, and has no party twice.
pub spec fn is_survey_of(found: SceneSurvey, story: Story, scene: Int) -> Bool {
  0 <= scene < story.scenes.size
    and found.needs.size == story.scenes[scene].steps.size
    and (every party: Party {
      found.parties.count(each => each == party) == Int(brings(story, scene, party))
    })
    and every step, needs in found.needs { are_needs_of(needs, story, scene, step) }
}

// No reachable combination is left out, and no other is asked for. A translator is never shown a
// party that can't be there, or that wouldn't hear the line that way.
spec fn are_needs_of(needs: [Need], story: Story, scene: Size, step: Int) -> Bool {
  (every each: Combination {
    is_needed(needs, each) == is_reachable(story, scene, step, each)
  }) and every need in needs { is_true_example(story, scene, step, need) }
}

// Returns a survey for each of the story's scenes. It fails as `Story.explore` does.
pub fn survey(story: Story, max_work: Size) -> List<SceneSurvey> {
  claim if succeeds {
    result.size == story.scenes.size
      and every scene, found in result { is_survey_of(found, story, scene) }
  }

  matter = relevance.facts_that_matter(story.scenes)
  arriving = situations_by_scene(story.explore(matter, max_work), story.scenes.size)
  var surveys = List<SceneSurvey>()
  for scene, situations in arriving {
    proof abridged_are_typical(story, matter, scene, situations)
    surveys.push(survey_scene(story, scene, situations))
  }

  surveys
}

// Whether plays that begin these steps in these two ways have the same party throughout, and hear
// each line in the same combinations.
spec fn are_heard_alike(story: Story, steps: [Step], a: Situation, b: Situation) -> Bool {
  a.party == b.party and every at in 0..steps.size { is_heard_alike(story, steps, at, a, b) }
}

spec fn is_heard_alike(story: Story, steps: [Step], at: Size, a: Situation, b: Situation) -> Bool {
  at < steps.size
    and situation_after(steps[..at], a).party == situation_after(steps[..at], b).party
    and every each: Combination {
      hears(story, steps, at, a, each) == hears(story, steps, at, b, each)
    }
}

// Whether each of the situations stands for a real play at this scene, and each such play has one.
spec fn are_typical(situations: [Situation], story: Story, scene: Size) -> Bool {
  story.scenes.get(scene) is some(at)
    and (every typical in situations {
      any situation: Situation {
        story.reaches(Arrival { scene, situation })
          and are_heard_alike(story, at.steps, situation, typical)
      }
    })
    and every situation: Situation {
      if story.reaches(Arrival { scene, situation }) {
        any typical in situations { are_heard_alike(story, at.steps, situation, typical) }
      }
    }
}

proof fn abridged_are_typical(story: Story, matter: [Facts], scene: Size, situations: [Situation]) {
  require is_enough(matter, story.scenes), scene < story.scenes.size
  require every situation: Situation {
    situations.has(situation) == story.reaches_abridged(matter, Arrival { scene, situation })
  }

  claim are_typical(situations, story, scene)

  steps = story.scenes[scene].steps
  kept = matter[scene]
  prove every situation: Situation {
    are_heard_alike(story, steps, situation, situation.keeping(kept))
  } by {
    prove every at in 0..steps.size {
      is_heard_alike(story, steps, at, situation, situation.keeping(kept))
    } by {
      hears_alike(story, steps, at, situation, kept)
    }
  }
}

proof fn hears_alike(story: Story, steps: [Step], at: Size, start: Situation, kept: Facts) {
  require at < steps.size, steps[at].asks_only(kept)
  claim is_heard_alike(story, steps, at, start, start.keeping(kept))

  stay_alike(steps[..at], start, start.keeping(kept), kept)
  real = situation_after(steps[..at], start)
  abridged = situation_after(steps[..at], start.keeping(kept))
  if steps[at] is :line(voices) {
    prove every voice in voices {
      voice.condition.admits(real) == voice.condition.admits(abridged)
    } by {
      admits_alike(voice.condition, real, abridged, kept)
    }
  }
}

fn survey_scene(story: Story, scene: Size, situations: [Situation]) -> SceneSurvey {
  proved require are_typical(situations, story, scene)
  claim is_survey_of(result, story, scene)

  needs = needs_of_scene(story, story.scenes[scene].steps, situations)
  prove every party: Party {
    situations.any(each => each.party == party) == brings(story, scene, party)
  }

  prove every at, found in needs {
    every each: Combination {
      is_needed(found, each) == is_reachable(story, scene, at, each)
    }
  }

  prove every at, found in needs {
    every need in found { is_true_example(story, scene, at, need) }
  }

  SceneSurvey { parties: parties_in(situations), needs }
}

fn situations_by_scene(arrivals: Set<Arrival>, scene_count: Size) -> List<List<Situation>> {
  claim result.size == scene_count
  claim every scene in 0..scene_count {
    every situation: Situation {
      result[scene].has(situation) == arrivals.has(Arrival { scene, situation })
    }
  }

  var situations = List.filled(scene_count, List<Situation>())
  for arrival in arrivals {
    invariant every scene in 0..scene_count {
      every situation: Situation {
        situations[scene].has(situation)
          == (arrivals.has(Arrival { scene, situation })
            and not _rest.has(Arrival { scene, situation }))
      }
    }

    situations[arrival.scene].push(arrival.situation)
  }

  situations
}

// Returns each party once, in the order in which they first come.
fn parties_in(situations: [Situation]) -> List<Party> {
  claim every party: Party {
    result.count(each => each == party) == Int(situations.any(each => each.party == party))
  }

  Set.of(situations.map(each => each.party)).keys()
}

fn needs_of_scene(story: Story, steps: [Step], arriving: [Situation]) -> List<List<Need>> {
  claim result.size == steps.size
  claim every at, needs in result {
    every each: Combination {
      is_needed(needs, each) == any start in arriving { hears(story, steps, at, start, each) }
    }
  }

  claim every at, needs in result {
    every need in needs {
      any start in arriving { leads_to_example(story, steps, at, start, need) }
    }
  }

  var situations = copy arriving, found = List<List<Need>>()
  for done, step in steps {
    invariant situations == arriving.map(start => situation_after(steps[..done], start))

    match step {
      :line(voices) => found.push(needs_of_line(story, voices, situations))
      :join(_) | :leave(_) | :set(_) | :clear(_) => {
        found.push([])
        situations = situations.map(situation => step.apply(situation))
      }
    }
  }

  found
}

fn needs_of_line(story: Story, voices: [Voice], situations: [Situation]) -> List<Need> {
  claim every each: Combination {
    is_needed(result, each)
      == any situation in situations { is_said_as(story, voices, situation, each) }
  }

  claim every need in result {
    any situation in situations {
      situation.party == need.example and is_said_as(story, voices, situation, need.combination)
    }
  }

  spoken = situations.map(situation => combinations_for(story, voices, situation))
  all_combinations.filter_map(combination => {
    at = try spoken.find_where(found => found.has(combination))
    Need { combination, example: situations[at].party }
  })
}

fn combinations_for(story: Story, voices: [Voice], situation: Situation) -> Combinations {
  claim every each: Combination {
    result.has(each) == is_said_as(story, voices, situation, each)
  }

  var found = Combinations()
  for voice in voices {
    if voice.condition.admits(situation) {
      found.add_speech(voice.speaker, headcount(story, voice, situation.party))
    }
  }

  found
}
