// Finds the combinations that each line of a story needs wording for.
import ./grammar { all_combinations, Combination, Combinations, Headcount }
import ./story { Arrival, Party, party_after, Step, Story, Voice }

// `example` is a party that's present when the line is said in this combination.
pub data Need { combination: Combination, example: Party }

// `needs` has a list for each of the scene's steps, which is empty unless it's a line.
pub data SceneSurvey { parties: List<Party>, needs: List<List<Need>> }

// How many of the companions in `group` are in the party, and among those whom the voice addresses.
spec fn listeners_in(group: Party, voice: Voice, party: Party) -> Int {
  range_list(0, 64).count(place => {
    has_bit(group, place) and has_bit(party, place) and has_bit(voice.companions, place)
  })
}

fn headcount(story: Story, voice: Voice, party: Party) -> Headcount {
  claim result.masculine == voice.extras.masculine + listeners_in(story.men, voice, party)
  claim result.feminine == voice.extras.feminine + listeners_in(story.women, voice, party)
  claim result.chosen == voice.extras.chosen + listeners_in(~story.men & ~story.women, voice, party)

  listening = party & voice.companions
  Headcount {
    masculine: voice.extras.masculine + u16((listening & story.men).count_ones()),
    feminine: voice.extras.feminine + u16((listening & story.women).count_ones()),
    chosen: voice.extras.chosen + u16((listening & ~(story.men | story.women)).count_ones()),
  }
}

spec fn is_said_as(story: Story, voices: [Voice], party: Party, combination: Combination) -> Bool {
  any voice in voices {
    voice.condition.admits(party)
      and voice.speaker.can_be(combination.speaker)
      and combination.listeners.can_describe(
        voice.extras.masculine + listeners_in(story.men, voice, party),
        voice.extras.feminine + listeners_in(story.women, voice, party),
        voice.extras.chosen + listeners_in(~story.men & ~story.women, voice, party),
      )
  }
}

// Whether a party that begins these steps hears the one at `at` said in this combination.
spec fn hears(
  story: Story,
  steps: [Step],
  at: Int,
  party: Party,
  combination: Combination,
) -> Bool {
  steps.get(at) is some(:line(voices))
    and is_said_as(story, voices, party_after(steps[..at], party), combination)
}

// Whether some play comes to this step of this scene, and has it said in this combination.
pub spec fn is_reachable(story: Story, scene: Size, step: Int, combination: Combination) -> Bool {
  any party: Party {
    story.reaches(Arrival { scene, party })
      and hears(story, story.scenes[scene].steps, step, party, combination)
  }
}

// Whether some play comes to this step of this scene with the need's example as its party, and has
// it said to that party in the need's combination.
pub spec fn is_true_example(story: Story, scene: Size, step: Int, need: Need) -> Bool {
  any party: Party {
    story.reaches(Arrival { scene, party })
      and leads_to_example(story, story.scenes[scene].steps, step, party, need)
  }
}

spec fn leads_to_example(story: Story, steps: [Step], at: Int, party: Party, need: Need) -> Bool {
  hears(story, steps, at, party, need.combination)
    and need.example == party_after(steps[..at], party)
}

pub spec fn is_needed(needs: [Need], combination: Combination) -> Bool {
  needs.any(need => need.combination == combination)
}

// Whether `found` is all true of this scene, and leaves nothing out.
pub spec fn is_survey_of(found: SceneSurvey, story: Story, scene: Int) -> Bool {
  0 <= scene < story.scenes.size
    and found.needs.size == story.scenes[scene].steps.size
    and (every party: Party {
      found.parties.has(party) == story.reaches(Arrival { scene, party })
    })
    and every step, needs in found.needs { are_needs_of(needs, story, scene, step) }
}

// No reachable combination is left out, and no other is asked for. A translator is never shown a
// party that can't be there, or that wouldn't hear the line that way.
spec fn are_needs_of(needs: [Need], story: Story, scene: Size, step: Int) -> Bool {
  (every each: Combination {
    is_needed(needs, each) == is_reachable(story, scene, step, each)
  }) and every need in needs { is_true_example(story, scene, step, need) }
}

// Returns a survey for each of the story's scenes. It fails as `Story.explore` does.
pub fn survey(story: Story, max_work: Size) -> List<SceneSurvey> {
  claim if succeeds {
    result.size == story.scenes.size
      and every scene, found in result { is_survey_of(found, story, scene) }
  }

  arriving = parties_by_scene(story.explore(max_work), story.scenes.size)
  var surveys = List<SceneSurvey>()
  for scene, parties in arriving {
    needs = needs_of_scene(story, story.scenes[scene].steps, parties)
    surveys.push(SceneSurvey { parties, needs })
  }

  surveys
}

fn parties_by_scene(arrivals: Set<Arrival>, scene_count: Size) -> List<List<Party>> {
  claim result.size == scene_count
  claim every scene in 0..scene_count {
    every party: Party {
      result[scene].has(party) == arrivals.has(Arrival { scene, party })
    }
  }

  var parties = List.filled(scene_count, List<Party>())
  for arrival in arrivals {
    invariant every scene in 0..scene_count {
      every party: Party {
        parties[scene].has(party)
          == (arrivals.has(Arrival { scene, party }) and not _rest.has(Arrival { scene, party }))
      }
    }

    parties[arrival.scene].push(arrival.party)
  }

  parties
}

fn needs_of_scene(story: Story, steps: [Step], arriving: [Party]) -> List<List<Need>> {
  claim result.size == steps.size
  claim every at, needs in result {
    every each: Combination {
      is_needed(needs, each) == any party in arriving { hears(story, steps, at, party, each) }
    }
  }

  claim every at, needs in result {
    every need in needs {
      any party in arriving { leads_to_example(story, steps, at, party, need) }
    }
  }

  var parties = copy arriving, found = List<List<Need>>()
  for done, step in steps {
    invariant parties == arriving.map(party => party_after(steps[..done], party))

    match step {
      :line(voices) => found.push(needs_of_line(story, voices, parties))
      :join(_) | :leave(_) => {
        found.push([])
        parties = parties.map(party => step.apply(party))
      }
    }
  }

  found
}

fn needs_of_line(story: Story, voices: [Voice], parties: [Party]) -> List<Need> {
  claim every each: Combination {
    is_needed(result, each) == any party in parties { is_said_as(story, voices, party, each) }
  }

  claim every need in result {
    parties.has(need.example) and is_said_as(story, voices, need.example, need.combination)
  }

  spoken = parties.map(party => combinations_for(story, voices, party))
  all_combinations.filter_map(combination => {
    at = try spoken.find_where(found => found.has(combination))
    Need { combination, example: parties[at] }
  })
}

fn combinations_for(story: Story, voices: [Voice], party: Party) -> Combinations {
  claim every each: Combination { result.has(each) == is_said_as(story, voices, party, each) }

  var found = Combinations()
  for voice in voices {
    if voice.condition.admits(party) {
      found.add_speech(voice.speaker, headcount(story, voice, party))
    }
  }

  found
}
