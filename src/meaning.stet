// What a script's names mean: when a Story is a true copy of a cast and its chapters. Nothing here
// runs. `resolve` is proved to make such a Story.
import ./grammar { Casting }
import ./script { Cast, Chapter, Chapters, Character, Circumstances, Line, Name, Target }
import ./story { Arrival, Branch, Condition, Facts, Party, Scene, Step, Story, Voice }

// Whether the party is just those companions who have one of these names.
pub spec fn has_members(party: Party, cast: Cast, names: [Name]) -> Bool {
  every place in 0..64 {
    has_bit(party, place) == (cast.companions.get(place) is some(each) and names.has(each.id))
  }
}

// Whether the facts are just those that have one of these names.
pub spec fn has_facts(facts: Facts, cast: Cast, names: [Name]) -> Bool {
  every place in 0..64 {
    has_bit(facts, place) == (cast.plot.value.facts.get(place) is some(id) and names.has(id))
  }
}

pub spec fn has_all_cast_as(party: Party, cast: Cast, gender: Casting) -> Bool {
  every place in 0..64 {
    has_bit(party, place) == (cast.companions.get(place) is some(each) and each.gender == gender)
  }
}

pub spec fn is_condition_of(
  condition: Condition,
  cast: Cast,
  present: [Name],
  absent: [Name],
  circumstances: Circumstances,
) -> Bool {
  has_members(condition.present, cast, present)
    and has_members(condition.absent, cast, absent)
    and has_facts(condition.if_set, cast, circumstances.if_set)
    and has_facts(condition.if_clear, cast, circumstances.if_clear)
    and condition.min_party == (circumstances.min_party else 0)
    and condition.max_party == (circumstances.max_party else 64)
}

// An extra listens only if the line names them, and never to themselves.
pub spec fn extras_hearing(cast: Cast, names: [Name], speaker: Str, gender: Casting) -> Int {
  cast.extras.count(each => each.gender == gender and names.has(each.id) and each.id != speaker)
}

pub spec fn is_voice_of(voice: Voice, cast: Cast, line: Line, speaker: Name) -> Bool {
  character = Character { id: speaker, gender: voice.speaker }
  named = line.listeners else []
  (cast.companions.has(character) or cast.extras.has(character))
    and is_condition_of(
      voice.condition,
      cast,
      line.present + [speaker],
      line.absent,
      line.circumstances.value,
    )
    and voice.extras.masculine == extras_hearing(cast, named, speaker, :masculine)
    and voice.extras.feminine == extras_hearing(cast, named, speaker, :feminine)
    and voice.extras.chosen == extras_hearing(cast, named, speaker, :chosen)
    and every place, each in cast.companions {
      has_bit(voice.companions, place)
        == (each.id != speaker and (line.listeners is none or named.has(each.id)))
    }
}

pub spec fn are_voices_of(voices: [Voice], cast: Cast, line: Line) -> Bool {
  voices.size == line.speakers.size
    and every at, speaker in line.speakers { is_voice_of(voices[at], cast, line, speaker) }
}

pub spec fn is_step_of(step: Step, cast: Cast, written: script.Step) -> Bool {
  match written {
    :join(name) => step is :join(joining) and has_members(joining, cast, [name])
    :leave(name) => step is :leave(leaving) and has_members(leaving, cast, [name])
    :set(name) => step is :set(facts) and has_facts(facts, cast, [name])
    :clear(name) => step is :clear(facts) and has_facts(facts, cast, [name])
    :line(line) => step is :line(voices) and are_voices_of(voices, cast, line)
  }
}

pub spec fn are_steps_of(steps: [Step], cast: Cast, written: [script.Step]) -> Bool {
  steps.size == written.size and every at, each in written { is_step_of(steps[at], cast, each) }
}

// The Story has the chapters' scenes in order. This is where those of the chapter at `at` begin.
pub spec fn first_scene(chapters: Chapters, at: Int) -> Int {
  chapters.entry_list().first_items(at).sum(entry => entry.value.scenes.size)
}

// Whether `to` is the position of the scene that the chapter at `at` means by this target.
pub spec fn is_target(to: Int, chapters: Chapters, at: Int, target: Target) -> Bool {
  match target {
    :scene(id) => chapters.entry_list().get(at) is some(entry)
      and entry.value.scenes.get(to - first_scene(chapters, at)) is some(scene)
      and scene.id == id
    :chapter(id) => any next, entry in chapters.entry_list() {
      entry.key == id and to == first_scene(chapters, next)
    }
  }
}

pub spec fn is_branch_of(
  branch: Branch,
  cast: Cast,
  chapters: Chapters,
  at: Int,
  written: script.Branch,
) -> Bool {
  is_condition_of(
    branch.condition, cast, written.present, written.absent, written.circumstances.value,
  ) and is_target(branch.to, chapters, at, written.to)
}

// No branch is made up, and only those to a chapter that isn't written are left out.
pub spec fn are_branches_of(
  branches: [Branch],
  cast: Cast,
  chapters: Chapters,
  at: Int,
  written: [script.Branch],
) -> Bool {
  (every branch in branches {
    any each in written { is_branch_of(branch, cast, chapters, at, each) }
  })
    and every each in written {
      (each.to is :chapter(id) and not chapters.has(id))
        or any branch in branches { is_branch_of(branch, cast, chapters, at, each) }
    }
}

pub spec fn is_scene_of(
  scene: Scene,
  cast: Cast,
  chapters: Chapters,
  at: Int,
  written: script.Scene,
) -> Bool {
  are_steps_of(scene.steps, cast, written.steps)
    and are_branches_of(scene.branches, cast, chapters, at, written.branches)
}

// Every play begins with all facts clear.
pub spec fn is_opening_of(
  opening: Arrival,
  cast: Cast,
  chapters: Chapters,
  at: Int,
  names: [Name],
) -> Bool {
  opening.scene == first_scene(chapters, at)
    and has_members(opening.situation.party, cast, names)
    and opening.situation.facts == 0
}

pub spec fn lines_called(id: Str, steps: [script.Step]) -> Int {
  steps.count(step => step is :line(line) and line.id == id)
}

pub spec fn has_distinct_lines(chapter: Chapter) -> Bool {
  every id: Text {
    chapter.scenes.sum(scene => lines_called(id, scene.steps)) <= 1
  }
}

// Whether the story has the scenes and the openings of the chapter at `at`, in which no two lines
// share an id.
pub spec fn has_chapter(story: Story, cast: Cast, chapters: Chapters, at: Int) -> Bool {
  chapters.entry_list().get(at) is some(entry)
    and has_distinct_lines(entry.value.value)
    and (every position, written in entry.value.scenes {
      story.scenes.get(first_scene(chapters, at) + position) is some(scene)
        and is_scene_of(scene, cast, chapters, at, written)
    })
    and every names in entry.value.openings {
      any opening in story.openings { is_opening_of(opening, cast, chapters, at, names) }
    }
}

pub spec fn is_written_opening(opening: Arrival, cast: Cast, chapters: Chapters) -> Bool {
  any at, entry in chapters.entry_list() {
    any names in entry.value.openings { is_opening_of(opening, cast, chapters, at, names) }
  }
}

pub spec fn is_story_of(story: Story, cast: Cast, chapters: Chapters) -> Bool {
  has_all_cast_as(story.men, cast, :masculine)
    and has_all_cast_as(story.women, cast, :feminine)
    and story.scenes.size == first_scene(chapters, chapters.size)
    and (every at in 0..chapters.size { has_chapter(story, cast, chapters, at) })
    and every opening in story.openings { is_written_opening(opening, cast, chapters) }
}
