// Turns a script into a Story, by looking up each of its names.
import ./grammar { Casting, Headcount }
import ./script { Cast, Chapter, Line, Name }
import ./story { Arrival, Branch, Condition, Party, Scene, Step, Story, Voice }

pub table FaultKind   | reason: Literal {
  duplicate_character | "is in the cast twice"
  duplicate_scene     | "is the id of two scenes"
  duplicate_line      | "is the id of two lines"
  unknown_character   | "isn't in the cast"
  unknown_scene       | "isn't one of its scenes"
  not_a_companion     | "is an extra, and is never in the party"
}

// `chapter` is none for a fault in the cast.
pub data Fault { kind: FaultKind, name: Text, chapter: Text? = none }

// The Story has the chapters' scenes in order, and each scene's steps in order.
pub fn resolve(cast: Cast, chapters: Map<Text, Frozen<Chapter>>) -> Story {
  roster = Roster.of(cast)
  var first_scenes = Map<Text, Size>(), scene_count = 0
  for id, chapter in chapters {
    first_scenes[id] = scene_count
    scene_count += chapter.scenes.size
  }

  var story = Story {
    men: companions_of(cast, :masculine),
    women: companions_of(cast, :feminine),
    scenes: [],
    openings: [],
  }

  for id, chapter in chapters {
    add_chapter(edit story, roster, first_scenes, chapter.value) catch fault {
      fail Fault { ..fault, chapter: id }
    }
  }

  story
}

// The ids of a party's companions, in the order of the cast.
pub fn names_in(cast: Cast, party: Party) -> List<Text> {
  var names = List<Text>()
  for place, companion in cast.companions {
    if (party & bit_of(place)) != 0 { names.push(companion.id) }
  }

  names
}

fn bit_of(place: Size) -> Party { u64(1) << place }

fn companions_of(cast: Cast, gender: Casting) -> Party {
  var party: Party = 0
  for place, companion in cast.companions {
    if companion.gender == gender { party |= bit_of(place) }
  }

  party
}

fn add_chapter(edit story: Story, roster: Roster, first_scenes: Map<Text, Size>, chapter: Chapter) {
  first = story.scenes.size
  for opening in chapter.openings {
    story.openings.push(Arrival { scene: first, party: roster.party(opening) })
  }

  var scenes = Map<Text, Size>(), line_ids = Set<Text>()
  for at, scene in chapter.scenes {
    if scenes.has(scene.id) { fail Fault { kind: :duplicate_scene, name: scene.id } }
    scenes[scene.id] = first + at
  }

  for scene in chapter.scenes {
    var steps = List<Step>(), branches = List<Branch>()
    for step in scene.steps {
      match step {
        :join(name) => steps.push(:join(roster.companion(name)))
        :leave(name) => steps.push(:leave(roster.companion(name)))
        :line(line) => {
          if not line_ids.add(line.id) { fail Fault { kind: :duplicate_line, name: line.id } }
          steps.push(:line(roster.voices(line)))
        }
      }
    }

    for branch in scene.branches {
      condition = roster.condition(branch.present, branch.absent)
      to = match branch.to {
        :scene(name) => scenes.get(name) else fail Fault { kind: :unknown_scene, name }

        // A chapter may lead to one that isn't written yet.
        :chapter(name) => first_scenes.get(name) else continue
      }

      branches.push(Branch { condition, to })
    }

    story.scenes.push(Scene { steps, branches })
  }
}

// An extra's `bit` is 0.
data Person { gender: Casting, bit: Party }

type Roster { people: Map<Text, Person> = Map() }

fn Roster.of(cast: Cast) -> Roster {
  var roster = Roster {}
  for place, each in cast.companions {
    roster.add(each.id, Person { gender: each.gender, bit: bit_of(place) })
  }

  for each in cast.extras { roster.add(each.id, Person { gender: each.gender, bit: 0 }) }
  roster
}

fn Roster.add(edit self, name: Str, person: Person) {
  if @people.has(name) { fail Fault { kind: :duplicate_character, name } }
  @people[name] = person
}

fn Roster.person(self, name: Str) -> Person {
  @people.get(name) else fail Fault { kind: :unknown_character, name }
}

fn Roster.companion(self, name: Str) -> Party {
  bit = @person(name).bit
  if bit == 0 { fail Fault { kind: :not_a_companion, name } }
  bit
}

fn Roster.party(self, names: [Name]) -> Party {
  var party: Party = 0
  for name in names { party |= @companion(name) }
  party
}

fn Roster.condition(self, present: [Name], absent: [Name]) -> Condition {
  Condition { present: @party(present), absent: @party(absent) }
}

fn Roster.voices(self, line: Line) -> List<Voice> {
  condition = @condition(line.present, line.absent)

  // Someone who is named twice listens once.
  var listeners = Set<Str>(), companions = Party.max_value(), extras = Headcount {}
  if line.listeners is some(names) {
    companions = 0
    for name in names {
      listener = @person(name)
      companions |= listener.bit
      if listeners.add(name) and listener.bit == 0 { count_of(edit extras, listener.gender) += 1 }
    }
  }

  line.speakers.map(name => {
    speaker = @person(name)
    var other_extras = extras
    if speaker.bit == 0 and listeners.has(name) { count_of(edit other_extras, speaker.gender) -= 1 }
    Voice {
      condition: Condition { ..condition, present: condition.present | speaker.bit },
      speaker: speaker.gender,
      companions: companions & ~speaker.bit,
      extras: other_extras,
    }
  })
}

fn count_of(edit headcount: Headcount, gender: Casting) -> edit u16 {
  match gender {
    :masculine => headcount.masculine
    :feminine => headcount.feminine
    :chosen => headcount.chosen
  }
}
