// Turns a script into a Story, by looking up each of its names.
import ./grammar { Casting, Headcount }
import ./meaning { extras_hearing, first_scene, has_facts, has_members, lines_called }
import ./script { Cast, Chapter, Chapters, Circumstances, Line, Name }
import ./story { Arrival, Branch, Condition, Facts, Party, Scene, Situation, Step, Story, Voice }

pub table FaultKind   | reason: Literal {
  duplicate_character | "is in the cast twice"
  duplicate_fact      | "is among the cast's facts twice"
  duplicate_scene     | "is the id of two scenes"
  duplicate_line      | "is the id of two lines"
  unknown_character   | "isn't in the cast"
  unknown_fact        | "isn't one of the cast's facts"
  unknown_scene       | "isn't one of its scenes"
  not_a_companion     | "is an extra, and is never in the party"
}

// `chapter` is none for a fault in the cast.
pub data Fault { kind: FaultKind, name: Text, chapter: Text? = none }

pub fn resolve(cast: Cast, chapters: Chapters) -> Story {
  claim if succeeds { meaning.is_story_of(result, cast, chapters) }

  roster = Roster.of(cast)
  first_scenes = first_scenes_of(chapters)
  var story = Story {
    men: companions_of(cast, :masculine),
    women: companions_of(cast, :feminine),
    scenes: [],
    openings: [],
  }

  for at, entry in chapters.entry_list() {
    // Each chapter's scenes go after those of the ones before it.
    invariant story.scenes.size == first_scene(chapters, at)
    invariant every done in 0..at { meaning.has_chapter(story, cast, chapters, done) }

    add_chapter(
      edit story,
      roster,
      first_scenes,
      entry.value.value,
      proof_only(chapters),
      proof_only(at),
    ) catch fault {
      fail Fault { ..fault, chapter: entry.key }
    }
  }

  story
}

// The ids of a party's companions, in the order of the cast.
pub fn names_in(cast: Cast, party: Party) -> List<Text> {
  claim every name: Text {
    result.has(name)
      == any place, each in cast.companions { each.id == name and has_bit(party, place) }
  }

  var names = List<Text>()
  for place, companion in cast.companions {
    if (party & bit_of(place)) != 0 { names.push(companion.id) }
  }

  names
}

fn bit_of(place: Size) -> u64 { u64(1) << place }

fn companions_of(cast: Cast, gender: Casting) -> Party {
  claim meaning.has_all_cast_as(result, cast, gender)

  var party: Party = 0
  for place, companion in cast.companions {
    if companion.gender == gender { party |= bit_of(place) }
  }

  party
}

spec fn are_first_scenes(first_scenes: Map<Text, Size>, chapters: Chapters) -> Bool {
  (every id, _ in first_scenes { chapters.has(id) }) and every at, entry in chapters.entry_list() {
    first_scenes.get(entry.key) is some(first) and first == first_scene(chapters, at)
  }
}

fn first_scenes_of(chapters: Chapters) -> Map<Text, Size> {
  claim are_first_scenes(result, chapters)

  var first_scenes = Map<Text, Size>(), scene_count = 0
  for at, entry in chapters.entry_list() {
    invariant scene_count == first_scene(chapters, at)

    first_scenes[entry.key] = scene_count
    scene_count += entry.value.scenes.size
  }

  first_scenes
}

// `chapter` is the one at `at` among the `chapters`.
fn add_chapter(
  edit story: Story,
  roster: Roster,
  first_scenes: Map<Text, Size>,
  chapter: Chapter,
  chapters: ProofOnly<Chapters>,
  at: ProofOnly<Size>,
) {
  proved require at < chapters.size and chapters.entry_list()[at].value.value == chapter
  proved require are_first_scenes(first_scenes, chapters)
    and story.scenes.size == first_scene(chapters, at)
  claim if succeeds {
    (old story.scenes).is_prefix_of(story.scenes)
      and (old story.openings).is_prefix_of(story.openings)
      and story.scenes.size == old story.scenes.size + chapter.scenes.size
      and meaning.has_chapter(story, roster.cast, chapters, at)
      and every opening in story.openings[old story.openings.size..] {
        meaning.is_written_opening(opening, roster.cast, chapters)
      }
  }

  first = story.scenes.size
  for opening in chapter.openings {
    situation = Situation { party: roster.party(opening) }
    story.openings.push(Arrival { scene: first, situation })
  }

  var scenes = Map<Text, Size>(), line_ids = Set<Text>()
  for position, scene in chapter.scenes {
    invariant every id, to in scenes {
      chapter.scenes.get(to - first) is some(named) and named.id == id
    }

    if scenes.has(scene.id) { fail Fault { kind: :duplicate_scene, name: scene.id } }
    scenes[scene.id] = first + position
  }

  for done, scene in chapter.scenes {
    invariant every id: Text {
      Int(line_ids.has(id)) == chapter.scenes[..done].sum(each => lines_called(id, each.steps))
    }

    steps = roster.steps(scene.steps, edit line_ids)
    branches = roster.branches(scene.branches, scenes, first_scenes, chapters, at)
    story.scenes.push(Scene { steps, branches })
  }
}

// An extra's `bit` is 0.
data Person { gender: Casting, bit: Party }

type Roster { people: Map<Text, Person>, fact_bits: Map<Text, Facts>, cast: ProofOnly<Cast> }
  claim every place, each in @cast.companions {
    @people.get(each.id) == Person { gender: each.gender, bit: u64(1) << place }
  }
  claim every each in @cast.extras {
    @people.get(each.id) == Person { gender: each.gender, bit: 0 }
  }
  claim every name, _ in @people {
    @cast.companions.any(each => each.id == name) or @cast.extras.any(each => each.id == name)
  }
  claim every j in 0..@cast.extras.size {
    every i in 0..j { @cast.extras[i].id != @cast.extras[j].id }
  }
  claim are_fact_bits(@fact_bits, @cast.plot.value.facts)

spec fn are_fact_bits(bits: Map<Text, Facts>, names: [Name]) -> Bool {
  names.size <= 64
    and (every place, name in names { bits.get(name) == u64(1) << place })
    and every name, _ in bits { names.any(each => each == name) }
}

fn fact_bits_of(names: script.FactNames) -> Map<Text, Facts> {
  claim if succeeds { are_fact_bits(result, names) }

  var bits = Map<Text, Facts>()
  for place, name in names {
    if bits.has(name) { fail Fault { kind: :duplicate_fact, name } }
    bits[name] = bit_of(place)
  }

  bits
}

fn Roster.of(cast: Cast) -> Roster {
  claim if succeeds { result.cast == cast }

  var people = Map<Text, Person>()
  for place, each in cast.companions {
    add_person(edit people, each.id, Person { gender: each.gender, bit: bit_of(place) })
  }

  for each in cast.extras {
    add_person(edit people, each.id, Person { gender: each.gender, bit: 0 })
  }

  Roster { people, fact_bits: fact_bits_of(cast.plot.value.facts), cast: proof_only(cast) }
}

fn add_person(edit people: Map<Text, Person>, name: Str, person: Person) {
  if people.has(name) { fail Fault { kind: :duplicate_character, name } }
  people[name] = person
}

fn Roster.person(self, name: Name) -> Person {
  claim if succeeds { has_members(result.bit, @cast, [name]) }
  claim if succeeds {
    (if result.bit == 0 { @cast.extras } else { @cast.companions }).has(script.Character {
      id: name,
      gender: result.gender,
    })
  }

  claim if succeeds and result.bit != 0 {
    every each in @cast.extras { each.id != name }
  }

  @people.get(name) else fail Fault { kind: :unknown_character, name }
}

fn Roster.companion(self, name: Name) -> Party {
  claim if succeeds { has_members(result, @cast, [name]) }

  bit = @person(name).bit
  if bit == 0 { fail Fault { kind: :not_a_companion, name } }
  bit
}

fn Roster.party(self, names: [Name]) -> Party {
  claim if succeeds { has_members(result, @cast, names) }

  var party: Party = 0
  for name in names { party |= @companion(name) }
  party
}

fn Roster.fact(self, name: Name) -> Facts {
  claim if succeeds { has_facts(result, @cast, [name]) }

  @fact_bits.get(name) else fail Fault { kind: :unknown_fact, name }
}

fn Roster.facts(self, names: [Name]) -> Facts {
  claim if succeeds { has_facts(result, @cast, names) }

  var facts: Facts = 0
  for name in names { facts |= @fact(name) }
  facts
}

fn Roster.condition(
  self,
  present: [Name],
  absent: [Name],
  circumstances: Circumstances,
) -> Condition {
  Condition {
    present: @party(present),
    absent: @party(absent),
    if_set: @facts(circumstances.if_set),
    if_clear: @facts(circumstances.if_clear),
    min_party: u8(circumstances.min_party else 0),
    max_party: u8(circumstances.max_party else script.max_companions),
  }
}

// `line_ids` has those of the chapter's earlier lines.
fn Roster.steps(self, written: [script.Step], edit line_ids: Set<Text>) -> List<Step> {
  claim if succeeds { meaning.are_steps_of(result, @cast, written) }
  claim if succeeds {
    every id: Text {
      Int(line_ids.has(id)) == Int((old line_ids).has(id)) + lines_called(id, written)
    }
  }

  var steps = List<Step>()
  for step in written {
    match step {
      :join(name) => steps.push(:join(@companion(name)))
      :leave(name) => steps.push(:leave(@companion(name)))
      :set(name) => steps.push(:set(@fact(name)))
      :clear(name) => steps.push(:clear(@fact(name)))
      :line(line) => {
        if not line_ids.add(line.id) { fail Fault { kind: :duplicate_line, name: line.id } }
        steps.push(:line(@voices(line)))
      }
    }
  }

  steps
}

fn Roster.branches(
  self,
  written: [script.Branch],
  scenes: Map<Text, Size>,
  first_scenes: Map<Text, Size>,
  chapters: ProofOnly<Chapters>,
  at: ProofOnly<Size>,
) -> List<Branch> {
  proved require are_first_scenes(first_scenes, chapters)
  proved require at < chapters.size and every id, to in scenes {
    chapters.entry_list()[at].value.scenes.get(to - first_scene(chapters, at)) is some(named)
      and named.id == id
  }

  claim if succeeds {
    meaning.are_branches_of(result, @cast, chapters, at, written)
  }

  var branches = List<Branch>()
  for done, branch in written {
    invariant meaning.are_branches_of(branches, @cast, chapters, at, written[..done])

    condition = @condition(branch.present, branch.absent, branch.circumstances.value)
    to = match branch.to {
      :scene(name) => scenes.get(name) else fail Fault { kind: :unknown_scene, name }

      // A chapter may lead to one that isn't written yet.
      :chapter(name) => first_scenes.get(name) else continue
    }

    branches.push(Branch { condition, to })
  }

  branches
}

// No character has this name.
const nobody = ""

spec fn is_count_of(extras: Headcount, cast: Cast, names: [Name], speaker: Str) -> Bool {
  extras.masculine == extras_hearing(cast, names, speaker, :masculine)
    and extras.feminine == extras_hearing(cast, names, speaker, :feminine)
    and extras.chosen == extras_hearing(cast, names, speaker, :chosen)
}

// Those whom a line names as its listeners, the speaker included.
data Listeners { names: Set<Str>, companions: Party, extras: Headcount }

// Someone who is named twice listens once.
fn Roster.listeners(self, names: [Name]) -> Listeners {
  claim if succeeds {
    has_members(result.companions, @cast, names)
      and is_count_of(result.extras, @cast, names, nobody)
      and every each: Name { result.names.has(each) == names.has(each) }
  }

  var seen = Set<Str>(), companions: Party = 0, extras = Headcount {}
  for done, name in names {
    invariant has_members(companions, @cast, names[..done])
      and is_count_of(extras, @cast, names[..done], nobody)
    invariant every each: Name { seen.has(each) == names[..done].has(each) }

    listener = @person(name)
    companions |= listener.bit
    if seen.add(name) and listener.bit == 0 { count_of(edit extras, listener.gender) += 1 }
  }

  Listeners { names: seen, companions, extras }
}

fn Roster.voices(self, line: Line) -> List<Voice> {
  claim if succeeds { meaning.are_voices_of(result, @cast, line) }

  condition = @condition(line.present, line.absent, line.circumstances.value)
  named = if line.listeners is some(names) { names[..] } else { [] }
  listeners = @listeners(named)
  companions = if line.listeners is none { Party.max_value() } else { listeners.companions }
  line.speakers.map(name => {
    speaker = @person(name)
    var extras = listeners.extras
    if speaker.bit == 0 and listeners.names.has(name) { count_of(edit extras, speaker.gender) -= 1 }
    prove is_count_of(extras, @cast, named, name)
    Voice {
      condition: Condition { ..condition, present: condition.present | speaker.bit },
      speaker: speaker.gender,
      companions: companions & ~speaker.bit,
      extras,
    }
  })
}

fn count_of(edit headcount: Headcount, gender: Casting) -> edit u16 {
  match gender {
    :masculine => headcount.masculine
    :feminine => headcount.feminine
    :chosen => headcount.chosen
  }
}
