// Makes up small games, and plays them in every way by the names in their scripts. The playing is
// written from the rules in README.md, and shares no code with the service's search.
import format { Flat }
import random
import ./grammar { Casting, Combination }
import ./script {
  Branch, Cast, Chapter, Character, Circumstances, Line, Name, Names, Plot, Scene, Step, Target,
}

const companions: List<Name> = ["amal", "badr", "dana", "fadi"]
const extras: List<Name> = ["guard", "seer"]

// One fact has a companion's id.
const facts: List<Name> = ["spared", "paid", "amal"]
pub const chapter_ids: List<Name> = ["one", "two", "three"]

fn pick(edit rng: random.Rng, names: [Name]) -> Name { names[rng.below(names.size)] }

// A name may come twice.
fn pick_some(edit rng: random.Rng, names: [Name], count: Int) -> Names {
  var picked = List<Name>()
  for _ in 0..count { picked.push(pick(edit rng, names)) }
  picked
}

pub fn any_party(edit rng: random.Rng) -> Names {
  size = rng.below(4)
  pick_some(edit rng, companions, size)
}

// Most conditions are empty, so that most scenes are reached.
fn any_condition(edit rng: random.Rng) -> Names {
  count = if rng.below(4) == 0 { 1 + rng.below(2) } else { 0 }
  pick_some(edit rng, companions, count)
}

fn any_facts(edit rng: random.Rng) -> Names {
  count = if rng.below(4) == 0 { 2 } else { 1 }
  pick_some(edit rng, facts, count)
}

fn any_circumstances(edit rng: random.Rng) -> Flat<Circumstances> {
  var circumstances = Circumstances {}
  if rng.below(5) == 0 { circumstances.if_set = any_facts(edit rng) }
  if rng.below(5) == 0 { circumstances.if_clear = any_facts(edit rng) }
  if rng.below(8) == 0 { circumstances.min_party = rng.below(4) }
  if rng.below(8) == 0 { circumstances.max_party = rng.below(4) }
  Flat(circumstances)
}

// Companions whom the made-up chapters never name. The player chooses none of their genders, since
// each choice doubles the playing.
pub fn bystanders(edit rng: random.Rng, count: Size) -> List<Character> {
  List.filled_by(count, i => Character { id: "c{i}", gender: Casting.all[rng.below(2)] })
}

// The four companions who take part may be anywhere in a cast of up to 64, and so may the facts.
pub fn any_cast(edit rng: random.Rng) -> Cast {
  bystander_count = [0, rng.below(60), 60, 60][rng.below(4)]
  var everyone = companions.map(id => Character { id, gender: Casting.all[rng.below(3)] })
  everyone += bystanders(edit rng, bystander_count)
  rng.shuffle(edit everyone)
  unused: List<Name> = List.filled_by([0, 61][rng.below(2)], i => "f{i}")
  var declared = facts + unused
  rng.shuffle(edit declared)
  Cast {
    companions: everyone,
    extras: extras.map(id => Character { id, gender: Casting.all[rng.below(3)] }),
    plot: Flat(Plot { facts: declared }),
  }
}

fn any_line(edit rng: random.Rng, id: Name) -> Line {
  (speaker_count, listener_count) = (1 + rng.below(2), rng.below(5))
  listeners = pick_some(edit rng, companions + extras, listener_count)
  Line {
    id,
    speakers: pick_some(edit rng, companions + extras, speaker_count),
    listeners: if rng.below(2) == 0 { listeners } else { none },
    present: any_condition(edit rng),
    absent: any_condition(edit rng),
    circumstances: any_circumstances(edit rng),
    text: "Hello",
  }
}

pub fn any_chapter(edit rng: random.Rng) -> Chapter {
  scene_ids: List<Name> = ["a", "b", "c"]
  var scenes = List<Scene>()
  for id in scene_ids {
    var scene = Scene { id }
    for at in 0..rng.below(9) {
      scene.steps.push(match rng.below(11) {
        0 | 1 => Step.join(pick(edit rng, companions))
        2 | 3 => Step.leave(pick(edit rng, companions))
        4 | 5 => Step.set(pick(edit rng, facts))
        6 => Step.clear(pick(edit rng, facts))
        else => Step.line(any_line(edit rng, "{id}{at}"))
      })
    }

    for _ in 0..rng.below(4) {
      to = if rng.below(3) == 0 {
        Target.chapter(pick(edit rng, chapter_ids))
      } else {
        Target.scene(pick(edit rng, scene_ids))
      }

      scene.branches.push(Branch {
        to,
        present: any_condition(edit rng),
        absent: any_condition(edit rng),
        circumstances: any_circumstances(edit rng),
      })
    }

    scenes.push(scene)
  }

  var openings = List<Names>()
  for _ in 0..rng.below(3) { openings.push(any_party(edit rng)) }
  Chapter { openings, scenes }
}

// Names a line and a combination as the model does, as in "one/a0: feminine to masculine_dual".
pub fn label(chapter: Str, line: Str, combination: Combination) -> Text {
  "{chapter}/{line}: {combination.speaker} to {combination.listeners}"
}

// Returns the label of all that can be heard, in sorted order.
pub fn play_every_way(cast: Cast, chapters: Map<Text, Frozen<Chapter>>) -> List<Text> {
  Set.of(play(cast, chapters).heard.map(hearing => hearing.what)).keys().sorted()
}

// `what` is a label, and `party` has the names of the companions who were there, in sorted order.
pub data Hearing { what: Text, party: List<Text> }

// A play at the start of a scene. Both lists are sorted.
pub data Visit { chapter: Text, scene: Text, party: List<Text>, facts: List<Text> }

// All that can happen in a game.
pub data Plays { heard: Set<Hearing> = Set(), visited: Set<Visit> = Set() }

pub fn Plays.parties_at(self, chapter: Str, scene: Str) -> List<List<Text>> {
  visits = @visited.filter(visit => visit.chapter == chapter and visit.scene == scene)
  Set.of(visits.map(visit => visit.party)).keys().sorted()
}

pub fn play(cast: Cast, chapters: Map<Text, Frozen<Chapter>>) -> Plays {
  var choices: List<Set<Text>> = [Set()]  // Each is the characters who are women.
  for person in cast.companions + cast.extras {
    as_woman = choices.map(women => women.union(Set<Text>.of([person.id])))
    match person.gender {
      :masculine => {}
      :feminine => choices = as_woman
      :chosen => choices += as_woman
    }
  }

  var plays = Plays {}
  for women in choices {
    var one = Play { women }
    for id, chapter in chapters {
      for party in chapter.openings {
        one.enter(chapters, id, chapter.scenes[0], party.map(name => "{name}"), [])
      }
    }

    plays.heard.add_all(one.heard)
    plays.visited.add_all(one.visited)
  }

  plays
}

type Play { women: Set<Text>, visited: Set<Visit> = Set(), heard: Set<Hearing> = Set() }

fn holds(
  party: [Text],
  set: [Text],
  present: [Name],
  absent: [Name],
  circumstances: Circumstances,
) -> Bool {
  if circumstances.min_party is some(fewest) and party.size < fewest { return false }
  if circumstances.max_party is some(most) and party.size > most { return false }
  if circumstances.if_set.any(fact => not set.has(fact)) { return false }
  if circumstances.if_clear.any(fact => set.has(fact)) { return false }
  present.all(name => party.has(name)) and not absent.any(name => party.has(name))
}

fn Play.enter(
  edit self,
  chapters: Map<Text, Frozen<Chapter>>,
  chapter: Str,
  scene: Scene,
  arriving: [Text],
  already_set: [Text],
) {
  var party = Set.of(arriving).keys(), set = copy already_set
  visit = Visit { chapter, scene: scene.id, party: party.sorted(), facts: set.sorted() }
  if not @visited.add(visit) { return }

  for step in scene.steps {
    match step {
      :join(name) => _ = party.push_unique(name)
      :leave(name) => party.retain(each => each != name)
      :set(fact) => _ = set.push_unique(fact)
      :clear(fact) => set.retain(each => each != fact)
      :line(line) => if holds(party, set, line.present, line.absent, line.circumstances.value) {
        @say(chapter, line, party)
      }
    }
  }

  for branch in scene.branches {
    if not holds(party, set, branch.present, branch.absent, branch.circumstances.value) { continue }
    match branch.to {
      :scene(id) => for next in chapters[chapter].scenes {
        if next.id == id { @enter(chapters, chapter, next, party, set) }
      }
      :chapter(id) => if chapters.get(id) is some(next) {
        @enter(chapters, id, next.scenes[0], party, set)
      }
    }
  }
}

fn Play.say(edit self, chapter: Str, line: Line, party: [Text]) {
  on_stage = party + extras.map(name => "{name}")
  for speaker in on_stage.filter(name => line.speakers.any(each => each == name)) {
    listeners = on_stage.filter(
      name => name != speaker and match line.listeners {
        some(named) => named.any(each => each == name)
        none => party.has(name)
      }
    )

    gender = if listeners.all(name => @women.has(name)) { "feminine" } else { "masculine" }
    audience = match listeners.size {
      0 => "nobody"
      1 => "{gender}_singular"
      2 => "{gender}_dual"
      else => "{gender}_plural"
    }

    voice = if @women.has(speaker) { "feminine" } else { "masculine" }
    @heard.add(Hearing {
      what: "{chapter}/{line.id}: {voice} to {audience}",
      party: party.sorted(),
    })
  }
}
