// A game's scenes with their names resolved, and the search for the situations that can reach each.
import ./grammar { Casting, Headcount }

// A set of companions, with a bit for each place in the cast.
pub type Party = u64

// A set of facts, with a bit for each place in the cast's list of them.
pub type Facts = u64

// Who is in the party, and which facts are set, at one moment of one play.
pub data Situation { party: Party, facts: Facts = 0 }

pub data Condition {
  present: Party = 0,
  absent: Party = 0,
  if_set: Facts = 0,
  if_clear: Facts = 0,
  min_party: u8 = 0,
  max_party: u8 = 64,
}

// Whether the set has all that's wanted, and nothing that's unwanted.
fn fits(set: u64, wanted: u64, unwanted: u64) -> Bool {
  claim result == every place in 0..64 {
    if has_bit(set, place) { not has_bit(unwanted, place) } else { not has_bit(wanted, place) }
  }

  (set & wanted) == wanted and (set & unwanted) == 0
}

pub fn Condition.admits(self, situation: Situation) -> Bool {
  claim result
    == (fits(situation.party, @present, @absent)
      and fits(situation.facts, @if_set, @if_clear)
      and @min_party
        <= range_list(0, 64).count(place => has_bit(situation.party, place))
        <= @max_party)

  fits(situation.party, @present, @absent)
    and fits(situation.facts, @if_set, @if_clear)
    and @min_party <= situation.party.count_ones() <= @max_party
}

pub fn Condition.asked(self) -> Facts { @if_set | @if_clear }

// One speaker's way of saying a line. It's heard by the `extras`, and by those of the `companions`
// who are in the party.
pub data Voice { condition: Condition, speaker: Casting, companions: Party, extras: Headcount }

pub type Step = join(Party) | leave(Party) | set(Facts) | clear(Facts) | line(List<Voice>)

pub fn Step.apply(self, before: Situation) -> Situation {
  // Nobody comes or goes but those whom the step names, and no other fact changes.
  claim every place in 0..64 {
    has_bit(result.party, place) == match self {
      :join(joining) => has_bit(before.party, place) or has_bit(joining, place)
      :leave(leaving) => has_bit(before.party, place) and not has_bit(leaving, place)
      :set(_) | :clear(_) | :line(_) => has_bit(before.party, place)
    }
  }

  claim every place in 0..64 {
    has_bit(result.facts, place) == match self {
      :set(facts) => has_bit(before.facts, place) or has_bit(facts, place)
      :clear(facts) => has_bit(before.facts, place) and not has_bit(facts, place)
      :join(_) | :leave(_) | :line(_) => has_bit(before.facts, place)
    }
  }

  match self {
    :join(companion) => Situation { ..before, party: before.party | companion }
    :leave(companion) => Situation { ..before, party: before.party & ~companion }
    :set(fact) => Situation { ..before, facts: before.facts | fact }
    :clear(fact) => Situation { ..before, facts: before.facts & ~fact }
    :line(_) => before
  }
}

// `to` is a position in `Story.scenes`.
pub data Branch { condition: Condition, to: Size }

// After a scene's steps, the player may take any branch that admits the situation.
pub data Scene { steps: List<Step>, branches: List<Branch> }

// A situation at the start of a scene.
pub data Arrival { scene: Size, situation: Situation }

// Clears the facts that don't matter at its scene, so that arrivals which differ only in those are
// followed once.
fn Arrival.forget(self, matter: [Facts]) -> Arrival {
  Arrival {
    ..self,
    situation: Situation { ..@situation, facts: @situation.facts & matter[@scene] },
  }
}

// A play begins at one of the `openings`. The two parties are the companions of those castings, and
// the gender of any other is chosen.
pub data Story { men: Party, women: Party, scenes: List<Scene>, openings: List<Arrival> }

pub spec fn situation_after(steps: [Step], start: Situation) -> Situation {
  last = steps.last() else return start
  last.apply(situation_after(steps[..steps.size - 1], start))
}

spec fn Story.leads(self, from: Arrival, to: Arrival) -> Bool {
  @scenes.get(from.scene) is some(scene)
    and to.situation == situation_after(scene.steps, from.situation)
    and any branch in scene.branches {
      branch.to == to.scene and branch.condition.admits(to.situation)
    }
}

spec data Moves { count: Int }

spec fn Story.reaches_in(self, moves: Int, arrival: Arrival) -> Bool {
  decreases moves

  if moves <= 0 { return @openings.has(arrival) }
  any from: Arrival { @reaches_in(moves - 1, from) and @leads(from, arrival) }
}

// Whether some play, of any length, brings this situation to this scene.
pub spec fn Story.reaches(self, arrival: Arrival) -> Bool {
  any moves: Moves { @reaches_in(moves.count, arrival) }
}

pub data TooManyParties {}

// Following a branch is a lookup in a hash table, which takes about this many steps' time.
const branch_cost = 10

// The work of taking one arrival through the scene, counting that of its lines.
fn Scene.cost(self) -> Int {
  voices = @steps.sum(step => if step is :line(voices) { voices.size } else { 0 })
  @steps.size + voices + (@branches.size + 1) * branch_cost
}

fn Scene.final_situation(self, arriving: Situation) -> Situation {
  claim result == situation_after(@steps, arriving)

  var situation = arriving
  for step in @steps { situation = step.apply(situation) }
  situation
}

// Returns every arrival that a play can reach, nearest first, with only the facts that `matter` at
// its scene. They can double with each companion and each of those facts, so it fails once their
// scenes' costs add up to more than `max_work`.
pub fn Story.explore(self, matter: [Facts], max_work: Size) -> Set<Arrival> {
  claim if succeeds {
    every arrival: Arrival { result.has(arrival) == @reaches(arrival) }
  }

  costs = @scenes.map(scene => scene.cost())
  var found = Set.of(@openings.map(opening => opening.forget(matter))), done = 0, work = 0
  while done < found.size {
    // `found` is also the queue. It has the openings, nothing that can't be reached, and all that
    // follows its first `done` arrivals. So once it's all done, no play can leave it.
    invariant every opening in @openings { found.has(opening) }
    invariant every arrival: Arrival {
      if found.has(arrival) { @reaches(arrival) }
    }

    invariant every i in 0..done { @is_followed(found.key_at(i), found) }

    from = found.key_at(done)
    work += costs[from.scene]
    if work > max_work { fail TooManyParties {} }

    prove every to: Arrival {
      if @leads(from, to) { @reaches(to) }
    } by {
      reaches_next(self, from, to)
    }

    @follow(from, matter, edit found)
    done += 1
  }

  proof has_all_reached(self, found)
  found
}

// Adds the arrivals that come straight after `from`.
fn Story.follow(self, from: Arrival, matter: [Facts], edit found: Set<Arrival>) {
  claim every to: Arrival { found.has(to) == ((old found).has(to) or @leads(from, to)) }
  claim (old found).keys().is_prefix_of(found.keys())

  scene = @scenes[from.scene]
  situation = scene.final_situation(from.situation)
  for branch in scene.branches {
    if branch.condition.admits(situation) {
      found.add(Arrival { scene: branch.to, situation }.forget(matter))
    }
  }
}

spec fn Story.is_followed(self, from: Arrival, found: Set<Arrival>) -> Bool {
  every to: Arrival {
    if @leads(from, to) { found.has(to) }
  }
}

// These lemmas are for `explore`'s claim: all that it adds is reached, and a set that no branch
// leaves has all that's reached.
proof fn reaches_in_any(story: Story, moves: Moves, arrival: Arrival) {
  claim if story.reaches_in(moves.count, arrival) { story.reaches(arrival) }
}

proof fn reaches_next(story: Story, from: Arrival, to: Arrival) {
  require story.reaches(from), story.leads(from, to)
  claim story.reaches(to)

  prove every moves: Moves {
    if story.reaches_in(moves.count, from) { story.reaches(to) }
  } by {
    reaches_in_any(story, Moves { count: max(moves.count, 0) + 1 }, to)
  }
}

spec fn Story.is_closed(self, found: Set<Arrival>) -> Bool {
  @openings.all(opening => found.has(opening)) and every from: Arrival {
    if found.has(from) { @is_followed(from, found) }
  }
}

proof fn has_all_reached_in(story: Story, found: Set<Arrival>, moves: Int) {
  require story.is_closed(found)
  claim every arrival: Arrival {
    if story.reaches_in(moves, arrival) { found.has(arrival) }
  }

  if moves > 0 { has_all_reached_in(story, found, moves - 1) }
}

proof fn has_all_reached(story: Story, found: Set<Arrival>) {
  require story.is_closed(found)
  claim every arrival: Arrival {
    if story.reaches(arrival) { found.has(arrival) }
  }

  prove every moves: Moves {
    every arrival: Arrival {
      if story.reaches_in(moves.count, arrival) { found.has(arrival) }
    }
  } by {
    has_all_reached_in(story, found, moves.count)
  }
}
