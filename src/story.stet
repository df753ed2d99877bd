// A game's scenes with their names resolved, and the search for the situations that can reach each.
import ./grammar { Casting, Headcount }

// A set of companions, with a bit for each place in the cast.
pub type Party = u64

// A set of facts, with a bit for each place in the cast's list of them.
pub type Facts = u64

// Who is in the party, and which facts are set, at one moment of one play.
pub data Situation { party: Party, facts: Facts = 0 }

pub data Condition {
  present: Party = 0,
  absent: Party = 0,
  if_set: Facts = 0,
  if_clear: Facts = 0,
  min_party: u8 = 0,
  max_party: u8 = 64,
}

// Whether the set has all that's wanted, and nothing that's unwanted.
fn fits(set: u64, wanted: u64, unwanted: u64) -> Bool {
  claim result == every place in 0..64 {
    if has_bit(set, place) { not has_bit(unwanted, place) } else { not has_bit(wanted, place) }
  }

  (set & wanted) == wanted and (set & unwanted) == 0
}

fn size_of(party: Party) -> Int {
  claim result == range_list(0, 64).count(place => has_bit(party, place))

  party.count_ones()
}

pub fn Condition.admits(self, situation: Situation) -> Bool {
  // Everyone who has to be present is, and nobody who has to be absent is. The same goes for the
  // facts, and the party's size is in range.
  claim result
    == ((every place in 0..64 {
      not has_bit(if has_bit(situation.party, place) { @absent } else { @present }, place)
        and not has_bit(if has_bit(situation.facts, place) { @if_clear } else { @if_set }, place)
    }) and @min_party <= size_of(situation.party) <= @max_party)

  fits(situation.party, @present, @absent)
    and fits(situation.facts, @if_set, @if_clear)
    and @min_party <= size_of(situation.party) <= @max_party
}

pub fn Condition.asked(self) -> Facts { @if_set | @if_clear }

// One speaker's way of saying a line. It's heard by the `extras`, and by those of the `companions`
// who are in the party.
pub data Voice { condition: Condition, speaker: Casting, companions: Party, extras: Headcount }

pub type Step = join(Party) | leave(Party) | set(Facts) | clear(Facts) | line(List<Voice>)

pub fn Step.apply(self, before: Situation) -> Situation {
  // Nobody comes or goes but those whom the step names, and no other fact changes.
  claim every place in 0..64 {
    has_bit(result.party, place) == match self {
      :join(joining) => has_bit(before.party, place) or has_bit(joining, place)
      :leave(leaving) => has_bit(before.party, place) and not has_bit(leaving, place)
      :set(_) | :clear(_) | :line(_) => has_bit(before.party, place)
    }
  }

  claim every place in 0..64 {
    has_bit(result.facts, place) == match self {
      :set(facts) => has_bit(before.facts, place) or has_bit(facts, place)
      :clear(facts) => has_bit(before.facts, place) and not has_bit(facts, place)
      :join(_) | :leave(_) | :line(_) => has_bit(before.facts, place)
    }
  }

  match self {
    :join(companion) => Situation { ..before, party: before.party | companion }
    :leave(companion) => Situation { ..before, party: before.party & ~companion }
    :set(fact) => Situation { ..before, facts: before.facts | fact }
    :clear(fact) => Situation { ..before, facts: before.facts & ~fact }
    :line(_) => before
  }
}

// `to` is a position in `Story.scenes`.
pub data Branch { condition: Condition, to: Size }

// After a scene's steps, the player may take any branch that admits the situation.
pub data Scene { steps: List<Step>, branches: List<Branch> }

// A situation at the start of a scene.
pub data Arrival { scene: Size, situation: Situation }

// A play begins at one of the `openings`. The two parties are the companions of those castings, and
// the gender of any other is chosen.
pub data Story { men: Party, women: Party, scenes: List<Scene>, openings: List<Arrival> }

pub spec fn situation_after(steps: [Step], start: Situation) -> Situation {
  last = steps.last() else return start
  last.apply(situation_after(steps[..steps.size - 1], start))
}

spec fn Story.leads(self, from: Arrival, to: Arrival) -> Bool {
  @scenes.get(from.scene) is some(scene)
    and to.situation == situation_after(scene.steps, from.situation)
    and any branch in scene.branches {
      branch.to == to.scene and branch.condition.admits(to.situation)
    }
}

spec data Moves { count: Int }

spec fn Story.reaches_in(self, moves: Int, arrival: Arrival) -> Bool {
  decreases moves

  if moves <= 0 { return @openings.has(arrival) }
  any from: Arrival { @reaches_in(moves - 1, from) and @leads(from, arrival) }
}

// Whether some play, of any length, brings this situation to this scene.
pub spec fn Story.reaches(self, arrival: Arrival) -> Bool {
  any moves: Moves { @reaches_in(moves.count, arrival) }
}

pub data TooManyParties {}

// Following a branch is a lookup in a hash table, which takes about this many steps' time.
const branch_cost = 10

// The work of taking one arrival through the scene, counting that of its lines.
fn Scene.cost(self) -> Int {
  voices = @steps.sum(step => if step is :line(voices) { voices.size } else { 0 })
  @steps.size + voices + (@branches.size + 1) * branch_cost
}

fn Scene.final_situation(self, arriving: Situation) -> Situation {
  claim result == situation_after(@steps, arriving)

  var situation = arriving
  for step in @steps { situation = step.apply(situation) }
  situation
}

// Whether each of the `part` is among the `whole`.
pub spec fn is_within(part: Facts, whole: Facts) -> Bool {
  every place in 0..64 {
    if has_bit(part, place) { has_bit(whole, place) }
  }
}

pub spec fn Condition.asks_only(self, facts: Facts) -> Bool {
  is_within(@if_set, facts) and is_within(@if_clear, facts)
}

pub spec fn Step.asks_only(self, facts: Facts) -> Bool {
  :line(voices) = self else return true
  every voice in voices { voice.condition.asks_only(facts) }
}

pub spec fn Scene.asks_only(self, facts: Facts) -> Bool {
  (every step in @steps { step.asks_only(facts) })
    and every branch in @branches { branch.condition.asks_only(facts) }
}

// Whether `matter` has for each scene all that its conditions ask about, and all that matters
// wherever its branches lead.
pub spec fn is_enough(matter: [Facts], scenes: [Scene]) -> Bool {
  matter.size == scenes.size and every at, scene in scenes {
    scene.asks_only(matter[at]) and every branch in scene.branches {
      matter.get(branch.to) is some(later) and is_within(later, matter[at])
    }
  }
}

// Clears all other facts, so that situations which differ only in those are followed once.
pub fn Situation.keeping(self, kept: Facts) -> Situation {
  Situation { ..self, facts: @facts & kept }
}

pub spec fn Arrival.abridged(self, matter: [Facts]) -> Arrival {
  Arrival { scene: @scene, situation: @situation.keeping(matter.get(@scene) else 0) }
}

// Whether some play comes to this scene like this, but for the facts that don't matter there.
pub spec fn Story.reaches_abridged(self, matter: [Facts], arrival: Arrival) -> Bool {
  any real: Arrival { @reaches(real) and real.abridged(matter) == arrival }
}

spec fn Story.leads_abridged(self, matter: [Facts], from: Arrival, to: Arrival) -> Bool {
  any real: Arrival { @leads(from, real) and real.abridged(matter) == to }
}

// Returns every arrival that a play can reach, nearest first, with only the facts that `matter` at
// its scene. They can double with each companion and each of those facts, so it fails once their
// scenes' costs add up to more than `max_work`.
pub fn Story.explore(self, matter: [Facts], max_work: Size) -> Set<Arrival> {
  proved require is_enough(matter, @scenes)
  claim if succeeds {
    every arrival: Arrival { result.has(arrival) == @reaches_abridged(matter, arrival) }
  }

  costs = @scenes.map(scene => scene.cost())
  var found = Set<Arrival>(), done = 0, work = 0
  for at, opening in @openings {
    invariant every i in 0..at { found.has(@openings[i].abridged(matter)) }

    // Each opening is a play in itself, so the search starts from only what can be reached.
    invariant every arrival: Arrival {
      if found.has(arrival) { @reaches_abridged(matter, arrival) }
    }

    found.add(arrive(opening.scene, opening.situation, matter))
  }

  while done < found.size {
    // `found` is also the queue. It has the openings, nothing that can't be reached, and all that
    // follows its first `done` arrivals. So once it's all done, no play can leave it.
    invariant every opening in @openings { found.has(opening.abridged(matter)) }
    invariant every arrival: Arrival {
      if found.has(arrival) { @reaches_abridged(matter, arrival) }
    }

    invariant every i in 0..done { @is_followed(matter, found.key_at(i), found) }

    from = found.key_at(done)
    work += costs[from.scene]
    if work > max_work { fail TooManyParties {} }

    prove every to: Arrival {
      if @leads_abridged(matter, from, to) { @reaches_abridged(matter, to) }
    } by {
      reaches_next_abridged(self, matter, from, to)
    }

    @follow(from, matter, edit found)
    done += 1
  }

  proof has_all_reached(self, matter, found)
  found
}

fn arrive(scene: Size, situation: Situation, matter: [Facts]) -> Arrival {
  claim result == Arrival { scene, situation }.abridged(matter)

  Arrival { scene, situation: situation.keeping(matter[scene]) }
}

// Adds the arrivals that come straight after `from`.
fn Story.follow(self, from: Arrival, matter: [Facts], edit found: Set<Arrival>) {
  claim every to: Arrival {
    found.has(to) == ((old found).has(to) or @leads_abridged(matter, from, to))
  }

  claim (old found).keys().is_prefix_of(found.keys())

  scene = @scenes[from.scene]
  situation = scene.final_situation(from.situation)
  for done, branch in scene.branches {
    invariant every to: Arrival {
      found.has(to)
        == ((old found).has(to) or any each in scene.branches[..done] {
          each.condition.admits(situation)
            and Arrival { scene: each.to, situation }.abridged(matter) == to
        })
    }

    if branch.condition.admits(situation) { found.add(arrive(branch.to, situation, matter)) }
  }
}

spec fn Story.is_followed(self, matter: [Facts], from: Arrival, found: Set<Arrival>) -> Bool {
  every to: Arrival {
    if @leads(from, to) { found.has(to.abridged(matter)) }
  }
}

// The next five lemmas say that forgetting is safe: two plays that agree on the party and on the
// facts that matter go on agreeing, and meet the same conditions.
pub proof fn stay_alike(steps: [Step], a: Situation, b: Situation, kept: Facts) {
  require a.keeping(kept) == b.keeping(kept)
  claim situation_after(steps, a).keeping(kept) == situation_after(steps, b).keeping(kept)

  if steps.last() is some(last) {
    earlier = steps[..steps.size - 1]
    stay_alike(earlier, a, b, kept)
    step_alike(last, situation_after(earlier, a), situation_after(earlier, b), kept)
  }
}

proof fn step_alike(step: Step, a: Situation, b: Situation, kept: Facts) {
  require a.keeping(kept) == b.keeping(kept)
  claim step.apply(a).keeping(kept) == step.apply(b).keeping(kept)
}

pub proof fn admits_alike(condition: Condition, a: Situation, b: Situation, kept: Facts) {
  require a.keeping(kept) == b.keeping(kept), condition.asks_only(kept)
  claim condition.admits(a) == condition.admits(b)
}

proof fn alike_in_fewer(a: Situation, b: Situation, kept: Facts, fewer: Facts) {
  require a.keeping(kept) == b.keeping(kept), is_within(fewer, kept)
  claim a.keeping(fewer) == b.keeping(fewer)
}

proof fn leads_alike(story: Story, matter: [Facts], a: Arrival, b: Arrival, to: Arrival) {
  require is_enough(matter, story.scenes), a.abridged(matter) == b.abridged(matter)
  require story.leads(a, to)
  claim story.leads_abridged(matter, b, to.abridged(matter))

  scene = story.scenes[a.scene]
  kept = matter[a.scene]
  next = Arrival { scene: to.scene, situation: situation_after(scene.steps, b.situation) }
  stay_alike(scene.steps, a.situation, b.situation, kept)
  prove every branch in scene.branches {
    branch.condition.admits(to.situation) == branch.condition.admits(next.situation)
  } by {
    admits_alike(branch.condition, to.situation, next.situation, kept)
  }

  alike_in_fewer(to.situation, next.situation, kept, matter[to.scene])
  prove story.leads(b, next) and next.abridged(matter) == to.abridged(matter)
}

// These lemmas are for `explore`'s claim: all that it adds is reached, and a set that no branch
// leaves has all that's reached.
proof fn reaches_in_any(story: Story, moves: Moves, arrival: Arrival) {
  claim if story.reaches_in(moves.count, arrival) { story.reaches(arrival) }
}

proof fn reaches_next(story: Story, from: Arrival, to: Arrival) {
  require story.reaches(from), story.leads(from, to)
  claim story.reaches(to)

  prove every moves: Moves {
    if story.reaches_in(moves.count, from) { story.reaches(to) }
  } by {
    reaches_in_any(story, Moves { count: max(moves.count, 0) + 1 }, to)
  }
}

proof fn reaches_next_abridged(story: Story, matter: [Facts], from: Arrival, to: Arrival) {
  require is_enough(matter, story.scenes)
  require story.reaches_abridged(matter, from), story.leads_abridged(matter, from, to)
  claim story.reaches_abridged(matter, to)

  prove every real: Arrival {
    every next: Arrival {
      if story.reaches(real) and real.abridged(matter) == from and story.leads(from, next) {
        story.reaches_abridged(matter, next.abridged(matter))
      }
    }
  } by {
    leads_alike(story, matter, from, real, next)
    prove every after: Arrival {
      if story.leads(real, after) { story.reaches(after) }
    } by {
      reaches_next(story, real, after)
    }
  }
}

spec fn Story.is_closed(self, matter: [Facts], found: Set<Arrival>) -> Bool {
  (every opening in @openings { found.has(opening.abridged(matter)) }) and every from: Arrival {
    if found.has(from.abridged(matter)) { @is_followed(matter, from, found) }
  }
}

proof fn has_all_reached_in(story: Story, matter: [Facts], found: Set<Arrival>, moves: Int) {
  require story.is_closed(matter, found)
  claim every arrival: Arrival {
    if story.reaches_in(moves, arrival) { found.has(arrival.abridged(matter)) }
  }

  if moves > 0 { has_all_reached_in(story, matter, found, moves - 1) }
}

proof fn has_all_reached(story: Story, matter: [Facts], found: Set<Arrival>) {
  require is_enough(matter, story.scenes)
  require every opening in story.openings { found.has(opening.abridged(matter)) }
  require every from: Arrival {
    if found.has(from) { story.is_followed(matter, from, found) }
  }

  claim every arrival: Arrival {
    if story.reaches(arrival) { found.has(arrival.abridged(matter)) }
  }

  prove every from: Arrival {
    every to: Arrival {
      if found.has(from.abridged(matter)) and story.leads(from, to) {
        found.has(to.abridged(matter))
      }
    }
  } by {
    leads_alike(story, matter, from, from.abridged(matter), to)
  }

  prove every moves: Moves {
    every arrival: Arrival {
      if story.reaches_in(moves.count, arrival) { found.has(arrival.abridged(matter)) }
    }
  } by {
    has_all_reached_in(story, matter, found, moves.count)
  }
}
