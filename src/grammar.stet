// What Arabic wording can depend on: the speaker's gender, and the listeners' number and gender.
import json { Json }

pub type Gender = masculine | feminine

// A character's gender. With `chosen`, the player picks it, so both have to be allowed for.
pub type Casting = masculine | feminine | chosen

table Casting.allows(self, gender: Gender) -> Bool {
  :masculine | :feminine  => false
  :feminine  | :masculine => false
  _          | _          => true
}

pub type Audience =
  | nobody
  | masculine_singular
  | feminine_singular
  | masculine_dual
  | feminine_dual
  | masculine_plural
  | feminine_plural

// The next two say what the grammar is, for claims. They don't call the code's tables, so that a
// slip in one of those fails a proof.
pub spec fn Casting.can_be(self, gender: Gender) -> Bool {
  match self {
    :masculine => gender is :masculine
    :feminine => gender is :feminine
    :chosen => true
  }
}

spec fn Audience.describes(self, men: Int, women: Int) -> Bool {
  match self {
    :nobody => men + women == 0
    :masculine_singular => men + women == 1 and men > 0
    :feminine_singular => men + women == 1 and men == 0
    :masculine_dual => men + women == 2 and men > 0
    :feminine_dual => men + women == 2 and men == 0
    :masculine_plural => men + women >= 3 and men > 0
    :feminine_plural => men + women >= 3 and men == 0
  }
}

// A group is feminine only if everyone in it is.
table audience_of(men: Int, women: Int) -> Audience {
  0 | 0 => :nobody
  0 | 1 => :feminine_singular
  0 | 2 => :feminine_dual
  0 | _ => :feminine_plural
  1 | 0 => :masculine_singular
  1 | 1 => :masculine_dual
  2 | 0 => :masculine_dual
  _ | _ => :masculine_plural
}

pub data Combination is Json { speaker: Gender, listeners: Audience }

pub const all_combinations: List<Combination> =
  Gender.all.flat_map(speaker => Audience.all.map(listeners => Combination { speaker, listeners }))

// How many of a line's listeners have each casting.
pub data Headcount { masculine: u16 = 0, feminine: u16 = 0, chosen: u16 = 0 }

// Whether some choice of the genders that are up to the player makes the listeners this audience.
pub spec fn Audience.can_describe(self, men: Int, women: Int, chosen: Int) -> Bool {
  any more_men in 0..=chosen { @describes(men + more_men, women + chosen - more_men) }
}

// A set of combinations, which is cheap enough to make for every line and party.
pub type Combinations { bits: u16 = 0 }

fn Combination.bit(self) -> u16 { u16(1) << (Int(@listeners) * 2 + Int(@speaker)) }

pub fn Combinations.new() -> Combinations {
  claim every combination: Combination { not result.has(combination) }

  Combinations {}
}

pub fn Combinations.has(self, combination: Combination) -> Bool { (@bits & combination.bit()) != 0 }

fn Combinations.add(edit self, added: Combination) {
  claim every each: Combination { @has(each) == (each == added or (old self).has(each)) }

  @bits |= added.bit()
}

// Adds the combinations that can come of this speaker addressing these listeners.
pub fn Combinations.add_speech(edit self, speaker: Casting, listeners: Headcount) {
  claim every each: Combination {
    @has(each)
      == ((old self).has(each)
        or (speaker.can_be(each.speaker)
          and each.listeners.can_describe(
            listeners.masculine, listeners.feminine, listeners.chosen,
          )))
  }

  // Any choice in between gives the same audience as choosing only men.
  all_men = audience_of(Int(listeners.masculine) + listeners.chosen, listeners.feminine)
  all_women = audience_of(listeners.masculine, Int(listeners.feminine) + listeners.chosen)
  if speaker.allows(:masculine) {
    @add(Combination { speaker: :masculine, listeners: all_men })
    @add(Combination { speaker: :masculine, listeners: all_women })
  }

  if speaker.allows(:feminine) {
    @add(Combination { speaker: :feminine, listeners: all_men })
    @add(Combination { speaker: :feminine, listeners: all_women })
  }
}
