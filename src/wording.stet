// A line's variants, and whether they're ready for all who can hear it.
import json { Json }
import server/store
import ./finished_table { Released }
import ./grammar { Audience, Combination, Gender }
import ./script { has_words }
import ./survey { is_needed, Need }

pub type Arabic = Text
  where it.size <= 4_000 and has_words(it), "must not be blank, or over 4,000 bytes"

// A variant that leaves out its `speaker` or its `listeners` suits any.
pub data Variant is Json {
  speaker: Gender? = none,
  listeners: List<Audience>? = none,
  text: Arabic,
}

// That's one for each combination.
pub type Variants = List<Variant> where it.size <= 14, "may have at most 14 variants"

// Whether the variant was written for another speaker, or only for other listeners.
pub spec fn Variant.rules_out(self, combination: Combination) -> Bool {
  (@speaker is some(gender) and gender != combination.speaker)
    or (@listeners is some(audiences) and every each in audiences { each != combination.listeners })
}

pub fn Variant.covers(self, combination: Combination) -> Bool {
  claim result == not @rules_out(combination)

  (@speaker is none or @speaker == combination.speaker)
    and (@listeners?.has(combination.listeners) else true)
}

// A line's variants as they're stored. `source` is the text that was translated, which the writers
// may have changed since.
pub data Translation {
  source: Text,

  // The combinations that the variants count as checked for on this line, which its flags go by.
  // After a save, that's all that could reach the line then. After a copy, it may be fewer.
  checked_here: List<Combination>,
  variants: Variants,

  // A copy keeps its original's `saved_for()` in this. It's none for a save, and for an early copy.
  original_saved_for: List<Combination>? = none,
}

// Two of the fields are stored under their first names.
pub Translation is store.Row {
  checked_here as "known"
  original_saved_for as "first_known"
}

// The combinations that could reach the line where a translator saved these variants, however often
// they've been copied since. The next copy goes by these.
pub fn Translation.saved_for(self) -> List<Combination> { @original_saved_for else @checked_here }

// A line as it stands, with the combinations that can reach it.
pub data DraftLine {
  id: Text,
  scene: Text,
  source: Text,
  needs: List<Need>,
  translation: Frozen<Translation>?,
  released: Released,
}

pub fn DraftLine.variants(self) -> [Variant] {
  if @translation is some(translation) { translation.variants } else { [] }
}

pub fn DraftLine.combinations(self) -> List<Combination> { @needs.map(need => need.combination) }

// How many of the variants cover the combination.
pub fn DraftLine.matches(self, combination: Combination) -> Int {
  claim result
    == if @translation is some(translation) {
      translation.variants.count(variant => not variant.rules_out(combination))
    } else {
      0
    }

  @variants().count(variant => variant.covers(combination))
}

// The reachable combinations that no variant covers.
pub fn DraftLine.missing(self) -> List<Combination> {
  claim every each: Combination {
    result.has(each) == (is_needed(@needs, each) and @matches(each) == 0)
  }

  @combinations().filter(each => @matches(each) == 0)
}

// The reachable combinations that several variants cover.
pub fn DraftLine.ambiguous(self) -> List<Combination> {
  claim every each: Combination {
    result.has(each) == (is_needed(@needs, each) and @matches(each) > 1)
  }

  @combinations().filter(each => @matches(each) > 1)
}

// Whether the variants translate some other text than the line's.
pub fn DraftLine.is_stale(self) -> Bool {
  @translation is some(translation) and translation.source != @source
}

pub fn DraftLine.is_reached(self) -> Bool { not @needs.is_empty() }

pub fn DraftLine.is_ready(self) -> Bool {
  // Only a reachable combination can hold a line back.
  claim result == every need in @needs {
    @matches(need.combination) == 1 and @translation?.source == @source
  }

  not @is_reached() or (not @is_stale() and @missing().is_empty() and @ambiguous().is_empty())
}

// Some of a line's combinations, which a draft lists as flagged or as dropped.
pub data LineCombinations is Json { id: Text, combinations: List<Combination> }
