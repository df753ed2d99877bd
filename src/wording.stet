// A line's variants, what they still lack, and the finished wording that's made from them.
import json { Json }
import server/store
import ./finished_table { FinishedLine, is_in, Released }
import ./grammar { Audience, Combination, Gender }
import ./script { has_words }
import ./survey { is_needed, Need }

pub type Arabic = Text
  where it.size <= 4_000 and has_words(it), "must not be blank, or over 4,000 bytes"

// A variant that leaves out its `speaker` or its `listeners` suits any.
pub data Variant is Json {
  speaker: Gender? = none,
  listeners: List<Audience>? = none,
  text: Arabic,
}

// That's one for each combination.
pub type Variants = List<Variant> where it.size <= 14, "may have at most 14 variants"

// Whether the variant was written for another speaker, or only for other listeners.
spec fn Variant.rules_out(self, combination: Combination) -> Bool {
  (@speaker is some(gender) and gender != combination.speaker)
    or (@listeners is some(audiences) and every each in audiences { each != combination.listeners })
}

pub fn Variant.covers(self, combination: Combination) -> Bool {
  claim result == not @rules_out(combination)

  (@speaker is none or @speaker == combination.speaker)
    and (@listeners?.has(combination.listeners) else true)
}

// A line's variants as they're stored. `source` is the text that was translated, which the writers
// may have changed since.
pub data Translation {
  source: Text,

  // The combinations that the variants count as checked for on this line, which its flags go by.
  // After a save, that's all that could reach the line then. After a copy, it may be fewer.
  checked_here: List<Combination>,
  variants: Variants,

  // A copy keeps its original's `saved_for()` in this. It's none for a save, and for an early copy.
  original_saved_for: List<Combination>? = none,
}

// Two of the fields are stored under their first names.
pub Translation is store.Row {
  checked_here as "known"
  original_saved_for as "first_known"
}

// The combinations that could reach the line where a translator saved these variants, however often
// they've been copied since. The next copy goes by these.
pub fn Translation.saved_for(self) -> List<Combination> { @original_saved_for else @checked_here }

// A line as it stands, with the combinations that can reach it.
pub data DraftLine {
  id: Text,
  scene: Text,
  source: Text,
  needs: List<Need>,
  translation: Frozen<Translation>?,
  released: Released,
}

pub fn DraftLine.variants(self) -> [Variant] {
  if @translation is some(translation) { translation.variants } else { [] }
}

pub fn DraftLine.combinations(self) -> List<Combination> { @needs.map(need => need.combination) }

fn DraftLine.matches(self, combination: Combination) -> Int {
  claim result
    == if @translation is some(translation) {
      translation.variants.count(variant => not variant.rules_out(combination))
    } else {
      0
    }

  @variants().count(variant => variant.covers(combination))
}

// The reachable combinations that no variant covers.
pub fn DraftLine.missing(self) -> List<Combination> {
  claim every each: Combination {
    result.has(each) == (is_needed(@needs, each) and @matches(each) == 0)
  }

  @combinations().filter(each => @matches(each) == 0)
}

// The reachable combinations that several variants cover.
pub fn DraftLine.ambiguous(self) -> List<Combination> {
  claim every each: Combination {
    result.has(each) == (is_needed(@needs, each) and @matches(each) > 1)
  }

  @combinations().filter(each => @matches(each) > 1)
}

// The reachable combinations that are new since the chapter's last release, or new since the line
// was translated, unless that wording has been released for the same text. A general variant may
// happen to cover one, but nobody has yet checked that it suits.
pub fn DraftLine.flagged(self) -> List<Combination> {
  claim every each: Combination {
    result.has(each)
      == (is_needed(@needs, each) and match @released {
        :left_out => true
        :included(released) if not is_in(released.variants, each) => true
        :included(released) if @is_unchanged_since(released) => false
        else => @translation is some(translation) and not translation.checked_here.has(each)
      })
  }

  // Without a flag, nobody is given words that no one chose for them. Either the translator knew of
  // them, or a reviewer released the line for them just as it's worded now, and for the same text.
  claim every each: Combination {
    if is_needed(@needs, each) and not result.has(each) and @translation is some(translation) {
      translation.checked_here.has(each)
        or (@released is :included(released)
          and is_in(released.variants, each)
          and @is_unchanged_since(released))
    }
  }

  @combinations().filter(each => {
    is_new_to_translator =
      @translation is some(translation) and not translation.checked_here.has(each)
    match @released {
      :no_release => is_new_to_translator
      :left_out => true
      :included(released) => released.variants.all(variant => not variant.combinations.has(each))
        or (is_new_to_translator and not @is_unchanged_since(released))
    }
  })
}

// Returns what this line keeps when it's given another's variants. They still translate the
// original's text, and count as checked only for the combinations that they were saved for. Those
// leave out any that this line's own translator has yet to see.
pub fn DraftLine.copy_of(self, original: Translation) -> Translation {
  spec copied = DraftLine { ..self, translation: Frozen.of(result) }

  claim result.source == original.source and result.variants == original.variants
  claim result.saved_for() == original.saved_for()
  claim every each in result.checked_here {
    original.saved_for().has(each) and is_needed(@needs, each)
  }

  // A copy isn't released for a text that nobody translated.
  claim if copied.is_reached() and copied.is_ready() { original.source == @source }

  // Unless it has the wording and the text of the last release, it keeps each of the line's flags,
  // and flags all who would hear words that weren't saved for them.
  claim if not (@released is :included(released) and copied.is_unchanged_since(released)) {
    every need in @needs {
      if @flagged().has(need.combination) or not original.saved_for().has(need.combination) {
        copied.flagged().has(need.combination)
      }
    }
  }

  // It flags nobody else.
  claim every each in copied.flagged() {
    @flagged().has(each) or not original.saved_for().has(each)
  }

  unseen = @flagged().filter(each => @translation?.checked_here.has(each) == false)
  saved_for = original.saved_for()
  checked_here = @combinations().filter(each => saved_for.has(each) and not unseen.has(each))
  Translation { ..original, checked_here, original_saved_for: saved_for }
}

// A copy through another line gives the same as a copy straight from the original, whatever that
// other line is like. So the same goes for any number of lines in between.
pub proof fn copies_alike(original: Translation, middle: DraftLine, last: DraftLine) {
  claim last.copy_of(middle.copy_of(original)) == last.copy_of(original)
}

// Some of a line's combinations, which a draft lists as flagged or as dropped.
pub data LineCombinations is Json { id: Text, combinations: List<Combination> }

// Returns the flags of those lines that have any, in order.
pub fn flags_of(lines: [DraftLine]) -> List<LineCombinations> {
  lines
    .map(line => LineCombinations { id: line.id, combinations: line.flagged() })
    .filter(flag => not flag.combinations.is_empty())
}

// Whether everyone who was given the released line would still get the same words, as a translation
// of the same text.
fn DraftLine.is_unchanged_since(self, released: FinishedLine) -> Bool {
  claim result
    == (not (released.source is some(text) and @translation?.source != text)
      and every variant in released.variants {
        every each in variant.combinations {
          @matches(each) == 1 and any written in @variants() {
            not written.rules_out(each) and written.text == variant.text
          }
        }
      })

  (released.source is none or released.source == @translation?.source)
    and released.variants.all(
      variant => variant.combinations.all(each => @selects(each, variant.text))
    )
}

fn DraftLine.selects(self, combination: Combination, text: Str) -> Bool {
  @matches(combination) == 1
    and @variants().any(variant => variant.covers(combination) and variant.text == text)
}

// Whether the variants translate some other text than the line's.
pub fn DraftLine.is_stale(self) -> Bool {
  @translation is some(translation) and translation.source != @source
}

pub fn DraftLine.is_reached(self) -> Bool { not @needs.is_empty() }

pub fn DraftLine.is_ready(self) -> Bool {
  // Only a reachable combination can hold a line back.
  claim result == every need in @needs {
    @matches(need.combination) == 1 and @translation?.source == @source
  }

  not @is_reached() or (not @is_stale() and @missing().is_empty() and @ambiguous().is_empty())
}
