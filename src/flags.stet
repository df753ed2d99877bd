// The rule on flags, which mark the combinations that are new to a line.
import ./finished_table { FinishedLine, is_in }
import ./grammar { Combination }
import ./survey { is_needed }
import ./wording { DraftLine, LineCombinations }

// The reachable combinations that are new since the chapter's last release, or new since the line
// was translated, unless that wording has been released for the same text. A general variant may
// happen to cover one, but nobody has yet checked that it suits.
pub fn flagged(line: DraftLine) -> List<Combination> {
  claim every each: Combination {
    result.has(each)
      == (is_needed(line.needs, each) and match line.released {
        :left_out => true
        :included(released) if not is_in(released.variants, each) => true
        :included(released) if is_unchanged_since(line, released) => false
        else => line.translation is some(translation) and not translation.checked_here.has(each)
      })
  }

  // Without a flag, nobody is given words that no one chose for them. Either the translator knew of
  // them, or a reviewer released the line for them just as it's worded now, and for the same text.
  claim every each: Combination {
    if is_needed(line.needs, each)
        and not result.has(each)
        and line.translation is some(translation) {
      translation.checked_here.has(each)
        or (line.released is :included(released)
          and is_in(released.variants, each)
          and is_unchanged_since(line, released))
    }
  }

  line.combinations().filter(each => match line.released {
    :no_release => is_unchecked(line, each)
    :left_out => true
    :included(released) => released.variants.all(variant => not variant.combinations.has(each))
      or (is_unchecked(line, each) and not is_unchanged_since(line, released))
  })
}

// Whether the line has been translated, but not with this combination in view. A line that has
// never been translated has no wording to check.
pub fn is_unchecked(line: DraftLine, combination: Combination) -> Bool {
  line.translation is some(translation) and not translation.checked_here.has(combination)
}

// Whether everyone who was given the released line would still get the same words, as a translation
// of the same text.
pub fn is_unchanged_since(line: DraftLine, released: FinishedLine) -> Bool {
  claim result
    == (not (released.source is some(text) and line.translation?.source != text)
      and every variant in released.variants {
        every each in variant.combinations {
          line.matches(each) == 1 and any written in line.variants() {
            not written.rules_out(each) and written.text == variant.text
          }
        }
      })

  (released.source is none or released.source == line.translation?.source)
    and released.variants.all(
      variant => variant.combinations.all(each => selects(line, each, variant.text))
    )
}

fn selects(line: DraftLine, combination: Combination, text: Str) -> Bool {
  line.matches(combination) == 1
    and line.variants().any(variant => variant.covers(combination) and variant.text == text)
}

// Returns the flags of those lines that have any, in order.
pub fn flags_of(lines: [DraftLine]) -> List<LineCombinations> {
  lines
    .map(line => LineCombinations { id: line.id, combinations: flagged(line) })
    .filter(flag => not flag.combinations.is_empty())
}
