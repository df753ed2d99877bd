// What a line keeps when another's variants are copied to it, and the flags that it then has.
import ./flags { flagged, is_unchanged_since, is_unchecked }
import ./survey { is_needed }
import ./wording { DraftLine, Translation }

// Returns what the line keeps when it's given another's variants. They still translate the
// original's text, and count as checked only for the combinations that they were saved for.
pub fn copy_of(line: DraftLine, original: Translation) -> Translation {
  spec copied = DraftLine { ..line, translation: Frozen.of(result) }

  claim result.source == original.source and result.variants == original.variants
  claim result.saved_for() == original.saved_for()
  claim every each in result.checked_here {
    original.saved_for().has(each) and is_needed(line.needs, each)
  }

  // A copy isn't released for a text that nobody translated.
  claim if copied.is_reached() and copied.is_ready() { original.source == line.source }

  // Unless it has the wording and the text of the last release, it keeps each of the line's flags,
  // and flags all who would hear words that weren't saved for them.
  claim if not (line.released is :included(released) and is_unchanged_since(copied, released)) {
    every need in line.needs {
      if flagged(line).has(need.combination) or not original.saved_for().has(need.combination) {
        flagged(copied).has(need.combination)
      }
    }
  }

  // It flags nobody else.
  claim every each in flagged(copied) {
    flagged(line).has(each) or not original.saved_for().has(each)
  }

  // A flag that waits for the line's translator has to outlast the copy, so it stays unchecked. Any
  // other, such as all of an untranslated line's, is there only because the last release lacks the
  // combination. It stays until the next release, whatever the copy records.
  unseen = flagged(line).filter(each => is_unchecked(line, each))
  saved_for = original.saved_for()
  checked_here = line.combinations().filter(each => saved_for.has(each) and not unseen.has(each))
  Translation { ..original, checked_here, original_saved_for: saved_for }
}

// A copy through another line gives the same as a copy straight from the original, whatever that
// other line is like. So the same goes for any number of lines in between.
pub proof fn copies_alike(original: Translation, middle: DraftLine, last: DraftLine) {
  claim copy_of(last, copy_of(middle, original)) == copy_of(last, original)
}
