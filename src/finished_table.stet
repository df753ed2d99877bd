// The table that a release stores and a client fetches, and how it's made from a chapter's lines.
import json { Json }
import server/store
import ./grammar { all_combinations, Combination }
import ./survey { is_needed, Need }
import ./wording { DraftLine }

// A variant as it's released, with just the reachable combinations that select it.
pub data FinishedVariant { combinations: List<Combination>, text: Text }

// `source` is the text that the variants translate, which early releases didn't record.
pub data FinishedLine { id: Text, variants: List<FinishedVariant>, source: Text? = none }

// The text is stored, but is no part of a table or of its digest.
pub FinishedLine is store.Row
pub FinishedLine is Json { skip source }

// What a chapter's last release has for one of its lines.
pub type Released = no_release | left_out | included(FinishedLine)

pub spec fn is_in(variants: [FinishedVariant], combination: Combination) -> Bool {
  variants.any(variant => variant.combinations.has(combination))
}

pub fn FinishedLine.combinations(self) -> List<Combination> {
  claim every each: Combination { result.has(each) == is_in(@variants, each) }

  all_combinations.filter(each => @variants.any(variant => variant.combinations.has(each)))
}

// Each reachable combination selects exactly one variant, and any other selects none.
spec fn selects_one(finished: FinishedLine, needs: [Need]) -> Bool {
  every each: Combination {
    finished.variants.count(variant => variant.combinations.has(each))
      == if is_needed(needs, each) { 1 } else { 0 }
  }
}

// Nobody hears words that were written for someone else, or for another text. Words that nobody
// hears stay a draft.
spec fn is_as_translated(finished: FinishedLine, line: DraftLine) -> Bool {
  finished.id == line.id
    and finished.source == line.source
    and line.translation?.source == line.source
    and every variant in finished.variants {
      not variant.combinations.is_empty() and any written in line.variants() {
        written.text == variant.text and every each in variant.combinations { written.covers(each) }
      }
    }
}

// Whether `finished` has just the reachable lines, in order, each as above.
pub spec fn is_wording_for(finished: [FinishedLine], lines: [DraftLine]) -> Bool {
  reachable = lines.filter(line => not line.needs.is_empty())
  finished.size == reachable.size and every i, line in reachable {
    selects_one(finished[i], line.needs) and is_as_translated(finished[i], line)
  }
}

// Returns the wording of a chapter's reachable lines, or none unless all of them are ready.
pub fn finish(lines: [DraftLine]) -> List<FinishedLine>? {
  claim (result is not none) == every line in lines { line.is_ready() }
  claim if result is some(finished) { is_wording_for(finished, lines) }

  if not lines.all(line => line.is_ready()) { return none }
  lines.filter(line => line.is_reached()).map(line => finish_line(line))
}

fn finish_line(line: DraftLine) -> FinishedLine {
  claim if line.is_ready() and line.is_reached() {
    selects_one(result, line.needs) and is_as_translated(result, line)
  }

  needed = line.combinations()
  var variants = List<FinishedVariant>()
  for done, variant in line.variants() {
    invariant every each: Combination {
      variants.count(kept => kept.combinations.has(each))
        == if needed.has(each) {
          line.variants()[..done].count(written => written.covers(each))
        } else {
          0
        }
    }

    combinations = needed.filter(each => variant.covers(each))
    if not combinations.is_empty() {
      variants.push(FinishedVariant { combinations, text: variant.text })
    }
  }

  FinishedLine { id: line.id, variants, source: line.source }
}

// Whether the table has this line once, and the combination selects one of its variants.
pub spec fn has_one_wording(table: [FinishedLine], id: Str, heard: Combination) -> Bool {
  table.count(line => line.id == id) == 1 and any line in table {
    line.id == id and line.variants.count(variant => variant.combinations.has(heard)) == 1
  }
}

pub proof fn words_each_need(
  table: [FinishedLine],
  lines: [DraftLine],
  id: Text,
  heard: Combination,
) {
  require is_wording_for(table, lines), lines.count(line => line.id == id) <= 1
  require any line in lines { line.id == id and is_needed(line.needs, heard) }
  claim has_one_wording(table, id, heard)

  spec reachable = lines.filter(line => not line.needs.is_empty())
  prove table.count(line => line.id == id) == reachable.count(line => line.id == id)
}
