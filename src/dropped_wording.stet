// Finds the wording that releasing a draft would take out of the client's table.
import ./finished_table { FinishedLine, is_in }
import ./grammar { Combination }
import ./wording { LineCombinations }

spec fn has_wording(table: [FinishedLine], id: Str, heard: Combination) -> Bool {
  any line in table { line.id == id and is_in(line.variants, heard) }
}

// Whether `dropped` lists just the wording that's in the `released` table and isn't in the `draft`.
pub spec fn is_loss(
  dropped: [LineCombinations],
  released: [FinishedLine],
  draft: [FinishedLine],
) -> Bool {
  (every line in dropped { not line.combinations.is_empty() }) and every id: Text {
    every each: Combination {
      (any line in dropped { line.id == id and line.combinations.has(each) })
        == (has_wording(released, id, each) and not has_wording(draft, id, each))
    }
  }
}

// Returns what each released line would lose to the draft, in order, if it would lose anything.
pub fn dropped_from(released: [FinishedLine], draft: [FinishedLine]) -> List<LineCombinations> {
  claim is_loss(result, released, draft)

  kept = worded_in(draft)
  var dropped = List<LineCombinations>()
  for done, line in released {
    invariant is_loss(dropped, released[..done], draft)

    combinations = line.combinations().filter(each => not kept.has((line.id, each)))
    if not combinations.is_empty() { dropped.push(LineCombinations { id: line.id, combinations }) }
  }

  dropped
}

fn worded_in(table: [FinishedLine]) -> Set<(Text, Combination)> {
  claim every id: Text {
    every each: Combination { result.has((id, each)) == has_wording(table, id, each) }
  }

  var worded = Set<(Text, Combination)>()
  for done, line in table {
    invariant every id: Text {
      every each: Combination {
        worded.has((id, each)) == has_wording(table[..done], id, each)
      }
    }

    worded.extend(line.combinations().map(each => (copy line.id, each)))
  }

  worded
}
