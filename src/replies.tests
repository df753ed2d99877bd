// Reads the server's replies, for the tests that compare them with a model.
import json { Json }
import server/scenarios { Reply }
import ./finished_table { FinishedLine }
import ./grammar { Combination }

// The part of a line's report that a model can work out.
pub data Report is Json {
  id: Text,
  source: Text,
  status: Text,
  missing: List<Combination>,
  ambiguous: List<Combination>,
  flagged: List<Combination>,
}

data Listed is Json { lines: List<Report> }

pub fn reports_in(listed: Reply) -> List<Report> { json.decode<Listed>(listed.body).lines }

data Fetched is Json { lines: List<FinishedLine> }

// Returns the lines of a table or a draft.
pub fn lines_in(table: Reply) -> List<FinishedLine> { json.decode<Fetched>(table.body).lines }
