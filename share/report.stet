// All that a list's page is sent about its round.
import ./comparison { Comparison, LastTime }
import ./outcome { Outcome, Standing }
import ./round { Round }

// `merged` says how many suggestions were merged into each question that has any, by its id.
// `comparison` is none if no earlier round was published.
pub data Report {
  round: Round,
  outcome: Outcome,
  merged: Map<Text, Int> = Map(),
  comparison: Comparison? = none,
}

pub fn Report.has_merges(self) -> Bool { @merged.size > 0 }

pub fn Report.merged_into(self, standing: Standing) -> Int {
  @merged.get(standing.question.id) else 0
}

// Returns none if there's no comparison.
pub fn Report.last_time(self, standing: Standing) -> LastTime? {
  @comparison?.last_time.get(standing.question.id)
}
