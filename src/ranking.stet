// Decides what to simulate, and puts the results in order.
import ./change { Change }
import ./cohort { Cohort }
import ./degree { Degree }
import ./saving { Saving }

pub type RowCount = Int where 1 <= it
pub data Outcome { changes: List<Change>, saving: Saving }

// The greatest saving comes first, and ties keep their order.
pub fn rank(proposals: [List<Change>], degree: Degree, cohort: Cohort) -> List<Outcome> {
  savings = cohort.savings(degree, proposals)
  List
    .filled_by(proposals.size, at => Outcome { changes: proposals[at], saving: savings[at] })
    .sorted_by(outcome => -outcome.saving.terms)
}

// The single changes that save the most time. It leaves out those that save none.
pub fn best_changes(degree: Degree, cohort: Cohort, top: RowCount) -> List<Outcome> {
  proposals = change.candidates(degree).map(candidate => List.filled(1, candidate))
  rank(proposals, degree, cohort).first_items(top).filter(outcome => outcome.saving.terms > 0)
}
