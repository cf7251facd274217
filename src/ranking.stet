// Decides what to simulate, and puts the results in order.
import ./change { Change }
import ./cohort { Cohort }
import ./degree { Degree }
import ./saving { Saving }

pub type RowCount = Int where 1 <= it
pub data Outcome { changes: List<Change>, saving: Saving }

// The greatest saving comes first, and ties keep their order.
pub fn rank(proposals: [List<Change>], degree: Degree, cohort: Cohort) -> List<Outcome> {
  savings = cohort.savings(degree, proposals)
  List
    .filled_by(proposals.size, at => Outcome { changes: proposals[at], saving: savings[at] })
    .sorted_by(outcome => -outcome.saving.terms)
}

// The single changes that save the most time. It leaves out those that save none.
pub fn best_changes(degree: Degree, cohort: Cohort, top: RowCount) -> List<Outcome> {
  proposals = change.candidates(degree).map(candidate => List.filled(1, candidate))
  rank(proposals, degree, cohort).first_items(top).filter(outcome => outcome.saving.terms > 0)
}

// The time that a course costs, as what would be saved without each of its two kinds of delay.
pub data Bottleneck {
  course: Size,
  timetable: Saving,  // If it were taught every term.
  failing: Saving,    // If nobody failed it.
  both: Saving,
}

// The courses that cost the most time. It leaves out those that cost none.
pub fn bottlenecks(degree: Degree, cohort: Cohort, top: RowCount) -> List<Bottleneck> {
  all_courses = List.filled_by(degree.courses.size, course => course)
  both =
    cohort.savings(degree, all_courses.map(course => every_term(course, degree) + all_pass(course)))
  worst = all_courses
    .filter(course => both[course].terms > 0)
    .sorted_by(course => -both[course].terms)
    .first_items(top)

  timetable = cohort.savings(degree, worst.map(course => every_term(course, degree)))
  failing = cohort.savings(degree, worst.map(course => all_pass(course)))
  List.filled_by(worst.size, at => {
    course = worst[at]
    Bottleneck { course, timetable: timetable[at], failing: failing[at], both: both[course] }
  })
}

fn every_term(course: Size, degree: Degree) -> List<Change> {
  List.filled_by(degree.seasons.size, season => Change.offer(course, season))
}

fn all_pass(course: Size) -> List<Change> { [:pass(100, course)] }
