// Decides what to simulate, and puts the results in order.
import ./change { Change }
import ./cohort { Cohort, Graduations }
import ./degree { Degree }
import ./saving { Saving }

pub type RowCount = Int where 1 <= it
pub data Outcome { changes: List<Change>, saving: Saving }

// The greatest saving comes first, and ties keep their order.
pub fn rank(proposals: [List<Change>], savings: [Saving]) -> List<Outcome> {
  List
    .filled_by(proposals.size, at => Outcome { changes: proposals[at], saving: savings[at] })
    .sorted_by(outcome => -outcome.saving.terms)
}

// The time that a course costs, as what would be saved without each of its two kinds of delay.
pub data Bottleneck {
  course: Size,
  timetable: Saving,  // If it were taught every term.
  failing: Saving,    // If nobody failed it.
  both: Saving,
}

// That isn't always `both`, since another offering can lead students to take a worse load.
fn Bottleneck.largest_cost(self) -> Int { max(@both.terms, max(@timetable.terms, @failing.terms)) }

spec fn Bottleneck.costs_at_least(self, terms: Int) -> Bool {
  @timetable.terms >= terms or @failing.terms >= terms or @both.terms >= terms
}

// The courses that cost the most time, and the single changes that save the most. Both leave out
// what saves none.
pub data Findings {
  graduations: Graduations,
  bottlenecks: List<Bottleneck>,
  best_changes: List<Outcome>,
}

// It's quicker to ask everything in one survey than to find the worst courses first, since most of
// a course's proposals share their trials with the candidates.
pub fn Findings.of(degree: Degree, cohort: Cohort, top: RowCount) -> Findings {
  candidates = change.candidates(degree).map(candidate => List.filled(1, candidate))
  var proposals = copy candidates
  for course in 0..degree.courses.size {
    (timetable, failing) = (every_term(course, degree), all_pass(course))
    proposals.extend([timetable, failing, timetable + failing])
  }

  survey = cohort.survey(degree, proposals)
  ranked = rank(candidates, survey.savings[..candidates.size])
  Findings {
    graduations: survey.graduations,
    bottlenecks: worst_courses(survey.savings[candidates.size..], top),
    best_changes: ranked.first_items(top).filter(outcome => outcome.saving.terms > 0),
  }
}

// Takes three savings for each course, in a Bottleneck's order.
fn worst_courses(savings: [Saving], top: RowCount) -> List<Bottleneck> {
  require savings.size % 3 == 0

  // No delay is hidden: its course is listed, unless the list is full of courses that cost as much.
  claim every at, saving in savings {
    saving.terms <= 0
      or (any row in result { row.course == at / 3 })
      or (result.size == top and every row in result { row.costs_at_least(saving.terms) })
  }

  // No course is blamed for nothing, or for another's delays.
  claim every row in result {
    row.costs_at_least(1)
      and 3 * row.course + 2 < savings.size
      and row.timetable == savings[3 * row.course]
      and row.failing == savings[3 * row.course + 1]
      and row.both == savings[3 * row.course + 2]
  }

  var costly = List<Bottleneck>()
  for course in 0..savings.size / 3 {
    invariant every at in 0..3 * course {
      savings[at].terms <= 0 or any row in costly {
        row.course == at / 3 and row.largest_cost() >= savings[at].terms
      }
    }

    own = savings[3 * course..]
    bottleneck = Bottleneck { course, timetable: own[0], failing: own[1], both: own[2] }
    if bottleneck.largest_cost() > 0 { costly.push(bottleneck) }
  }

  costly.sort_by(bottleneck => -bottleneck.largest_cost())
  costly.truncate(top)
  costly
}

fn every_term(course: Size, degree: Degree) -> List<Change> {
  var offers = List<Change>()
  for season in 0..degree.seasons.size {
    if not degree.courses[course].taught.has(season) { offers.push(:offer(course, season)) }
  }

  offers
}

fn all_pass(course: Size) -> List<Change> { [:pass(100, course)] }
