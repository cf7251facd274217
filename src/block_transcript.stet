// Reads one student's courses and results from their lane.
part of block

pub data Attempt { course: Size, is_passed: Bool }

// The courses that one student takes in each term. It watches the same steps that
// `graduation_terms` takes, so its claim and the tests are about what the lanes really do.
pub fn Block.transcript(
  edit self,
  plan: Plan,
  horizon: Horizon,
  lane: Lane,
) -> List<List<Attempt>> {
  require @term == 0
  spec outline = plan.source.outline
  claim every failures: List<u8> {
    if (old self).follows(outline, Student { lane, failures }) {
      result.size == min(graduation_term(outline, failures, horizon), horizon)
        and are_loads(result, outline, failures)
    }
  }

  var terms = List<List<Attempt>>(), marks = @marks(lane)
  while @term < horizon and @unfinished(plan).has(lane) {
    invariant terms.size == @term, @term <= horizon, @are_marks(marks, lane)
    invariant every failures: List<u8> {
      if (old self).follows(outline, Student { lane, failures }) {
        @follows(outline, Student { lane, failures })
          and are_loads(terms, outline, failures)
          and (@term == 0 or not has_graduated(outline, failures, @term - 1))
      }
    }

    spec start = self
    _ = @run_until(@term + 1, plan)
    before = replace(edit marks, @marks(lane))
    load = attempts_between(before, marks)
    prove every failures: List<u8> {
      if start.follows(outline, Student { lane, failures }) {
        is_load(load, outline, failures, start.term)
          and not has_graduated(outline, failures, start.term)
      }
    } by {
      marks_show_the_load(start, self, before, marks, load, outline, Student { lane, failures })
    }

    terms.push(load)
  }

  prove every failures: List<u8> {
    if (old self).follows(outline, Student { lane, failures }) {
      @term == min(graduation_term(outline, failures, horizon), horizon)
    }
  } by {
    rules.graduates_on_passing_all(outline, failures, horizon, max(@term - 1, 0))
  }

  terms
}

pub spec fn are_loads(terms: [List<Attempt>], outline: Outline, failures: [u8]) -> Bool {
  every term, load in terms { is_load(load, outline, failures, term) }
}

// Lists the plain simulation's courses for that term, once each, with their results.
pub spec fn is_load(load: [Attempt], outline: Outline, failures: [u8], term: Int) -> Bool {
  opaque
  plain = rules.load(outline, failures, term)
  are_in_order(load)
    and (every course in plain {
      any attempt in load { attempt.course == course }
    })
    and every attempt in load {
      plain.has(attempt.course)
        and attempt.is_passed == record(outline, failures, term + 1).has_passed(attempt.course)
    }
}

spec fn are_in_order(load: [Attempt]) -> Bool {
  every at in 1..load.size { load[at - 1].course < load[at].course }
}

// Each attempt changes a course's mark, since it flips the lowest digit of the failures left.
type Mark = passed | even | odd

fn Block.marks(self, lane: Lane) -> List<Mark> {
  claim @are_marks(result, lane)

  List.filled_by(@course_count, course => {
    rows = @rows_of(course)
    if not rows[to_pass].has(lane) {
      Mark.passed
    } else if rows[low_failures].has(lane) {
      :odd
    } else {
      :even
    }
  })
}

fn attempts_between(before: [Mark], after: [Mark]) -> List<Attempt> {
  claim are_changes(result, before, after, after.size)

  var load = List<Attempt>()
  for course, mark in after {
    if mark != before[course] { load.push(Attempt { course, is_passed: mark is :passed }) }
  }

  load
}
