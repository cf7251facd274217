// The plain simulation that claims are stated in: what one student does, a term at a time. None of
// it is compiled. Like src/model.tests, it must never share code with the lanes that it judges.
part proofs/electives, proofs/records, proofs/turns

import ./degree {
  Choice, Course, Degree, brought_in, group_size, has_no_dead_end, is_ever_open, is_in_first,
  named_in, stays_in_reach,
}
import ./outline { Outline }

// `failures` is a student's luck: how often they fail each course before they pass it. `attempts`
// has a course once for each time that they've taken it.
pub spec data Record { is_brought: List<Bool>, failures: List<u8>, attempts: List<Size> }

// For each course, whether a student has passed it before the first term.
pub spec fn on_arrival(degree: Degree) -> [Bool] {
  opaque

  claim result.size == degree.courses.size
  claim every at, course in degree.courses { result[at] == course.is_brought }

  degree.courses.map(course => course.is_brought)
}

pub spec fn Record.brings(self, course: Size) -> Bool {
  course < @is_brought.size and @is_brought[course]
}

pub spec fn Record.has_passed(self, course: Size) -> Bool {
  @brings(course) or (course < @failures.size and @attempts.count_of(course) > @failures[course])
}

pub spec fn Record.may_take(self, degree: Degree, course: Size) -> Bool {
  course < degree.courses.size
    and not @has_passed(course)
    and @meets_all(degree.courses[course].needs_one_of)
    and every need in degree.courses[course].needs { @has_passed(need) }
}

pub spec fn Record.meets_all(self, needs_one_of: [Choice]) -> Bool {
  every choice in needs_one_of {
    any option in choice { @has_passed(option) }
  }
}

pub spec fn is_brought(degree: Degree, course: Size) -> Bool {
  course < degree.courses.size and degree.courses[course].is_brought
}

pub spec fn group_of(degree: Degree, course: Size) -> Size? {
  if course < degree.courses.size { degree.courses[course].group } else { none }
}

// How many of a group's electives the student has passed, among the degree's first `end` courses.
pub spec fn Record.passes_in(self, degree: Degree, group: Size, end: Size) -> Int {
  claim result >= 0

  if end == 0 { return 0 }
  @passes_in(degree, group, end - 1)
    + Int(group_of(degree, end - 1) == group and @has_passed(end - 1))
}

pub spec fn electives_in(degree: Degree, group: Size, courses: [Size]) -> Int {
  courses.count(course => group_of(degree, course) == group)
}

// A group's count, less its electives that the student has passed or has in this load.
pub spec fn Record.quota(self, degree: Degree, group: Size, chosen: [Size]) -> Int {
  count = if group < degree.groups.size { degree.groups[group].count } else { 0 }
  count - @passes_in(degree, group, degree.courses.size) - electives_in(degree, group, chosen)
}

pub spec fn Record.has_quota_for(self, degree: Degree, course: Size, chosen: [Size]) -> Bool {
  if group_of(degree, course) is some(group) { @quota(degree, group, chosen) > 0 } else { true }
}

// Has passed every required course, and each group's count.
pub spec fn Record.completes(self, degree: Degree) -> Bool {
  (every at, course in degree.courses { course.group is not none or @has_passed(at) })
    and every at, group in degree.groups {
      @passes_in(degree, at, degree.courses.size) >= group.count
    }
}

pub spec fn credits_of(degree: Degree, course: Size) -> Int {
  if course < degree.courses.size { degree.courses[course].credits } else { 0 }
}

pub spec fn total_credits(degree: Degree, courses: [Size]) -> Int {
  courses.sum(course => credits_of(degree, course))
}

// Goes down the lineup, and takes every course that the student may and has room for, in the
// term and in its group.
pub spec fn Record.choose(self, degree: Degree, lineup: [Size], limit: Int) -> [Size] {
  last = lineup.last() else return []
  before = @choose(degree, lineup[..lineup.size - 1], limit)
  fits = total_credits(degree, before) + credits_of(degree, last) <= limit
  if @may_take(degree, last) and fits and @has_quota_for(degree, last, before) {
    before + [last]
  } else {
    before
  }
}

// Terms count from 0 here.
pub spec fn season_of(outline: Outline, term: Int) -> Size {
  claim result < outline.degree.seasons.size

  max(term, 0) % outline.degree.seasons.size
}

pub spec fn lineup_in(outline: Outline, term: Int) -> [Size] {
  outline.lineups[season_of(outline, term)]
}

pub spec fn limit_in(outline: Outline, term: Int) -> Int {
  outline.degree.seasons[season_of(outline, term)].credit_limit
}

// The student's record once this many terms have ended.
pub spec fn record(outline: Outline, failures: [u8], terms: Int) -> Record {
  claim result.failures == failures, result.is_brought == on_arrival(outline.degree)

  if terms <= 0 {
    return Record { is_brought: on_arrival(outline.degree), failures, attempts: [] }
  }

  before = record(outline, failures, terms - 1)
  load = before.choose(outline.degree, lineup_in(outline, terms - 1), limit_in(outline, terms - 1))
  Record { ..before, attempts: before.attempts + load }
}

// The courses that the student takes in a term.
pub spec fn load(outline: Outline, failures: [u8], term: Int) -> [Size] {
  record(outline, failures, term)
    .choose(outline.degree, lineup_in(outline, term), limit_in(outline, term))
}

pub spec fn has_graduated(outline: Outline, failures: [u8], terms: Int) -> Bool {
  record(outline, failures, terms).completes(outline.degree)
}

// How many terms it takes to graduate, or one more than the horizon if that isn't enough.
pub spec fn graduation_term(outline: Outline, failures: [u8], horizon: Int) -> Int {
  require horizon >= 0
  claim 0 <= result <= horizon + 1

  if not has_graduated(outline, failures, horizon) { return horizon + 1 }
  if horizon == 0 { 0 } else { graduation_term(outline, failures, horizon - 1) }
}

// Rules 1, 2 and 3 of NOTES.md: a student takes only what they're allowed to.
pub proof fn every_load_is_allowed(outline: Outline, failures: [u8], term: Int) {
  spec degree = outline.degree
  spec before = record(outline, failures, term)
  spec season = season_of(outline, term)
  claim every course in load(outline, failures, term) {
    course < degree.courses.size
      and degree.courses[course].taught.has(season)
      and not before.has_passed(course)
      and (every need in degree.courses[course].needs { before.has_passed(need) })
      and every choice in degree.courses[course].needs_one_of {
        any option in choice { before.has_passed(option) }
      }
  }

  claim total_credits(degree, load(outline, failures, term)) <= degree.seasons[season].credit_limit

  chooses_what_it_may(before, degree, lineup_in(outline, term), limit_in(outline, term))
}

// Rule 2: however long a student is followed, only one attempt at a course can be a pass.
pub proof fn credits_are_earned_once(outline: Outline, failures: [u8], terms: Int, course: Size) {
  require course < failures.size
  claim record(outline, failures, terms).attempts.count_of(course) <= failures[course] + 1

  if terms > 0 {
    credits_are_earned_once(outline, failures, terms - 1, course)
    a_term_adds_its_load(outline, failures, terms - 1, course)
  }
}

// Rule 7: a student graduates as soon as they've passed every required course and each group's
// count, and no sooner.
pub proof fn graduates_on_passing_all(outline: Outline, failures: [u8], horizon: Int, terms: Int) {
  require 0 <= terms <= horizon
  claim has_graduated(outline, failures, terms)
    == (graduation_term(outline, failures, horizon) <= terms)

  if terms < horizon {
    graduates_on_passing_all(outline, failures, horizon - 1, terms)
    if has_graduated(outline, failures, terms) {
      graduating_is_final(outline, failures, terms, horizon)
    }
  }
}

// Rule 7: nobody passes more of a group's electives than its count, or graduates with fewer.
pub proof fn groups_are_filled_exactly(outline: Outline, failures: [u8], terms: Int, group: Size) {
  require group < outline.degree.groups.size

  spec degree = outline.degree
  spec passes = record(outline, failures, terms).passes_in(degree, group, degree.courses.size)
  claim passes <= degree.groups[group].count
  claim if has_graduated(outline, failures, terms) { passes == degree.groups[group].count }

  if terms <= 0 { return }

  groups_are_filled_exactly(outline, failures, terms - 1, group)
  a_term_keeps_to_the_quota(outline, failures, terms - 1, group)
}

// Rule 8: until they graduate, a student takes some course within the next year.
pub proof fn nobody_is_stuck(outline: Outline, failures: [u8], term: Int) {
  require term >= 0, not has_graduated(outline, failures, term)
  claim is_busy_within(outline.degree.seasons.size, outline, failures, term)

  student = record(outline, failures, term)
  something_is_ready(student, outline.degree)
  prove every course in 0..outline.degree.courses.size {
    if student.is_ready_for(outline.degree, course) {
      is_busy_within(outline.degree.seasons.size, outline, failures, term)
    }
  } by {
    a_ready_course_comes_around(outline, failures, term, course)
  }
}

// Rule 2: a course that a student arrived with is passed from the start, and is in no term's load.
pub proof fn nobody_takes_what_they_brought(outline: Outline, failures: [u8], term: Int) {
  claim every at, course in outline.degree.courses {
    if course.is_brought {
      record(outline, failures, term).has_passed(at) and not load(outline, failures, term).has(at)
    }
  }

  every_load_is_allowed(outline, failures, term)
}

// Urgency may leave out a group that's full on arrival, since nobody ever takes its electives.
pub proof fn nobody_takes_from_a_full_group(
  outline: Outline,
  failures: [u8],
  term: Int,
  group: Size,
) {
  spec degree = outline.degree

  require group < degree.groups.size,
    brought_in(degree.courses, group) >= degree.groups[group].count

  claim electives_in(degree, group, load(outline, failures, term)) == 0

  student = record(outline, failures, term)
  groups_are_filled_exactly(outline, failures, term, group)
  chooses_within_the_quota(
    student,
    degree,
    lineup_in(outline, term),
    limit_in(outline, term),
    group,
  )
}

// Nobody is given a course that they didn't bring, or a degree without studying for it.
pub proof fn credit_covers_no_more(outline: Outline, failures: [u8]) {
  claim every at, course in outline.degree.courses {
    record(outline, failures, 0).has_passed(at) == course.is_brought
  }

  claim not has_graduated(outline, failures, 0)

  degree = outline.degree
  prove every group in 0..degree.groups.size {
    record(outline, failures, 0).passes_in(degree, group, degree.courses.size)
      == brought_in(degree.courses, group)
  }
}

pub spec fn is_busy_within(terms: Int, outline: Outline, failures: [u8], from: Int) -> Bool {
  any term in from..from + terms { load(outline, failures, term).size > 0 }
}
