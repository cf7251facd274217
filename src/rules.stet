// The plain simulation that claims are stated in: what one student does, a term at a time. None of
// it is compiled. Like src/model.tests, it must never share code with the lanes that it judges.
import ./degree { Degree }
import ./outline { Outline }
import ./plan { turn_of }

// `failures` is a student's luck: how often they fail each course before they pass it. `attempts`
// has a course once for each time that they've taken it.
pub spec data Record { failures: List<u8>, attempts: List<Size> }

pub spec fn Record.has_passed(self, course: Size) -> Bool {
  course < @failures.size and @attempts.count_of(course) > @failures[course]
}

pub spec fn Record.may_take(self, degree: Degree, course: Size) -> Bool {
  course < degree.courses.size
    and not @has_passed(course)
    and every need in degree.courses[course].needs { @has_passed(need) }
}

pub spec fn credits_of(degree: Degree, course: Size) -> Int {
  if course < degree.courses.size { degree.courses[course].credits } else { 0 }
}

pub spec fn total_credits(degree: Degree, courses: [Size]) -> Int {
  courses.sum(course => credits_of(degree, course))
}

// Goes down the choices, and takes every course that the student may and has room for.
pub spec fn Record.choose(self, degree: Degree, choices: [Size], limit: Int) -> [Size] {
  last = choices.last() else return []
  before = @choose(degree, choices[..choices.size - 1], limit)
  fits = total_credits(degree, before) + credits_of(degree, last) <= limit
  if @may_take(degree, last) and fits { before + [last] } else { before }
}

// Terms count from 0 here.
pub spec fn season_of(outline: Outline, term: Int) -> Size {
  claim result < outline.degree.seasons.size

  max(term, 0) % outline.degree.seasons.size
}

pub spec fn choices_in(outline: Outline, term: Int) -> [Size] {
  outline.choices[season_of(outline, term)]
}

pub spec fn limit_in(outline: Outline, term: Int) -> Int {
  outline.degree.seasons[season_of(outline, term)].credit_limit
}

// The student's record once this many terms have ended.
pub spec fn record(outline: Outline, failures: [u8], terms: Int) -> Record {
  claim result.failures == failures

  if terms <= 0 { return Record { failures, attempts: [] } }
  before = record(outline, failures, terms - 1)
  load = before.choose(outline.degree, choices_in(outline, terms - 1), limit_in(outline, terms - 1))
  Record { failures, attempts: before.attempts + load }
}

// The courses that the student takes in a term.
pub spec fn load(outline: Outline, failures: [u8], term: Int) -> [Size] {
  record(outline, failures, term)
    .choose(outline.degree, choices_in(outline, term), limit_in(outline, term))
}

pub spec fn has_graduated(outline: Outline, failures: [u8], terms: Int) -> Bool {
  every course in 0..outline.degree.courses.size {
    record(outline, failures, terms).has_passed(course)
  }
}

// How many terms it takes to graduate, or one more than the horizon if that isn't enough.
pub spec fn graduation_term(outline: Outline, failures: [u8], horizon: Int) -> Int {
  require horizon >= 0
  claim 0 <= result <= horizon + 1

  if not has_graduated(outline, failures, horizon) { return horizon + 1 }
  if horizon == 0 { 0 } else { graduation_term(outline, failures, horizon - 1) }
}

// Rules 1 and 3 of NOTES.md, and that a passed course is never taken again.
pub proof fn every_load_is_allowed(outline: Outline, failures: [u8], term: Int) {
  spec degree = outline.degree
  spec before = record(outline, failures, term)
  spec season = season_of(outline, term)
  claim every course in load(outline, failures, term) {
    course < degree.courses.size
      and degree.courses[course].taught.has(season)
      and not before.has_passed(course)
      and every need in degree.courses[course].needs { before.has_passed(need) }
  }

  claim total_credits(degree, load(outline, failures, term)) <= degree.seasons[season].credit_limit

  chooses_what_it_may(before, degree, choices_in(outline, term), limit_in(outline, term))
}

// Rule 2: however long a student is followed, only one attempt at a course can be a pass.
pub proof fn credits_are_earned_once(outline: Outline, failures: [u8], terms: Int, course: Size) {
  require course < failures.size
  claim record(outline, failures, terms).attempts.count_of(course) <= failures[course] + 1

  if terms > 0 {
    credits_are_earned_once(outline, failures, terms - 1, course)
    a_term_adds_its_load(outline, failures, terms - 1, course)
  }
}

// Rule 2: a student graduates as soon as they've passed every course, and no sooner.
pub proof fn graduates_on_passing_all(outline: Outline, failures: [u8], horizon: Int, terms: Int) {
  require 0 <= terms <= horizon
  claim has_graduated(outline, failures, terms)
    == (graduation_term(outline, failures, horizon) <= terms)

  if terms < horizon {
    graduates_on_passing_all(outline, failures, horizon - 1, terms)
  }
}

// From here on are lemmas for the proofs above, and for those of the lanes and the shortcuts.
pub proof fn chooses_what_it_may(student: Record, degree: Degree, choices: [Size], limit: Size) {
  spec chosen = student.choose(degree, choices, limit)
  claim every course in chosen { choices.has(course) and student.may_take(degree, course) }
  claim total_credits(degree, chosen) <= limit

  if choices.size > 0 {
    chooses_what_it_may(student, degree, choices[..choices.size - 1], limit)
  }
}

proof fn chooses_once(student: Record, degree: Degree, choices: [Size], limit: Int, course: Size) {
  claim student.choose(degree, choices, limit).count_of(course) <= choices.count_of(course)

  if choices.size > 0 {
    chooses_once(student, degree, choices[..choices.size - 1], limit, course)
  }
}

pub proof fn a_term_adds_its_load(outline: Outline, failures: [u8], term: Int, course: Size) {
  spec before = record(outline, failures, term)
  spec is_taken = load(outline, failures, term).has(course)

  require term >= 0

  claim record(outline, failures, term + 1).attempts.count_of(course)
    == before.attempts.count_of(course) + Int(is_taken)
  claim if is_taken {
    before.may_take(outline.degree, course) and choices_in(outline, term).has(course)
  }

  chooses_what_it_may(before, outline.degree, choices_in(outline, term), limit_in(outline, term))
  chooses_once(before, outline.degree, choices_in(outline, term), limit_in(outline, term), course)
}

pub proof fn graduating_is_final(outline: Outline, failures: [u8], terms: Int, later: Int) {
  require 0 <= terms <= later, has_graduated(outline, failures, terms)
  claim has_graduated(outline, failures, later)
  claim graduation_term(outline, failures, later) == graduation_term(outline, failures, terms)

  if terms < later { graduating_is_final(outline, failures, terms, later - 1) }
}

// The part of a term's load that comes from its first choices.
pub spec fn load_before(outline: Outline, failures: [u8], term: Int, turn: Int) -> [Size] {
  opaque
  choices = choices_in(outline, term)
  record(outline, failures, term)
    .choose(outline.degree, choices[..max(0, min(turn, choices.size))], limit_in(outline, term))
}

pub spec fn room_at(outline: Outline, failures: [u8], term: Int, turn: Int) -> Int {
  limit_in(outline, term)
    - total_credits(outline.degree, load_before(outline, failures, term, turn))
}

// Whether the course is a choice in that term, and fits when its turn comes.
pub spec fn has_room_for(outline: Outline, failures: [u8], term: Int, course: Size) -> Bool {
  turn = turn_of(choices_in(outline, term), course)
  turn < choices_in(outline, term).size
    and credits_of(outline.degree, course) <= room_at(outline, failures, term, turn)
}

pub spec fn takes(outline: Outline, failures: [u8], term: Int, course: Size) -> Bool {
  has_room_for(outline, failures, term, course)
    and record(outline, failures, term).may_take(outline.degree, course)
}

pub proof fn a_turn_adds_its_course(outline: Outline, failures: [u8], term: Int, turn: Int) {
  require 0 <= turn < choices_in(outline, term).size

  spec course = choices_in(outline, term)[turn]
  spec before = load_before(outline, failures, term, turn)
  claim turn_of(choices_in(outline, term), course) == turn, course < outline.degree.courses.size
  claim load_before(outline, failures, term, turn + 1)
    == if takes(outline, failures, term, course) { before + [course] } else { before }

  plan.each_choice_has_one_turn(outline, season_of(outline, term))
}

pub proof fn loads_have_what_is_taken(
  outline: Outline,
  failures: [u8],
  term: Int,
  turn: Int,
  course: Size,
) {
  require 0 <= turn <= choices_in(outline, term).size
  claim load_before(outline, failures, term, turn).has(course)
    == (turn_of(choices_in(outline, term), course) < turn
      and takes(outline, failures, term, course))

  if turn == 0 { return }
  loads_have_what_is_taken(outline, failures, term, turn - 1, course)
  a_turn_adds_its_course(outline, failures, term, turn - 1)
}

// Whether the prerequisite at this position is all that keeps the student from the course.
pub spec fn is_held_back(
  outline: Outline,
  failures: [u8],
  term: Int,
  course: Size,
  position: Size,
) -> Bool {
  opaque
  student = record(outline, failures, term)
  course < outline.degree.courses.size
    and position < outline.degree.courses[course].needs.size
    and has_room_for(outline, failures, term, course)
    and not student.has_passed(course)
    and every at, need in outline.degree.courses[course].needs {
      student.has_passed(need) == (at != position)
    }
}

pub proof fn a_term_adds_what_is_taken(outline: Outline, failures: [u8], term: Int, course: Size) {
  require term >= 0
  claim record(outline, failures, term + 1).attempts.count_of(course)
    == record(outline, failures, term).attempts.count_of(course)
      + Int(takes(outline, failures, term, course))

  a_term_adds_its_load(outline, failures, term, course)
  loads_have_what_is_taken(outline, failures, term, choices_in(outline, term).size, course)
}

pub proof fn graduates_in_the_last_busy_term(outline: Outline, failures: [u8], term: Int) {
  require term >= 0
  claim if has_graduated(outline, failures, term + 1) {
    if load(outline, failures, term).size > 0 {
      graduation_term(outline, failures, term + 1) == term + 1
    } else {
      has_graduated(outline, failures, term)
        and graduation_term(outline, failures, term + 1) == graduation_term(outline, failures, term)
    }
  }

  if load(outline, failures, term).size > 0 {
    a_term_adds_its_load(outline, failures, term, load(outline, failures, term)[0])
  }
}

pub proof fn graduates_are_not_held_back(outline: Outline, failures: [u8], terms: Int) {
  require terms >= 0, has_graduated(outline, failures, terms)
  claim every term: Size {
    every course: Size {
      every position: Size {
        term < terms or not is_held_back(outline, failures, term, course, position)
      }
    }
  } by {
    graduating_is_final(outline, failures, terms, term)
  }
}
