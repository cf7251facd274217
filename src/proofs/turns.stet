// Takes a term of the plain simulation one turn of its lineup at a time, as the proofs of the lanes
// and the shortcuts need to.
part of rules

// A course's position in the lineup, or the lineup's end if it isn't there.
pub spec fn turn_of(lineup: [Size], course: Size) -> Int {
  opaque

  claim 0 <= result <= lineup.size, result == lineup.size or lineup[result] == course

  lineup.find(course) else lineup.size
}

pub proof fn each_course_has_one_turn(outline: Outline, season: Size) {
  require season < outline.lineups.size

  spec lineup = outline.lineups[season]
  claim every turn, course in lineup {
    turn_of(lineup, course) == turn and course < outline.degree.courses.size
  } by {
    count_of_concat(lineup[..turn], lineup[turn..], course)
  }
}

// The part of a term's load that comes from its lineup before that turn.
pub spec fn load_before(outline: Outline, failures: [u8], term: Int, turn: Int) -> [Size] {
  opaque
  lineup = lineup_in(outline, term)
  record(outline, failures, term)
    .choose(outline.degree, lineup[..max(0, min(turn, lineup.size))], limit_in(outline, term))
}

pub spec fn room_at(outline: Outline, failures: [u8], term: Int, turn: Int) -> Int {
  limit_in(outline, term)
    - total_credits(outline.degree, load_before(outline, failures, term, turn))
}

pub spec fn quota_at(outline: Outline, failures: [u8], term: Int, turn: Int, group: Size) -> Int {
  record(outline, failures, term)
    .quota(outline.degree, group, load_before(outline, failures, term, turn))
}

// Whether the course is open in that term, and fits the load and its group when its turn comes.
pub spec fn has_room_for(outline: Outline, failures: [u8], term: Int, course: Size) -> Bool {
  turn = turn_of(lineup_in(outline, term), course)
  turn < lineup_in(outline, term).size
    and credits_of(outline.degree, course) <= room_at(outline, failures, term, turn)
    and record(outline, failures, term)
      .has_quota_for(outline.degree, course, load_before(outline, failures, term, turn))
}

pub spec fn takes(outline: Outline, failures: [u8], term: Int, course: Size) -> Bool {
  has_room_for(outline, failures, term, course)
    and record(outline, failures, term).may_take(outline.degree, course)
}

pub proof fn a_turn_adds_its_course(outline: Outline, failures: [u8], term: Int, turn: Int) {
  require 0 <= turn < lineup_in(outline, term).size

  spec course = lineup_in(outline, term)[turn]
  spec before = load_before(outline, failures, term, turn)
  claim turn_of(lineup_in(outline, term), course) == turn, course < outline.degree.courses.size
  claim load_before(outline, failures, term, turn + 1)
    == if takes(outline, failures, term, course) { before + [course] } else { before }

  each_course_has_one_turn(outline, season_of(outline, term))
}

pub proof fn loads_have_what_is_taken(
  outline: Outline,
  failures: [u8],
  term: Int,
  turn: Int,
  course: Size,
) {
  require 0 <= turn <= lineup_in(outline, term).size
  claim load_before(outline, failures, term, turn).has(course)
    == (turn_of(lineup_in(outline, term), course) < turn and takes(outline, failures, term, course))

  if turn == 0 { return }
  loads_have_what_is_taken(outline, failures, term, turn - 1, course)
  a_turn_adds_its_course(outline, failures, term, turn - 1)
}

// Whether the single prerequisite at this position is all that keeps the student from the course.
pub spec fn is_held_back(
  outline: Outline,
  failures: [u8],
  term: Int,
  course: Size,
  position: Size,
) -> Bool {
  opaque
  student = record(outline, failures, term)
  course < outline.degree.courses.size
    and position < outline.degree.courses[course].needs.size
    and has_room_for(outline, failures, term, course)
    and not student.has_passed(course)
    and student.meets_all(outline.degree.courses[course].needs_one_of)
    and every at, need in outline.degree.courses[course].needs {
      student.has_passed(need) == (at != position)
    }
}

pub proof fn a_term_adds_what_is_taken(outline: Outline, failures: [u8], term: Int, course: Size) {
  require term >= 0
  claim record(outline, failures, term + 1).attempts.count_of(course)
    == record(outline, failures, term).attempts.count_of(course)
      + Int(takes(outline, failures, term, course))

  a_term_adds_its_load(outline, failures, term, course)
  loads_have_what_is_taken(outline, failures, term, lineup_in(outline, term).size, course)
}

pub proof fn graduates_are_not_held_back(outline: Outline, failures: [u8], terms: Int) {
  require terms >= 0, has_graduated(outline, failures, terms)
  claim every term: Size {
    every course: Size {
      every position: Size {
        term < terms or not is_held_back(outline, failures, term, course, position)
      }
    }
  } by {
    graduating_is_final(outline, failures, terms, term)
  }
}
