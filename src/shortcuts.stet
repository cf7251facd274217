// Why the work that a study skips can't change a result. It's all about the plain simulation in
// src/rules.stet, and none of it is compiled.
import ./degree { Course, Degree }
import ./outline { Outline, is_open_in, is_safe_first_term }
import ./rules {
  Record, lineup_in, graduation_term, has_graduated, is_held_back, limit_in, load, load_before,
  record, season_of, total_credits,
}

// No change adds or removes a season, a course or a group, or alters a course's credits or group.
// Nor does it alter what students bring.
pub spec fn are_versions(one: Degree, other: Degree) -> Bool {
  one.seasons.size == other.seasons.size
    and one.courses.size == other.courses.size
    and one.groups.size == other.groups.size
    and rules.on_arrival(one) == rules.on_arrival(other)
    and every at, course in one.courses {
      course.credits == other.courses[at].credits and course.group == other.courses[at].group
    }
}

// Whatever their luck, a student has the same record in both after each of these terms, and has
// graduated from both or neither.
pub spec fn start_alike(one: Outline, other: Outline, terms: Int) -> Bool {
  opaque
  every failures: List<u8> {
    every term in 0..terms + 1 { is_level(one, other, failures, term) }
  }
}

pub spec fn is_level(one: Outline, other: Outline, failures: [u8], terms: Int) -> Bool {
  record(one, failures, terms) == record(other, failures, terms)
    and has_graduated(one, failures, terms) == has_graduated(other, failures, terms)
}

pub proof fn nobody_starts_early(outline: Outline, failures: [u8], term: Int) {
  require term >= 0
  claim every course, first_term in outline.first_terms {
    if term <= first_term or rules.is_brought(outline.degree, course) {
      record(outline, failures, term).attempts.count_of(course) == 0
    }
  }

  if term == 0 { return }
  nobody_starts_early(outline, failures, term - 1)
  prove every course, first_term in outline.first_terms {
    if term <= first_term or rules.is_brought(outline.degree, course) {
      record(outline, failures, term).attempts.count_of(course) == 0
    }
  } by {
    rules.a_term_adds_its_load(outline, failures, term - 1, course)
    prerequisites_take_time(outline, record(outline, failures, term - 1), term - 1, course)
  }
}

proof fn prerequisites_take_time(outline: Outline, student: Record, term: Int, course: Size) {
  require term >= 0, student.is_brought == rules.on_arrival(outline.degree)
  require every at, first_term in outline.first_terms {
    if term <= first_term { student.attempts.count_of(at) == 0 }
  }

  claim if student.may_take(outline.degree, course) and lineup_in(outline, term).has(course) {
    outline.first_terms[course] <= term
  }
}

pub proof fn nobody_is_ready_early(outline: Outline, failures: [u8], term: Int, course: Size) {
  require term >= 0, lineup_in(outline, term).has(course)
  claim if record(outline, failures, term).may_take(outline.degree, course) {
    outline.first_terms[course] <= term
  }

  nobody_starts_early(outline, failures, term)
}

// A course has the same prerequisites and count in both, or else isn't reached in these terms.
pub spec fn is_same_until(one: Outline, other: Outline, course: Size, terms: Int) -> Bool {
  require course < one.degree.courses.size, course < other.degree.courses.size

  (ours, theirs) = (one.first_terms[course], other.first_terms[course])
  terms <= min(ours, theirs)
    or (ours == theirs
      and one.degree.courses[course].needs == other.degree.courses[course].needs
      and one.degree.courses[course].needs_one_of == other.degree.courses[course].needs_one_of
      and has_same_count(one.degree, other.degree, course))
}

pub spec fn has_same_count(one: Degree, other: Degree, course: Size) -> Bool {
  group = rules.group_of(one, course) else return true
  group < other.groups.size and one.groups[group].count == other.groups[group].count
}

pub spec fn in_reach(lineup: [Size], first_terms: [u8], term: Int) -> [Size] {
  lineup.filter(course => course < first_terms.size and first_terms[course] <= term)
}

pub spec fn offer_the_same(one: Outline, other: Outline, term: Int) -> Bool {
  limit_in(one, term) == limit_in(other, term)
    and in_reach(lineup_in(one, term), one.first_terms, term)
      == in_reach(lineup_in(other, term), one.first_terms, term)
}

pub proof fn earlier_years_offer_the_same(one: Outline, other: Outline, term: Int, later: Int) {
  require one.degree.seasons.size == other.degree.seasons.size
  require term <= later,
    season_of(one, term) == season_of(one, later),
    offer_the_same(one, other, later)
  claim offer_the_same(one, other, term)

  reach_grows(lineup_in(one, term), one.first_terms, term, later)
  reach_grows(lineup_in(other, term), one.first_terms, term, later)
}

proof fn reach_grows(lineup: [Size], first_terms: [u8], term: Int, later: Int) {
  require term <= later
  claim in_reach(in_reach(lineup, first_terms, later), first_terms, term)
    == in_reach(lineup, first_terms, term)

  if lineup.size > 0 {
    reach_grows(lineup[..lineup.size - 1], first_terms, term, later)
  }
}

pub proof fn same_offers_start_alike(one: Outline, other: Outline, terms: Size) {
  require are_versions(one.degree, other.degree)
  require every course in 0..one.degree.courses.size { is_same_until(one, other, course, terms) }
  require every term in 0..terms { offer_the_same(one, other, term) }
  claim start_alike(one, other, terms)

  if terms > 0 { same_offers_start_alike(one, other, terms - 1) }
  prove every failures: List<u8> { is_level(one, other, failures, terms) } by {
    if terms == 0 {
      rules.credit_covers_no_more(one, failures)
      rules.credit_covers_no_more(other, failures)
    } else {
      same_offer_gives_same_load(one, other, failures, terms - 1)
      nobody_starts_early(one, failures, terms)
      completes_alike(record(one, failures, terms), one.degree, other.degree)
    }
  }
}

// A group's count doesn't matter to someone who has passed none of its electives.
proof fn completes_alike(student: Record, one: Degree, other: Degree) {
  require are_versions(one, other)
  require every course in 0..one.courses.size {
    not student.has_passed(course) or has_same_count(one, other, course)
  }

  claim student.completes(one) == student.completes(other)

  prove every at, group in one.groups {
    group.count == other.groups[at].count or student.passes_in(one, at, one.courses.size) == 0
  }
}

proof fn passes_are_alike(student: Record, twin: Record, one: Degree, other: Degree, end: Size) {
  require are_versions(one, other),
    every course: Size { student.has_passed(course) == twin.has_passed(course) }
  claim every group: Size {
    student.passes_in(one, group, end) == twin.passes_in(other, group, end)
  }

  if end > 0 { passes_are_alike(student, twin, one, other, end - 1) }
}

proof fn same_offer_gives_same_load(one: Outline, other: Outline, failures: [u8], term: Size) {
  require are_versions(one.degree, other.degree), offer_the_same(one, other, term)
  require every course in 0..one.degree.courses.size { is_same_until(one, other, course, term + 1) }
  require record(one, failures, term) == record(other, failures, term)
  claim load(one, failures, term) == load(other, failures, term)

  student = record(one, failures, term)
  firsts = one.first_terms
  limit = limit_in(one, term)

  prove every course in lineup_in(other, term) {
    if student.may_take(other.degree, course) { firsts[course] <= term }
  } by {
    nobody_is_ready_early(other, failures, term, course)
  }

  only_reach_matters(student, one.degree, lineup_in(one, term), limit, firsts, term)
  only_reach_matters(student, other.degree, lineup_in(other, term), limit, firsts, term)
  chooses_alike(
    student,
    one.degree,
    other.degree,
    in_reach(lineup_in(one, term), firsts, term),
    limit,
  )
}

proof fn only_reach_matters(
  student: Record,
  degree: Degree,
  lineup: [Size],
  limit: Int,
  first_terms: [u8],
  term: Int,
) {
  require first_terms.size == degree.courses.size
  require every course in lineup {
    if student.may_take(degree, course) { first_terms[course] <= term }
  }

  claim student.choose(degree, lineup, limit)
    == student.choose(degree, in_reach(lineup, first_terms, term), limit)

  if lineup.size > 0 {
    only_reach_matters(student, degree, lineup[..lineup.size - 1], limit, first_terms, term)
  }
}

proof fn chooses_alike(student: Record, one: Degree, other: Degree, lineup: [Size], limit: Int) {
  require are_versions(one, other)
  require every course in lineup {
    student.may_take(one, course) == student.may_take(other, course)
      and has_same_count(one, other, course)
  }

  claim student.choose(one, lineup, limit) == student.choose(other, lineup, limit)

  if lineup.size == 0 { return }
  chooses_alike(student, one, other, lineup[..lineup.size - 1], limit)
  loads_are_alike(one, other, student.choose(one, lineup[..lineup.size - 1], limit))
}

proof fn loads_are_alike(one: Degree, other: Degree, courses: [Size]) {
  require are_versions(one, other)
  claim total_credits(one, courses) == total_credits(other, courses)
  claim every group: Size {
    rules.electives_in(one, group, courses) == rules.electives_in(other, group, courses)
  }
}

pub proof fn fewer_terms_start_alike(one: Outline, other: Outline, terms: Int, fewer: Int) {
  require start_alike(one, other, terms), fewer <= terms
  claim start_alike(one, other, fewer)
}

pub proof fn same_records_graduate_together(
  one: Outline,
  other: Outline,
  failures: [u8],
  terms: Size,
) {
  require every term in 0..terms + 1 { is_level(one, other, failures, term) }

  claim graduation_term(one, failures, terms) == graduation_term(other, failures, terms)
  claim has_graduated(one, failures, terms) == has_graduated(other, failures, terms)

  if terms > 0 {
    same_records_graduate_together(one, other, failures, terms - 1)
  }
}

// A new exam can't matter before anyone has reached its course, or ever if they bring it.
pub proof fn luck_waits_for_its_course(
  outline: Outline,
  failures: [u8],
  course: Size,
  own: u8,
  terms: Size,
) {
  require failures.size == outline.first_terms.size,
    course < failures.size,
    terms <= outline.first_terms[course] or rules.is_brought(outline.degree, course)

  spec usual = record(outline, failures, terms)
  spec new_luck = failures.with_item_at(course, own)
  spec changed = record(outline, new_luck, terms)
  claim changed.attempts == usual.attempts, usual.attempts.count_of(course) == 0
  claim has_graduated(outline, new_luck, terms) == has_graduated(outline, failures, terms)
  claim graduation_term(outline, new_luck, terms) == graduation_term(outline, failures, terms)

  nobody_starts_early(outline, failures, terms)
  if terms > 0 {
    luck_waits_for_its_course(outline, failures, course, own, terms - 1)
    same_passes_choose_alike(
      record(outline, failures, terms - 1),
      record(outline, new_luck, terms - 1),
      outline.degree,
      lineup_in(outline, terms - 1),
      limit_in(outline, terms - 1),
    )
  }

  passes_are_alike(usual, changed, outline.degree, outline.degree, outline.degree.courses.size)
}

proof fn same_passes_choose_alike(
  one: Record,
  other: Record,
  degree: Degree,
  lineup: [Size],
  limit: Int,
) {
  require every course: Size { one.has_passed(course) == other.has_passed(course) }
  claim one.choose(degree, lineup, limit) == other.choose(degree, lineup, limit)

  passes_are_alike(one, other, degree, degree, degree.courses.size)
  if lineup.size > 0 {
    same_passes_choose_alike(one, other, degree, lineup[..lineup.size - 1], limit)
  }
}

// Only that course's prerequisites differ, and its single ones only by that one.
pub spec fn only_waives(usual: Degree, changed: Degree, need: Size, course: Size) -> Bool {
  are_versions(usual, changed)
    and usual.seasons == changed.seasons
    and usual.groups == changed.groups
    and lack_one_need(usual.courses, changed.courses, need, course)
}

pub spec fn lack_one_need(usual: [Course], changed: [Course], need: Size, course: Size) -> Bool {
  usual.size == changed.size and every at, own in usual {
    changed[at].needs
        == if at == course { own.needs.filter(other => other != need) } else { own.needs }
      and (at == course or changed[at].needs_one_of == own.needs_one_of)
  }
}

// The single prerequisite at that position is waived, and the courses are chosen in the same order.
pub spec fn is_lone_waiver(usual: Outline, changed: Outline, course: Size, position: Size) -> Bool {
  opaque

  claim if result {
    course < usual.degree.courses.size and are_versions(usual.degree, changed.degree)
  }

  own = usual.degree.courses.get(course) else return false
  need = own.needs.get(position) else return false
  usual.lineups == changed.lineups
    and only_waives(usual.degree, changed.degree, need, course)
    and changed.degree.courses[course].needs_one_of == own.needs_one_of
    and every at, other in own.needs { at == position or other != need }
}

// A waiver changes nothing for a student whom that prerequisite never holds back.
pub proof fn waivers_only_move_the_held_back(
  usual: Outline,
  changed: Outline,
  course: Size,
  position: Size,
  failures: [u8],
  terms: Size,
) {
  require is_lone_waiver(usual, changed, course, position)
  require every term in Int(changed.first_terms[course])..terms {
    not is_held_back(usual, failures, term, course, position)
  }

  claim every term in 0..terms + 1 { is_level(usual, changed, failures, term) }

  if terms > 0 {
    waivers_only_move_the_held_back(usual, changed, course, position, failures, terms - 1)
    turns = lineup_in(usual, terms - 1).size
    a_waiver_leaves_the_load(usual, changed, course, position, failures, terms - 1, turns)
  }

  completes_alike(record(usual, failures, terms), usual.degree, changed.degree)
}

proof fn a_waiver_leaves_the_load(
  usual: Outline,
  changed: Outline,
  course: Size,
  position: Size,
  failures: [u8],
  term: Size,
  turn: Size,
) {
  require is_lone_waiver(usual, changed, course, position), turn <= lineup_in(usual, term).size
  require record(usual, failures, term) == record(changed, failures, term)
  require term < changed.first_terms[course]
    or not is_held_back(usual, failures, term, course, position)
  claim load_before(usual, failures, term, turn) == load_before(changed, failures, term, turn)

  if turn == 0 { return }
  a_waiver_leaves_the_load(usual, changed, course, position, failures, term, turn - 1)
  unfold is_lone_waiver(usual, changed, course, position)
  unfold is_held_back(usual, failures, term, course, position)
  next = lineup_in(usual, term)[turn - 1]
  nobody_is_ready_early(changed, failures, term, next)
  loads_are_alike(usual.degree, changed.degree, load_before(usual, failures, term, turn - 1))
  student = record(usual, failures, term)
  passes_are_alike(student, student, usual.degree, changed.degree, usual.degree.courses.size)
  rules.a_turn_adds_its_course(usual, failures, term, turn - 1)
  rules.a_turn_adds_its_course(changed, failures, term, turn - 1)
  prove rules.takes(usual, failures, term, next) == rules.takes(changed, failures, term, next)
}
