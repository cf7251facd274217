// Shows how each term's load adds to a student's record, and that graduating is final.
part of rules

pub proof fn chooses_what_it_may(student: Record, degree: Degree, lineup: [Size], limit: Size) {
  spec chosen = student.choose(degree, lineup, limit)
  claim every course in chosen { lineup.has(course) and student.may_take(degree, course) }
  claim total_credits(degree, chosen) <= limit

  if lineup.size > 0 {
    chooses_what_it_may(student, degree, lineup[..lineup.size - 1], limit)
  }
}

proof fn chooses_once(student: Record, degree: Degree, lineup: [Size], limit: Int, course: Size) {
  claim student.choose(degree, lineup, limit).count_of(course) <= lineup.count_of(course)

  if lineup.size > 0 {
    chooses_once(student, degree, lineup[..lineup.size - 1], limit, course)
  }
}

pub proof fn a_term_adds_its_load(outline: Outline, failures: [u8], term: Int, course: Size) {
  spec before = record(outline, failures, term)
  spec is_taken = load(outline, failures, term).has(course)

  require term >= 0

  claim record(outline, failures, term + 1).attempts.count_of(course)
    == before.attempts.count_of(course) + Int(is_taken)
  claim if is_taken {
    before.may_take(outline.degree, course) and lineup_in(outline, term).has(course)
  }

  chooses_what_it_may(before, outline.degree, lineup_in(outline, term), limit_in(outline, term))
  chooses_once(before, outline.degree, lineup_in(outline, term), limit_in(outline, term), course)
}

pub proof fn graduating_is_final(outline: Outline, failures: [u8], terms: Int, later: Int) {
  require 0 <= terms <= later, has_graduated(outline, failures, terms)
  claim has_graduated(outline, failures, later)
  claim graduation_term(outline, failures, later) == graduation_term(outline, failures, terms)

  if terms == later { return }
  graduating_is_final(outline, failures, terms, later - 1)
  graduates_take_nothing(outline, failures, later - 1)
}

pub proof fn passing_all_fills_a_group(student: Record, degree: Degree, group: Size, end: Size) {
  require end <= degree.courses.size
  claim student.passes_in(degree, group, end) == group_size(degree.courses[..end], group)
    or any course in 0..end {
      group_of(degree, course) == group and not student.has_passed(course)
    }

  if end > 0 { passing_all_fills_a_group(student, degree, group, end - 1) }
}

proof fn graduates_choose_nothing(student: Record, degree: Degree, lineup: [Size], limit: Int) {
  require student.completes(degree)
  claim student.choose(degree, lineup, limit).size == 0

  if lineup.size == 0 { return }
  graduates_choose_nothing(student, degree, lineup[..lineup.size - 1], limit)
}

proof fn graduates_take_nothing(outline: Outline, failures: [u8], term: Int) {
  require term >= 0, has_graduated(outline, failures, term)
  claim load(outline, failures, term).size == 0
  claim record(outline, failures, term + 1) == record(outline, failures, term)

  graduates_choose_nothing(
    record(outline, failures, term),
    outline.degree,
    lineup_in(outline, term),
    limit_in(outline, term),
  )
}

pub proof fn graduates_in_the_last_busy_term(outline: Outline, failures: [u8], term: Int) {
  require term >= 0
  claim if has_graduated(outline, failures, term + 1) {
    if load(outline, failures, term).size > 0 {
      graduation_term(outline, failures, term + 1) == term + 1
    } else {
      has_graduated(outline, failures, term)
        and graduation_term(outline, failures, term + 1) == graduation_term(outline, failures, term)
    }
  }

  if has_graduated(outline, failures, term) { graduates_take_nothing(outline, failures, term) }
}
