// Shows that students keep to each group's count, and that doing so never leaves them stuck.
part of rules

proof fn naming_one_more(courses: [Course], group: Size, options: [Size], end: Size) {
  require end < courses.size
  claim named_in(courses[..end + 1], group, options)
    == named_in(courses[..end], group, options)
      + if courses[end].group == group { options.count_of(end) } else { 0 }

  if options.size > 0 {
    naming_one_more(courses, group, options[..options.size - 1], end)
  }
}

proof fn passes_come_from_the_load(
  before: Record,
  after: Record,
  degree: Degree,
  chosen: [Size],
  group: Size,
  end: Size,
) {
  require after == Record { ..before, attempts: before.attempts + chosen },
    end <= degree.courses.size
  claim after.passes_in(degree, group, end)
    <= before.passes_in(degree, group, end) + named_in(degree.courses[..end], group, chosen)

  if end == 0 { return }
  passes_come_from_the_load(before, after, degree, chosen, group, end - 1)
  naming_one_more(degree.courses, group, chosen, end - 1)
}

proof fn chooses_within_the_quota(
  student: Record,
  degree: Degree,
  lineup: [Size],
  limit: Int,
  group: Size,
) {
  require student.quota(degree, group, []) >= 0
  claim student.quota(degree, group, student.choose(degree, lineup, limit)) >= 0

  if lineup.size > 0 {
    chooses_within_the_quota(student, degree, lineup[..lineup.size - 1], limit, group)
  }
}

proof fn a_term_keeps_to_the_quota(outline: Outline, failures: [u8], term: Int, group: Size) {
  spec degree = outline.degree
  spec before = record(outline, failures, term)
  spec after = record(outline, failures, term + 1)

  require term >= 0, before.quota(degree, group, []) >= 0

  claim after.quota(degree, group, []) >= 0

  chosen = load(outline, failures, term)
  chooses_within_the_quota(before, degree, lineup_in(outline, term), limit_in(outline, term), group)
  passes_come_from_the_load(before, after, degree, chosen, group, degree.courses.size)
  prove named_in(degree.courses, group, chosen) == electives_in(degree, group, chosen)
}

// The course would bring the student nearer to graduating.
spec fn Record.wants(self, degree: Degree, course: Size) -> Bool {
  not @has_passed(course) and @has_quota_for(degree, course, [])
}

spec fn Record.is_ready_for(self, degree: Degree, course: Size) -> Bool {
  @wants(degree, course) and @may_take(degree, course)
}

// The electives that have been passed, and some that haven't, are no more than the whole group.
proof fn passes_leave_out_the_rest(
  student: Record,
  degree: Degree,
  options: [Size],
  group: Size,
  end: Size,
) {
  require end <= degree.courses.size
  require every option in options {
    options.count_of(option) == 1 and not student.has_passed(option)
  }

  claim student.passes_in(degree, group, end) + named_in(degree.courses[..end], group, options)
    <= group_size(degree.courses[..end], group)

  if end == 0 { return }
  passes_leave_out_the_rest(student, degree, options, group, end - 1)
  naming_one_more(degree.courses, group, options, end - 1)
}

// This is why the rule about dead ends is enough.
proof fn an_option_is_passed_or_wanted(
  student: Record,
  degree: Degree,
  course: Size,
  options: [Size],
) {
  require course < degree.courses.size, student.wants(degree, course)
  require stays_in_reach(degree.courses[course], options, degree.courses, degree.groups)
  require every at, option in options { not options[..at].has(option) }
  claim any option in options { student.has_passed(option) or student.wants(degree, option) }

  if any option in options { student.has_passed(option) } { return }
  prove every group in 0..degree.groups.size {
    student.passes_in(degree, group, degree.courses.size) + named_in(degree.courses, group, options)
      <= group_size(degree.courses, group)
  } by {
    passes_leave_out_the_rest(student, degree, options, group, degree.courses.size)
  }
}

// The first course in the degree's order that the student wants is one that they may take.
proof fn the_first_wanted_is_ready(student: Record, degree: Degree, end: Size) {
  require end <= degree.order.size
  require every course in 0..degree.courses.size { not student.is_ready_for(degree, course) }
  claim every at in 0..end { not student.wants(degree, degree.order[at]) }

  if end == 0 { return }
  the_first_wanted_is_ready(student, degree, end - 1)
  last = Int(degree.order[end - 1])
  if not student.wants(degree, last) { return }
  course = degree.courses[last]
  unfold has_no_dead_end(course, degree.courses, degree.groups)
  prove every need in course.needs { student.has_passed(need) } by {
    an_option_is_passed_or_wanted(student, degree, last, [need])
  }

  prove every choice in course.needs_one_of {
    any option in choice { student.has_passed(option) }
  } by {
    an_option_is_passed_or_wanted(student, degree, last, choice)
  }

  prove student.is_ready_for(degree, last)
}

proof fn something_is_ready(student: Record, degree: Degree) {
  require not student.completes(degree)
  claim any course in 0..degree.courses.size { student.is_ready_for(degree, course) }

  if any course in 0..degree.courses.size { student.is_ready_for(degree, course) } { return }
  the_first_wanted_is_ready(student, degree, degree.order.size)
  prove every course in 0..degree.courses.size { not student.wants(degree, course) }
}

proof fn a_ready_student_chooses(
  student: Record,
  degree: Degree,
  lineup: [Size],
  limit: Int,
  course: Size,
) {
  require student.is_ready_for(degree, course), credits_of(degree, course) <= limit
  claim if lineup.has(course) { student.choose(degree, lineup, limit).size > 0 }

  if lineup.size > 0 {
    a_ready_student_chooses(student, degree, lineup[..lineup.size - 1], limit, course)
  }
}

proof fn idle_terms_change_nothing(outline: Outline, failures: [u8], term: Int, wait: Size) {
  require term >= 0
  claim is_busy_within(wait, outline, failures, term)
    or record(outline, failures, term + wait) == record(outline, failures, term)

  if wait == 0 { return }
  idle_terms_change_nothing(outline, failures, term, wait - 1)
}

spec fn wait_for(season: Size, term: Int, year: Size) -> Int {
  require term >= 0, season < year
  claim 0 <= result < year, (term + result) % year == season

  season - term % year + if season < term % year { year } else { 0 }
}

proof fn a_ready_course_comes_around(outline: Outline, failures: [u8], term: Int, course: Size) {
  spec degree = outline.degree
  spec year = degree.seasons.size

  require term >= 0, record(outline, failures, term).is_ready_for(degree, course)

  claim is_busy_within(year, outline, failures, term)

  prove every season in 0..year {
    if outline.lineups[season].has(course) { is_busy_within(year, outline, failures, term) }
  } by {
    wait = wait_for(season, term, year)
    idle_terms_change_nothing(outline, failures, term, wait)
    a_ready_student_chooses(
      record(outline, failures, term),
      degree,
      lineup_in(outline, term + wait),
      limit_in(outline, term + wait),
      course,
    )
  }
}
