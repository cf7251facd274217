// Shows that a lane goes on following the plain simulation from one term to the next.
part of block

spec fn are_distinct(waits: [LongWait]) -> Bool {
  every at, wait in waits {
    every earlier in 0..at { waits[earlier].course != wait.course }
  }
}

spec fn eights_of(waits: [LongWait], course: Size, lane: Int) -> Int {
  opaque

  claim result >= 0

  at = waits.find_where(wait => wait.course == course) else return 0
  eights_in(waits[at].eights, lane)
}

proof fn finding_eights(waits: [LongWait], course: Size, lane: Int) {
  require are_distinct(waits)
  claim every wait in waits {
    wait.course != course or eights_of(waits, course, lane) == eights_in(wait.eights, lane)
  }

  claim eights_of(waits, course, lane) == 0 or any wait in waits { wait.course == course }
}

spec fn Block.standing(self, course: Size, lane: Int) -> Standing {
  standing(@rows, rows_per_course * course, lane)
}

// What `borrow_eights` does to one course of one student.
spec fn has_borrowed(was: Standing, had: Int, now: Standing, eights: Int) -> Bool {
  borrows = was.has_run_out() and had > 0
  now == Standing { ..was, to_pass: was.to_pass or borrows } and eights == had - Int(borrows)
}

// Between terms, the rows of who had to pass a course before are up to date wherever they'll be
// read.
spec fn Block.is_between_terms(self, plan: Plan, lane: Int) -> Bool {
  opaque
  @is_dropped.size == plan.course_count and every course, is_dropped in @is_dropped {
    now = @standing(course, lane)
    is_unseen = plan.reads_unreached and plan.source.looks_from[course] >= @term
    not (is_dropped and now.to_pass)
      and (now.to_pass_before == now.to_pass or not (is_dropped or is_unseen))
      and not (now.has_run_out() and eights_of(@long_waits, course, lane) > 0)
  }
}

proof fn a_follower_suits_the_term(students: Block, term: Term, student: Student) {
  require term.number == students.term,
    term.rows == students.rows,
    term.is_dropped == students.is_dropped
  require students.follows(term.outline(), student),
    students.is_between_terms(term.plan, student.lane)
  claim term.suits(student)
}

// Takes the block as the term begins, after its offerings, after its long waits and at its end.
proof fn a_term_ends(
  term: Term,
  student: Student,
  start: Block,
  offered: Block,
  borrowed: Block,
  end: Block,
) {
  spec lane = student.lane

  require term.number == start.term, term.rows == start.rows, term.is_dropped == start.is_dropped
  require start.follows(term.outline(), student),
    start.is_between_terms(term.plan, lane),
    term.suits(student)
  require term.has_rows_at(term.lineup().size, student, offered.rows)
  require every course in 0..start.course_count {
    has_borrowed(
      offered.standing(course, lane),
      eights_of(start.long_waits, course, lane),
      borrowed.standing(course, lane),
      eights_of(end.long_waits, course, lane),
    )
  }

  require drops_only_passed(borrowed.rows, end.rows, start.is_dropped, end.is_dropped)
  require end.term == start.term + 1, end.course_count == start.course_count
  require if start.last_terms.number(lane) <= end.term {
    end.last_terms.number(lane)
      == if rules.load(term.outline(), student.failures, term.number).size > 0 {
        end.term
      } else {
        start.last_terms.number(lane)
      }
  }

  claim end.follows(term.outline(), student), end.is_between_terms(term.plan, lane)

  outline = term.outline()
  unfold start.follows(outline, student)
  prove every course in 0..start.course_count {
    now = end.standing(course, lane)
    is_unseen = term.plan.reads_unreached and term.plan.source.looks_from[course] >= end.term
    end.has_record_of(course, lane, record(outline, student.failures, end.term))
      and not (end.is_dropped[course] and now.to_pass)
      and (now.to_pass_before == now.to_pass or not (end.is_dropped[course] or is_unseen))
      and not (now.has_run_out() and eights_of(end.long_waits, course, lane) > 0)
  } by {
    unfold start.is_between_terms(term.plan, lane)
    prove offered.standing(course, lane)
        == term.standing_at(term.lineup().size, student, course) by {
      unfold term.has_rows_at(term.lineup().size, student, offered.rows)
    }

    rules.a_term_adds_what_is_taken(outline, student.failures, term.number, course)
    if not term.looks_at(course) { only_open_courses_matter(term, student, course) }
    prove start.has_record_of(course, lane, term.record(student))
  }

  rules.graduates_in_the_last_busy_term(outline, student.failures, term.number)
  unfold end.follows(outline, student)
  unfold end.is_between_terms(term.plan, lane)
}

spec fn Block.shows_passes(self, outline: Outline, student: Student) -> Bool {
  opaque
  every course in 0..outline.degree.courses.size {
    @has_to_pass(course, student.lane)
      != record(outline, student.failures, @term).has_passed(course)
  }
}

// Each group's count, less the student's passes among the first `end` courses.
spec fn Block.are_quotas(
  self,
  quotas: [Quota],
  end: Size,
  outline: Outline,
  student: Student,
) -> Bool {
  quotas.size == outline.degree.groups.size and every at, own in quotas {
    passes = record(outline, student.failures, @term).passes_in(outline.degree, at, end)
    own.left(student.lane) == max(outline.degree.groups[at].count - passes, 0)
  }
}

proof fn dropping_all_is_graduating(students: Block, plan: Plan, student: Student) {
  require students.follows(plan.source.outline, student),
    students.is_between_terms(plan, student.lane)
  require students.is_dropped.count_of(false) == 0, students.course_count == plan.course_count
  claim has_graduated(plan.source.outline, student.failures, students.term)

  outline = plan.source.outline
  plain = record(outline, student.failures, students.term)

  // A course is only dropped once the whole block has passed it.
  prove every course in 0..plan.course_count { plain.has_passed(course) }

  // No count is more than its group has.
  prove every at, group in outline.degree.groups {
    plain.passes_in(outline.degree, at, plan.course_count) >= group.count
  } by {
    // A student who has passed every course has passed the whole group.
    rules.passing_all_fills_a_group(plain, outline.degree, at, plan.course_count)
  }
}

// The two say the same of every student, except for their failures in one course.
pub spec fn Block.is_like(self, other: Block, except_course: Int) -> Bool {
  @term == other.term
    and @course_count == other.course_count
    and @last_terms == other.last_terms
    and every course in 0..@course_count {
      every lane in 0..lanes {
        @has_to_pass(course, lane) == other.has_to_pass(course, lane)
          and (course == except_course
            or @failures_left(course, lane) == other.failures_left(course, lane))
      }
    }
}

proof fn like_blocks_follow_alike(one: Block, other: Block) {
  require other.is_like(one, -1)
  claim every outline: Outline {
    every student: Student {
      if one.follows(outline, student) { other.follows(outline, student) }
    }
  }
}

spec fn Block.is_forgotten(self, course: Size) -> Bool {
  every lane in 0..lanes {
    @standing(course, lane).to_pass_before == @has_to_pass(course, lane)
  }
}

pub proof fn a_new_student_follows(
  students: Block,
  present: Row,
  outline: Outline,
  student: Student,
) {
  require students.is_starting(present, rules.on_arrival(outline.degree)),
    present.holds(student.lane)
  require students.course_count == outline.degree.courses.size,
    student.failures.size == students.course_count
  require every course, failures in student.failures {
    not students.has_to_pass(course, student.lane)
      or students.failures_left(course, student.lane) == failures
  }

  claim students.follows(outline, student)
}

spec fn Block.are_marks(self, marks: [Mark], lane: Int) -> Bool {
  marks.size == @course_count and every course, mark in marks {
    mark
      == if not @has_to_pass(course, lane) {
        Mark.passed
      } else if @failures_left(course, lane) % 2 == 1 {
        :odd
      } else {
        :even
      }
  }
}

spec fn are_changes(load: [Attempt], before: [Mark], after: [Mark], end: Int) -> Bool {
  end <= min(before.size, after.size)
    and are_in_order(load)
    and (every course in 0..end {
      before[course] == after[course] or any attempt in load { attempt.course == course }
    })
    and every attempt in load {
      attempt.course < end
        and before[attempt.course] != after[attempt.course]
        and attempt.is_passed == (after[attempt.course] is :passed)
    }
}

proof fn marks_show_the_load(
  start: Block,
  end: Block,
  before: [Mark],
  after: [Mark],
  load: [Attempt],
  outline: Outline,
  student: Student,
) {
  require start.follows(outline, student), end.follows(outline, student), end.term == start.term + 1
  require start.are_marks(before, student.lane),
    end.are_marks(after, student.lane),
    are_changes(load, before, after, after.size)
  claim is_load(load, outline, student.failures, start.term)

  rules.every_load_is_allowed(outline, student.failures, start.term)
  prove every course, mark in after {
    (mark != before[course]) == rules.load(outline, student.failures, start.term).has(course)
  } by {
    rules.a_term_adds_its_load(outline, student.failures, start.term, course)
  }
}

pub proof fn a_follower_takes_new_luck(
  before: Block,
  after: Block,
  outline: Outline,
  student: Student,
  course: Size,
  own: u8,
) {
  require before.follows(outline, student), after.is_like(before, course)
  require course < outline.first_terms.size,
    course < student.failures.size,
    before.term <= outline.first_terms[course]
  require not after.has_to_pass(course, student.lane)
    or after.failures_left(course, student.lane) == own

  spec failures = student.failures.with_item_at(course, own)
  claim after.follows(outline, Student { lane: student.lane, failures })

  shortcuts.luck_waits_for_its_course(outline, student.failures, course, own, before.term)
}

pub proof fn a_follower_changes_over(
  students: Block,
  usual: Outline,
  changed: Outline,
  student: Student,
) {
  require students.follows(usual, student), shortcuts.start_alike(usual, changed, students.term)
  require usual.degree.courses.size == changed.degree.courses.size
  claim students.follows(changed, student)
}

pub proof fn all_failures_are_left_at_first(students: Block, outline: Outline, student: Student) {
  require students.follows(outline, student), students.term == 0
  claim every course, failures in student.failures {
    rules.is_brought(outline.degree, course)
      or students.failures_left(course, student.lane) == failures
  }
}
