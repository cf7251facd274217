// Shows that in one term, each lane takes just the courses that the plain simulation does.
part of block

// A term as it begins. A course is dropped once the whole block has passed it.
type Term {
  plan: ProofOnly<Plan>,
  number: Size,
  rows: ProofOnly<List<Row>>,
  is_dropped: ProofOnly<List<Bool>>,
}
  claim @is_dropped.size == @plan.course_count

spec fn Term.outline(self) -> Outline { @plan.source.outline }
spec fn Term.lineup(self) -> [Size] { rules.lineup_in(@outline(), @number) }

spec fn Term.record(self, student: Student) -> Record {
  record(@outline(), student.failures, @number)
}

spec fn Term.empty_row(self) -> Int { rows_per_course * @plan.course_count }

spec fn Term.looks_at(self, course: Size) -> Bool {
  course < @is_dropped.size
    and not @is_dropped[course]
    and @plan.source.looks_from[course] <= @number
}

spec fn Student.standing(self, rows: [Row], course: Size) -> Standing {
  standing(rows, rows_per_course * course, @lane)
}

// The student's lane says what they've passed, even in the rows that this term won't update.
spec fn Term.suits(self, student: Student) -> Bool {
  opaque
  not bit(@rows, @empty_row(), student.lane) and every course in 0..@plan.course_count {
    now = student.standing(@rows, course)
    now.to_pass != @record(student).has_passed(course)
      and (now.to_pass_before == now.to_pass
        or @looks_at(course)
        or not (@is_dropped[course] or @plan.reads_unreached))
      and not (@is_dropped[course] and now.to_pass)
  }
}

spec fn Term.standing_at(self, turn: Int, student: Student, course: Size) -> Standing {
  was = student.standing(@rows, course)
  if turn_of(@lineup(), course) >= turn or not @looks_at(course) { return was }
  was.after_offer(takes(@outline(), student.failures, @number, course))
}

spec fn Term.has_rows_at(self, turn: Int, student: Student, rows: [Row]) -> Bool {
  opaque
  not bit(rows, @empty_row(), student.lane) and every course in 0..@plan.course_count {
    student.standing(rows, course) == @standing_at(turn, student, course)
  }
}

spec fn Term.has_load_at(self, turn: Int, student: Student, room: Int, is_busy: Bool) -> Bool {
  opaque
  left = rules.room_at(@outline(), student.failures, @number, turn)
  room * @plan.source.unit <= left < (room + 1) * @plan.source.unit
    and is_busy == (rules.load_before(@outline(), student.failures, @number, turn).size > 0)
}

spec fn Term.has_quotas_at(self, turn: Int, student: Student, quotas: [Quota]) -> Bool {
  opaque
  quotas.size == @plan.group_counts.size and every group, own in quotas {
    own.left(student.lane)
      == max(rules.quota_at(@outline(), student.failures, @number, turn, group), 0)
  }
}

spec fn Term.has_held_at(self, turn: Int, student: Student, held: [HeldBack]) -> Bool {
  opaque
  every course in 0..@plan.course_count {
    every position: Size {
      if turn_of(@lineup(), course) < turn
          and @plan.source.looks_from[course] <= @number
          and is_held_back(@outline(), student.failures, @number, course, position) {
        is_held(held, course, need_row(position), student.lane)
      }
    }
  }
}

spec fn Term.are_open(self, open: u64, start: Int) -> Bool {
  start >= 0 and every slot in 0..min(page_size, @lineup().size - start) {
    has_bit(open, slot) == @looks_at(@lineup()[start + slot])
  }
}

spec fn Term.needs_at(self, turn: Int) -> [Size] {
  needs_at(@outline().degree.courses, @lineup(), turn)
}

spec fn Term.needs_one_of_at(self, turn: Int) -> [Choice] {
  needs_one_of_at(@outline().degree.courses, @lineup(), turn)
}

spec fn Term.lacks_later_need(self, turn: Int, student: Student) -> Bool {
  opaque
  not @record(student).meets_all(@needs_one_of_at(turn))
    or any at in 2..@needs_at(turn).size { not @record(student).has_passed(@needs_at(turn)[at]) }
}

spec fn Term.has_join(
  self,
  slot: Int,
  open: u64,
  start: Int,
  student: Student,
  rows: [Row],
) -> Bool {
  not has_bit(open, slot)
    or bit(rows, join_row(@plan.course_count, slot), student.lane)
      == @lacks_later_need(start + slot, student)
}

spec fn Term.has_joins(self, open: u64, start: Int, student: Student, rows: [Row]) -> Bool {
  every slot in 0..min(page_size, @lineup().size - start) {
    if is_joined(@outline().degree.courses, @lineup(), start + slot) {
      @has_join(slot, open, start, student, rows)
    }
  }
}

proof fn a_term_begins(term: Term, student: Student, room: Int, held: [HeldBack]) {
  require term.suits(student),
    room == rules.limit_in(term.outline(), term.number) / term.plan.source.unit
  claim term.has_rows_at(0, student, term.rows),
    term.has_load_at(0, student, room, false),
    term.has_held_at(0, student, held)
}

// At any turn, a prerequisite's row says whether it was lacking when the term began.
proof fn lacking_rows_are_right(
  term: Term,
  student: Student,
  rows: [Row],
  turn: Int,
  course: Size,
) {
  require term.suits(student), term.has_rows_at(turn, student, rows), term.looks_at(course)
  claim every need in term.outline().degree.courses[course].needs {
    bit(rows, lacking_row(need, term.lineup(), turn), student.lane)
      != term.record(student).has_passed(need)
  }
}

// A plan with choices has `reads_unreached`, so that holds even for a course that's out of reach.
proof fn choice_rows_are_right(
  term: Term,
  student: Student,
  rows: [Row],
  turn: Int,
  needs_one_of: [Choice],
  choice_rows: [List<u32>],
) {
  require term.suits(student), term.has_rows_at(turn, student, rows)
  require are_choice_rows(choice_rows, needs_one_of, term.lineup(), turn)
  require every choice in needs_one_of {
    term.plan.reads_unreached and every option in choice { option < term.plan.course_count }
  }

  claim lacks_a_choice(rows, choice_rows, student.lane)
    != term.record(student).meets_all(needs_one_of)
}

proof fn a_join_is_right(term: Term, student: Student, rows: [Row], start: Int, join: Join) {
  spec turn = start + join.row - join_row(term.plan.course_count, 0)

  require term.suits(student), term.has_rows_at(start, student, rows)
  require is_join(join, term.outline().degree.courses, term.lineup(), start)
  require 0 <= turn < term.lineup().size, term.looks_at(term.lineup()[turn])

  claim (lacks_any(rows, join.needs, student.lane)
      or lacks_a_choice(rows, join.needs_one_of, student.lane))
    == term.lacks_later_need(turn, student)

  lacking_rows_are_right(term, student, rows, start, term.lineup()[turn])
  choice_rows_are_right(term, student, rows, start, term.needs_one_of_at(turn), join.needs_one_of)
}

spec fn lacks_any(rows: [Row], needs: [u32], lane: Int) -> Bool {
  any need in needs { bit(rows, need, lane) }
}

spec fn lacks_all(rows: [Row], options: [u32], lane: Int) -> Bool {
  every option in options { bit(rows, option, lane) }
}

spec fn lacks_a_choice(rows: [Row], choices: [List<u32>], lane: Int) -> Bool {
  any choice in choices { lacks_all(rows, choice, lane) }
}

proof fn joins_leave_the_courses(
  term: Term,
  turn: Int,
  student: Student,
  before: [Row],
  after: [Row],
) {
  require term.has_rows_at(turn, student, before), before.size == after.size
  require every at in 0..before.size { at > term.empty_row() or after[at] == before[at] }
  claim term.has_rows_at(turn, student, after)
}

proof fn need_rows_are_right(
  term: Term,
  student: Student,
  rows: [Row],
  start: Int,
  slot: Size,
  open: u64,
  need_rows: [u32; 3],
) {
  require term.suits(student), term.has_rows_at(start + slot, student, rows)
  require term.are_open(open, start), has_bit(open, slot), start + slot < term.lineup().size
  require term.has_joins(open, start, student, rows)
  require are_need_rows(need_rows, term.outline().degree.courses, term.lineup(), start, slot)

  spec needs = term.needs_at(start + slot)
  claim every row in 0..3 {
    bit(rows, need_rows[row], student.lane)
      == ((row == 2 and not term.record(student).meets_all(term.needs_one_of_at(start + slot)))
        or any at, need in needs {
          need_row(at) == row and not term.record(student).has_passed(need)
        })
  }

  lacking_rows_are_right(term, student, rows, start + slot, term.lineup()[start + slot])
  unfold term.lacks_later_need(start + slot, student)
}

proof fn counting_in_units(room: Int, left: Int, credits: Int, unit: Int) {
  require unit > 0, credits >= 0, credits % unit == 0, room * unit <= left < (room + 1) * unit

  spec cost = credits / unit
  claim (cost <= room) == (credits <= left)
  claim (room - cost) * unit <= left - credits < (room - cost + 1) * unit
}

// The lane's test for taking a course, and for being held back from it, is the plain simulation's.
proof fn an_offering_is_right(
  term: Term,
  student: Student,
  rows: [Row],
  quotas: [Quota],
  room: Int,
  is_busy: Bool,
  page: Page,
  start: Int,
  slot: Size,
  open: u64,
) {
  require term.suits(student),
    term.has_rows_at(start + slot, student, rows),
    term.has_load_at(start + slot, student, room, is_busy),
    term.has_quotas_at(start + slot, student, quotas)
  require is_page(page, term.plan.source, term.lineup(), start), slot < page.offerings.size
  require term.are_open(open, start),
    has_bit(open, slot),
    start + slot < term.lineup().size,
    term.has_joins(open, start, student, rows)

  spec offering = page.offerings[slot]
  spec course = term.lineup()[start + slot]
  spec is_taken = is_taking(offering, rows, quotas, room, student.lane)
  claim is_taken == takes(term.outline(), student.failures, term.number, course)
  claim term.has_load_at(
    start + slot + 1,
    student,
    if is_taken { room - offering.credits } else { room },
    is_busy or is_taken,
  )
  claim every position: Size {
    if is_held_back(term.outline(), student.failures, term.number, course, position) {
      is_kept_out(offering, rows, quotas, room, student.lane, need_row(position))
    }
  }

  rules.a_turn_adds_its_course(term.outline(), student.failures, term.number, start + slot)
  need_rows_are_right(term, student, rows, start, slot, open, offering.needs)
  counting_in_units(
    room,
    rules.room_at(term.outline(), student.failures, term.number, start + slot),
    term.outline().degree.courses[course].credits,
    term.plan.source.unit,
  )
  prove student.standing(rows, course).to_pass != term.record(student).has_passed(course)
}

proof fn rows_move_on(term: Term, turn: Int, student: Student, before: [Row], after: [Row]) {
  require 0 <= turn < term.lineup().size, term.has_rows_at(turn, student, before)

  spec course = term.lineup()[turn]

  require term.looks_at(course), differ_only_from(rows_per_course * course, before, after)
  require student.standing(after, course) == student.standing(before, course)
    .after_offer(takes(term.outline(), student.failures, term.number, course))

  claim term.has_rows_at(turn + 1, student, after)

  rules.a_turn_adds_its_course(term.outline(), student.failures, term.number, turn)
}

proof fn quotas_move_on(
  term: Term,
  turn: Int,
  student: Student,
  offering: Offering,
  before: [Quota],
  after: [Quota],
) {
  require 0 <= turn < term.lineup().size, term.has_quotas_at(turn, student, before)

  spec course = term.lineup()[turn]
  spec is_taken = takes(term.outline(), student.failures, term.number, course)

  require offering.is_in(rules.group_of(term.outline().degree, course))
  require has_used_quota(offering, is_taken, before, after, student.lane)

  claim term.has_quotas_at(turn + 1, student, after)

  rules.a_turn_adds_its_course(term.outline(), student.failures, term.number, turn)
}

// The plain simulation takes none of the courses that the lanes don't look at.
proof fn only_open_courses_matter(term: Term, student: Student, course: Size) {
  require term.suits(student), course < term.plan.course_count, not term.looks_at(course)
  claim not takes(term.outline(), student.failures, term.number, course)
  claim term.plan.source.looks_from[course] > term.number or term.record(student).has_passed(course)

  if turn_of(term.lineup(), course) < term.lineup().size {
    shortcuts.nobody_is_ready_early(term.outline(), student.failures, term.number, course)
  }
}

proof fn turns_can_be_skipped(
  term: Term,
  from: Int,
  to: Int,
  student: Student,
  rows: [Row],
  room: Int,
  quotas: [Quota],
  is_busy: Bool,
  held: [HeldBack],
) {
  require term.suits(student), 0 <= from <= to <= term.lineup().size
  require every turn in from..to { not term.looks_at(term.lineup()[turn]) }
  require term.has_rows_at(from, student, rows), term.has_load_at(from, student, room, is_busy)
  decreases to - from
  claim term.has_rows_at(to, student, rows), term.has_load_at(to, student, room, is_busy)
  claim if term.has_quotas_at(from, student, quotas) { term.has_quotas_at(to, student, quotas) }
  claim if term.has_held_at(from, student, held) { term.has_held_at(to, student, held) }

  if from == to { return }
  turns_can_be_skipped(term, from, to - 1, student, rows, room, quotas, is_busy, held)
  only_open_courses_matter(term, student, term.lineup()[to - 1])
}

// All that the lanes have to show at a turn, for each student who began the term well.
spec fn Term.is_at<digits>(
  self,
  turn: Int,
  rows: [Row],
  room: [[Vector; digits]; vectors],
  quotas: [Quota],
  busy: Row,
  held: [HeldBack],
  watches: Int,
) -> Bool {
  every student: Student {
    if @suits(student) {
      @has_rows_at(turn, student, rows)
        and @has_load_at(turn, student, room_in(room, student.lane), busy.holds(student.lane))
        and @has_quotas_at(turn, student, quotas)
        and (watches == 0 or @has_held_at(turn, student, held))
    }
  }
}

proof fn all_skip<digits>(
  term: Term,
  from: Int,
  to: Int,
  rows: [Row],
  room: [[Vector; digits]; vectors],
  quotas: [Quota],
  busy: Row,
  held: [HeldBack],
  watches: Int,
) {
  require 0 <= from <= to <= term.lineup().size,
    term.is_at(from, rows, room, quotas, busy, held, watches)
  require every turn in from..to { not term.looks_at(term.lineup()[turn]) }
  claim term.is_at(to, rows, room, quotas, busy, held, watches)

  prove every student: Student {
    if term.suits(student) {
      term.has_rows_at(to, student, rows)
        and term.has_load_at(to, student, room_in(room, student.lane), busy.holds(student.lane))
        and term.has_quotas_at(to, student, quotas)
        and (watches == 0 or term.has_held_at(to, student, held))
    }
  } by {
    turns_can_be_skipped(
      term,
      from,
      to,
      student,
      rows,
      room_in(room, student.lane),
      quotas,
      busy.holds(student.lane),
      held,
    )
  }
}

proof fn held_moves_on(
  term: Term,
  turn: Int,
  student: Student,
  before: [HeldBack],
  after: [HeldBack],
) {
  require 0 <= turn < term.lineup().size,
    term.has_held_at(turn, student, before),
    only_grows(before, after)

  spec course = term.lineup()[turn]

  require every position: Size {
    if is_held_back(term.outline(), student.failures, term.number, course, position) {
      is_held(after, course, need_row(position), student.lane)
    }
  }

  claim term.has_held_at(turn + 1, student, after)
}

spec fn busy_is_right(term: Term, student: Student, busy: Row) -> Bool {
  busy.holds(student.lane) == (rules.load(term.outline(), student.failures, term.number).size > 0)
}

spec fn keeps_empty_row(before: [Row], after: [Row], term: Term) -> Bool {
  before.size == after.size
    and (term.empty_row() >= after.size or after[term.empty_row()] == before[term.empty_row()])
}

proof fn adding_a_bit(part: u64, whole: u64, slot: masks.Lane64, is_set: Bool) {
  require is_within(part, whole), has_bit(whole, slot)
  claim is_within(part | (u64(is_set) <<% slot), whole)
}

proof fn one_bit_tests(word: u64, slot: masks.Lane64) {
  claim ((word & (u64(1) <<% slot)) != 0) == has_bit(word, slot)
}
