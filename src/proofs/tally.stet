// Shows that a batch counts each student once for each trial, in whichever block that happens.
part of tally

spec fn Intake.has_all(self, members: [Member]) -> Bool {
  every member in members { member < @size }
}

spec fn Intake.luck(self, member: Int, exams: [Exam]) -> [u8] {
  luck_of(exams, @seed, @first_student + member)
}

spec fn Intake.usual_term(self, member: Int, study: Study) -> Int {
  usual_term(study, @seed, @first_student + member, @horizon)
}

spec fn Intake.term_in(self, member: Int, study: Study, trial: Size) -> Int {
  require trial < study.trials.size

  study.term_in(trial, @seed, @first_student + member, @horizon)
}

spec fn Intake.share(self, member: Int, study: Study, trial: Size, measure: Measure) -> Int {
  if trial < study.trials.size {
    share(study, trial, measure, @seed, @first_student + member, @horizon)
  } else {
    0
  }
}

spec fn Intake.total(self, members: [Member], study: Study, trial: Size, measure: Measure) -> Int {
  opaque

  claim if members.is_empty() { result == 0 }

  members.sum(member => @share(member, study, trial, measure))
}

// The same, for the members whose lanes are in the row.
spec fn Intake.total_in(
  self,
  students: Row,
  members: [Member],
  study: Study,
  trial: Size,
  measure: Measure,
) -> Int {
  opaque
  last = members.last() else return 0
  @total_in(students, members[..members.size - 1], study, trial, measure)
    + if students.holds(members.size - 1) { @share(last, study, trial, measure) } else { 0 }
}

spec fn Intake.has_records(self, luck: [List<u8>], terms: [u8], study: Study) -> Bool {
  opaque
  luck.size == @size and terms.size == @size and every member in 0..@size {
    luck[member] == @luck(member, study.exams) and terms[member] == @usual_term(member, study)
  }
}

spec fn Intake.is_enrolled(
  self,
  members: [Member],
  students: Block,
  outline: Outline,
  exams: [Exam],
) -> Bool {
  members.size <= lanes
    and exams.size == outline.degree.courses.size
    and every lane, member in members {
      students.follows(outline, Student { lane, failures: @luck(member, exams) })
    }
}

spec fn Intake.are_usual_terms(self, terms: Counts, members: [Member], study: Study) -> Bool {
  members.size <= lanes
    and every lane, member in members { terms.number(lane) == @usual_term(member, study) }
}

spec fn Intake.are_terms_in(
  self,
  terms: Counts,
  members: [Member],
  study: Study,
  trial: Size,
) -> Bool {
  trial < study.trials.size
    and every lane, member in members { terms.number(lane) == @term_in(member, study, trial) }
}

spec fn is_among(students: Row, count: Int) -> Bool {
  every lane in count..lanes { not students.holds(lane) }
}

// The row has every member whom the audience can't do without.
spec fn Intake.is_audience(
  self,
  students: Row,
  audience: Audience,
  members: [Member],
  study: Study,
) -> Bool {
  is_among(students, members.size) and every lane, member in members {
    students.holds(lane)
      or (audience is not :everyone
        and study.can_leave_out(audience, @luck(member, study.exams), @horizon))
  }
}

spec fn Intake.are_audiences(self, rows: [Row], members: [Member], study: Study) -> Bool {
  rows.size == study.audiences.size
    and every at, students in rows { @is_audience(students, study.audiences[at], members, study) }
}

spec fn Batch.is_for(self, study: Study) -> Bool {
  @roster.first_student == @intake.first_student
    and @roster.size == @intake.size
    and @roster.is_brought == rules.on_arrival(study.usual().degree)
    and @intake.has_records(@roster.luck, @roster.terms, study)
    and @savings.size == study.trials.size
    and @waiting.size == study.audiences.size
    and every members in @waiting { @intake.has_all(members) }
}

// What a trial's saving will be once those who are waiting have been tried.
spec fn Batch.counted(self, study: Study, trial: Size, measure: Measure) -> Int {
  own = study.trials.get(trial) else return 0
  if trial >= @savings.size or own.audience >= @waiting.size { return 0 }
  @savings[trial].total(measure) + @intake.total(@waiting[own.audience], study, trial, measure)
}

spec fn Batch.has_added(self, members: [Member], before: Batch, study: Study) -> Bool {
  every trial in 0..study.trials.size {
    every measure: Measure {
      @counted(study, trial, measure)
        == before.counted(study, trial, measure) + @intake.total(members, study, trial, measure)
    }
  }
}

spec fn Batch.has_added_to(
  self,
  audience: Size,
  members: [Member],
  before: Batch,
  study: Study,
) -> Bool {
  every trial, own in study.trials {
    every measure: Measure {
      @counted(study, trial, measure)
        == before.counted(study, trial, measure)
          + if own.audience == audience { @intake.total(members, study, trial, measure) } else { 0 }
    }
  }
}

// The usual block hasn't gone past the start of any trial that's still to come.
spec fn Batch.is_ready_for(self, turn: Size, members: [Member], study: Study) -> Bool {
  @intake.is_enrolled(members, @usual, study.usual(), study.exams)
    and every later in turn..study.order.size {
      @usual.term <= study.runs[study.order[later]].shared_terms
    }
}

spec fn has_had_turn(study: Study, trial: Size, turn: Size) -> Bool {
  opaque

  claim turn > 0 or not result

  study.order[..min(turn, study.order.size)].has(trial)
}

proof fn comes_once(items: [Size], at: Size) {
  require at < items.size, items.count_of(items[at]) <= 1
  claim not items[..at].has(items[at])
  claim every item: Size {
    items[..at + 1].has(item) == (items[..at].has(item) or item == items[at])
  }
}

proof fn a_turn_passes(study: Study, turn: Size) {
  require turn < study.order.size
  claim not has_had_turn(study, study.order[turn], turn)
  claim every trial: Size {
    has_had_turn(study, trial, turn + 1)
      == (has_had_turn(study, trial, turn) or trial == study.order[turn])
  }

  comes_once(study.order, turn)
}

proof fn all_turns_pass(study: Study) {
  claim every trial in 0..study.trials.size { has_had_turn(study, trial, study.order.size) }
}

proof fn totals_join(intake: Intake, study: Study, one: [Member], other: [Member]) {
  claim every trial in 0..study.trials.size {
    every measure: Measure {
      intake.total(one + other, study, trial, measure)
        == intake.total(one, study, trial, measure) + intake.total(other, study, trial, measure)
    }
  }
}

proof fn two_rows_share_the_total(
  intake: Intake,
  one: Row,
  other: Row,
  members: [Member],
  study: Study,
  trial: Size,
  measure: Measure,
) {
  require every lane in 0..members.size { one.holds(lane) != other.holds(lane) }

  spec in_other = intake.total_in(other, members, study, trial, measure)
  claim intake.total_in(one, members, study, trial, measure) + in_other
    == intake.total(members, study, trial, measure)
  claim in_other == 0 or any lane in 0..members.size { other.holds(lane) }

  if members.size > 0 {
    two_rows_share_the_total(intake, one, other, members[..members.size - 1], study, trial, measure)
  }
}

proof fn lanes_are_members(
  intake: Intake,
  students: Row,
  before: Counts,
  after: Counts,
  members: [Member],
  study: Study,
  trial: Size,
  measure: Measure,
) {
  require trial < study.trials.size,
    intake.are_usual_terms(before, members, study),
    is_among(students, members.size)
  require every lane, member in members {
    not students.holds(lane) or after.number(lane) == intake.term_in(member, study, trial)
  }

  claim measure.in_lanes(students, before, after, intake.horizon)
    == intake.total_in(students, members, study, trial, measure)

  first_lanes_are_members(
    intake,
    students,
    members,
    study,
    trial,
    measure,
    lanes,
    lane => if students.holds(lane) {
      measure.share(before.number(lane), after.number(lane), intake.horizon)
    } else {
      0
    },
  )
}

proof fn first_lanes_are_members(
  intake: Intake,
  students: Row,
  members: [Member],
  study: Study,
  trial: Size,
  measure: Measure,
  end: Size,
  in_lane: fn(Int) -> Int,
) {
  require every lane in 0..end {
    in_lane(lane)
      == if lane < members.size and students.holds(lane) {
        intake.share(members[lane], study, trial, measure)
      } else {
        0
      }
  }

  claim range_list(0, end).sum(in_lane)
    == intake.total_in(students, members[..min(end, members.size)], study, trial, measure)

  if end > 0 {
    first_lanes_are_members(intake, students, members, study, trial, measure, end - 1, in_lane)
  }
}

proof fn picking_keeps_the_total(
  intake: Intake,
  students: Row,
  members: [Member],
  by_lane: [Member],
  picked: [Member],
  study: Study,
) {
  require members.size <= lanes,
    by_lane.size == lanes,
    picked.size >= lanes,
    by_lane[..members.size] == members
  require intake.has_all(members),
    is_among(students, members.size),
    students.has_picked(lanes, by_lane, picked)

  spec count = students.rank(lanes)
  claim intake.has_all(picked[..count])
  claim every trial in 0..study.trials.size {
    every measure: Measure {
      intake.total(picked[..count], study, trial, measure)
        == intake.total_in(students, members, study, trial, measure)
    }
  } by {
    picked_members_add_up(intake, students, members, picked, study, trial, measure)
  }

  row.ranks_are_in_order(students, lanes)
  prove every lane in members.size..lanes + 1 { students.rank(lane) == students.rank(members.size) }
}

proof fn picked_members_add_up(
  intake: Intake,
  students: Row,
  members: [Member],
  picked: [Member],
  study: Study,
  trial: Size,
  measure: Measure,
) {
  require members.size <= picked.size, students.has_picked(members.size, members, picked)
  claim intake.total(picked[..students.rank(members.size)], study, trial, measure)
    == intake.total_in(students, members, study, trial, measure)

  if members.size > 0 {
    picked_members_add_up(
      intake,
      students,
      members[..members.size - 1],
      picked,
      study,
      trial,
      measure,
    )
  }
}

proof fn records_are_counted(
  intake: Intake,
  study: Study,
  luck: [List<u8>],
  terms: [u8],
  term: Int,
  end: Size,
) {
  require intake.has_records(luck, terms, study), end <= terms.size
  claim terms[..end].count(own => own == term)
    == range_list(intake.first_student, intake.first_student + end)
      .count(student => usual_term(study, intake.seed, student, intake.horizon) == term)

  if end > 0 {
    records_are_counted(intake, study, luck, terms, term, end - 1)
  }
}

proof fn any_order_adds_up(
  intake: Intake,
  study: Study,
  trial: Size,
  measure: Measure,
  order: [Member],
  size: Size,
) {
  require trial < study.trials.size,
    order.size == size,
    every member in 0..size {
      any listed in order { listed == member }
    }

  decreases size
  claim intake.total(order, study, trial, measure)
    == range_list(intake.first_student, intake.first_student + size)
      .sum(student => share(study, trial, measure, intake.seed, student, intake.horizon))

  if size == 0 { return }
  at = order.find_where(listed => listed == size - 1) else 0

  any_order_adds_up(intake, study, trial, measure, order.without(at), size - 1)
  sum_without(order, at, member => intake.share(member, study, trial, measure))
}

proof fn a_new_exam_is_sat(
  intake: Intake,
  members: [Member],
  before: Block,
  after: Block,
  outline: Outline,
  exams: [Exam],
  new: NewExam,
  failures: Counts,
) {
  require intake.is_enrolled(members, before, outline, exams), after.is_like(before, new.course)
  require new.course < exams.size, before.term <= outline.first_terms[new.course]
  require every lane in 0..lanes {
    not after.has_to_pass(new.course, lane)
      or after.failures_left(new.course, lane) == failures.number(lane)
  }

  require every lane, member in members {
    number = intake.first_student + member
    number <= u32.max_value()
      and failures.number(lane) == new.exam.failures_of(intake.seed, u32(number))
  }

  spec changed = exams.with_item_at(new.course, new.exam)
  claim intake.is_enrolled(members, after, outline, changed)

  prove every lane, member in members {
    after.follows(outline, Student { lane, failures: intake.luck(member, changed) })
  } by {
    own = u8(failures.number(lane))
    prove intake.luck(member, changed) == intake.luck(member, exams).with_item_at(new.course, own)
    block.a_follower_takes_new_luck(
      before,
      after,
      outline,
      Student { lane, failures: intake.luck(member, exams) },
      new.course,
      own,
    )
  }
}

pub spec fn Tally.is_sum_of(self, one: Tally, other: Tally) -> Bool {
  @by_term.size == one.by_term.size
    and @by_term.size == other.by_term.size
    and @savings.size == one.savings.size
    and @savings.size == other.savings.size
    and (every term, count in @by_term { count == one.by_term[term] + other.by_term[term] })
    and every trial, saving in @savings {
      every measure: Measure {
        saving.total(measure)
          == one.savings[trial].total(measure) + other.savings[trial].total(measure)
      }
    }
}

pub proof fn neighbors_add_up(
  sum: Tally,
  one: Tally,
  other: Tally,
  study: Study,
  seed: u64,
  horizon: Horizon,
  first: Int,
  middle: Int,
  end: Int,
) {
  require sum.is_sum_of(one, other),
    one.is_of(study, seed, horizon, first, middle),
    other.is_of(study, seed, horizon, middle, end)
  claim sum.is_of(study, seed, horizon, first, end)

  prove range_list(first, end) == range_list(first, middle) + range_list(middle, end)
}
