// Carries out a study's trials on one batch of students.
part proofs/tally

import ./block { Block, HeldBack, Horizon, Student, notes_holds }
import ./luck { Exam, luck_of }
import ./outline { Outline }
import ./roster { Roster }
import ./row { Counts, Row, lanes }
import ./rules { graduation_term }
import ./saving { Measure, Saving }
import ./sheet { Member, MemberCount }
import ./shortcuts
import ./study { Audience, NewExam, Study, a_stand_in_gives_the_same_term, with_new }

// How many usually graduate in each term, and what each trial saves.
pub data Tally { by_term: List<Int> = [], savings: List<Saving> = [] }

// It's what the plain simulation gives for these students, with each of them counted once.
pub spec fn Tally.is_of(
  self,
  study: Study,
  seed: u64,
  horizon: Horizon,
  first: Int,
  end: Int,
) -> Bool {
  opaque

  claim if result {
    first <= end and @by_term.size == horizon + 2 and @savings.size == study.trials.size
  }

  students = range_list(first, end)
  first <= end
    and @by_term.size == horizon + 2
    and @savings.size == study.trials.size
    and (every term, count in @by_term {
      count == students.count(student => usual_term(study, seed, student, horizon) == term)
    })
    and every trial, saving in @savings {
      every measure: Measure {
        saving.total(measure)
          == students.sum(student => share(study, trial, measure, seed, student, horizon))
      }
    }
}

pub spec fn usual_term(study: Study, seed: u64, student: Int, horizon: Horizon) -> Int {
  opaque
  graduation_term(study.usual(), luck_of(study.exams, seed, student), horizon)
}

pub spec fn share(
  study: Study,
  trial: Size,
  measure: Measure,
  seed: u64,
  student: Int,
  horizon: Horizon,
) -> Int {
  opaque

  require trial < study.trials.size

  measure.share(
    usual_term(study, seed, student, horizon),
    study.term_in(trial, seed, student, horizon),
    horizon,
  )
}

pub fn Tally.add(edit self, more: Tally) {
  require more.by_term.size == @by_term.size, more.savings.size == @savings.size
  claim @is_sum_of(old self, more)

  for term, count in more.by_term { @by_term[term] += count }
  for trial, saving in more.savings { @savings[trial].add(saving) }
}

// Which students a batch has, and how they're simulated.
data Intake { first_student: u32, size: MemberCount, seed: u64, horizon: Horizon }

type Batch {
  intake: Intake,
  roster: Roster,
  usual: Block,
  changed: Block,

  // For each audience, those who have been set aside until they fill a block of their own.
  waiting: List<List<Member>>,
  savings: List<Saving>,
}

pub fn Tally.of(
  study: Study,
  first_student: u32,
  size: MemberCount,
  seed: u64,
  horizon: Horizon,
) -> Tally {
  claim result.is_of(study, seed, horizon, first_student, first_student + size)

  intake = Intake { first_student, size, seed, horizon }
  var usual = Block.new(study.exams.size)
  roster = Roster.new(first_student, size, seed, study.exams, study.plans[0], horizon, edit usual)
  prove intake.has_records(roster.luck, roster.terms, study)

  // A block runs until its slowest student is done, so those who take as long are put together.
  (by_term, order) = roster.by_term()
  prove every term in 0..256 {
    by_term[term] == range_list(first_student, first_student + size)
      .count(student => usual_term(study, seed, student, horizon) == term)
  } by {
    records_are_counted(intake, study, roster.luck, roster.terms, term, size)
  }

  var batch = Batch {
    intake,
    roster,
    usual,
    changed: Block.new(study.exams.size),
    waiting: List.filled(study.audiences.size, []),
    savings: List.filled(study.trials.size, Saving {}),
  }

  batch.try_in_order(order, study)
  prove every trial, saving in batch.savings {
    every measure: Measure {
      saving.total(measure) == range_list(first_student, first_student + size)
        .sum(student => share(study, trial, measure, seed, student, horizon))
    }
  } by {
    any_order_adds_up(intake, study, trial, measure, order, size)
  }

  Tally { by_term: by_term[..horizon + 2], savings: batch.savings }
}

fn Batch.try_in_order(edit self, order: [Member], study: Study) {
  proved require @is_for(study),
    @intake.has_all(order),
    every members in @waiting { members.is_empty() }
  proved require every saving in @savings { saving == Saving {} }
  claim @savings.size == study.trials.size
  claim every trial, saving in @savings {
    every measure: Measure {
      saving.total(measure) == @intake.total(order, study, trial, measure)
    }
  }

  for at in 0..order.size.ceil_div(lanes) {
    invariant @is_for(study), @has_added(order[..min(lanes * at, order.size)], old self, study)

    (start, end) = (lanes * at, min(lanes * at + lanes, order.size))
    @try_all(order[start..end], study)
    proof totals_join(@intake, study, order[..start], order[start..end])
  }

  for audience in 0..study.audiences.size {
    invariant @is_for(study),
      @has_added(order, old self, study),
      every done in 0..audience { @waiting[done].is_empty() }

    @try_waiting(audience, study)
  }
}

simd fn Batch.try_all(edit self, members: [Member], study: Study) {
  proved require @is_for(study), @intake.has_all(members), 0 < members.size <= lanes
  claim @is_for(study), @has_added(members, old self, study)

  before = @enroll(members, study)
  in_audiences = @find_audiences(members, study)

  // Moving students to another block costs about as much as a trial does.
  stays = List.filled_by(
    in_audiences.size,
    at => study.audiences[at] is :everyone or 2 * in_audiences[at].count() > members.size,
  )
  @try_those_who_stay(members, before, in_audiences, stays, study)
  @set_the_rest_aside(members, in_audiences, stays, study)
}

// Starts the usual block with these students, and returns their usual terms.
inline fn Batch.enroll(edit self, members: [Member], study: Study) -> Counts {
  proved require @is_for(study), @intake.has_all(members)
  claim @is_for(study),
    members.size <= lanes,
    @usual.term == 0,
    @intake.is_enrolled(members, @usual, study.usual(), study.exams)
  claim @intake.are_usual_terms(result, members, study)

  @roster.enroll(members, edit @usual)
}

inline fn Batch.find_audiences(edit self, members: [Member], study: Study) -> List<Row> {
  proved require @usual.term == 0, @intake.is_enrolled(members, @usual, study.usual(), study.exams)
  claim @intake.are_audiences(result, members, study)

  present = Row.first(members.size)
  held_back = @find_held_back(study)
  var found = List<Row>()
  found.reserve(study.audiences.size)
  for at, audience in study.audiences {
    invariant found.size == at,
      every done, students in found {
        @intake.is_audience(students, study.audiences[done], members, study)
      }

    students = present.both(match audience {
      :everyone => present
      :failed(course) => @usual.will_fail(course)
      :held_back(course, need) => held_back[course][need]
    })

    prove every lane, member in members {
      students.holds(lane)
        or study.can_leave_out(audience, @intake.luck(member, study.exams), @intake.horizon)
    } by {
      student = Student { lane, failures: @intake.luck(member, study.exams) }
      block.all_failures_are_left_at_first(@usual, study.usual(), student)
    }

    found.push(students)
  }

  found
}

fn Batch.find_held_back(edit self, study: Study) -> List<HeldBack> {
  claim if study.watch_plan is some(plan) {
    every student: Student {
      if @usual.follows(study.usual(), student) {
        notes_holds(result, plan, student, @usual.term, @intake.horizon)
      }
    }
  }

  plan = study.watch_plan else return []
  @changed.copy_from(@usual)
  @changed.held_back(plan, @intake.horizon)
}

// Counts everyone but those who are in a trial's audience when that audience doesn't stay.
inline fn Batch.try_those_who_stay(
  edit self,
  members: [Member],
  before: Counts,
  in_audiences: [Row],
  stays: [Bool],
  study: Study,
) {
  proved require @is_for(study),
    @usual.term == 0,
    @intake.is_enrolled(members, @usual, study.usual(), study.exams)
  proved require @intake.are_usual_terms(before, members, study),
    @intake.are_audiences(in_audiences, members, study)
  proved require stays.size == study.audiences.size,
    every at, audience in study.audiences { stays[at] or audience is not :everyone }
  claim @savings.size == study.trials.size
  claim every trial, own in study.trials {
    every measure: Measure {
      left_out = if stays[own.audience] {
        0
      } else {
        @intake.total_in(in_audiences[own.audience], members, study, trial, measure)
      }

      @savings[trial].total(measure)
        == (old @savings)[trial].total(measure)
          + @intake.total(members, study, trial, measure)
          - left_out
    }
  }

  for turn, at in study.order {
    invariant @is_ready_for(turn, members, study), @savings.size == study.trials.size
    invariant every trial, own in study.trials {
      every measure: Measure {
        inside = @intake.total_in(in_audiences[own.audience], members, study, trial, measure)
        outside = @intake.total(members, study, trial, measure) - inside
        @savings[trial].total(measure)
          == (old @savings)[trial].total(measure)
            + (if stays[own.audience] and has_had_turn(study, trial, turn) { inside } else { 0 })
            + if own.stand_in is some(stand_in) and has_had_turn(study, stand_in, turn) {
              outside
            } else {
              0
            }
      }
    }

    proof { a_turn_passes(study, turn) }

    audience = study.trials[at].audience
    if not stays[audience] { continue }

    after = @try_one(at, members, before, study)
    @count(at, in_audiences[audience], before, after, proof_only(members), study)
    @count_for_others(at, members, before, after, in_audiences, study)
  }

  proof { all_turns_pass(study) }

  prove every trial, own in study.trials {
    every measure: Measure {
      if own.stand_in is none {
        @intake.total_in(in_audiences[own.audience], members, study, trial, measure)
          == @intake.total(members, study, trial, measure)
      }
    }
  } by {
    two_rows_share_the_total(
      @intake,
      in_audiences[own.audience],
      row.nobody,
      members,
      study,
      trial,
      measure,
    )
  }
}

// Adds what the students in a row gain to a trial's saving.
inline fn Batch.count(
  edit self,
  trial: Size,
  students: Row,
  before: Counts,
  after: Counts,
  members: ProofOnly<List<Member>>,
  _study: Study,
) {
  proved require trial < _study.trials.size,
    @intake.are_usual_terms(before, members, _study),
    is_among(students, members.size)
  proved require every lane, member in members {
    not students.holds(lane) or after.number(lane) == @intake.term_in(member, _study, trial)
  }

  claim @savings.size == (old @savings).size
  claim every at, saving in @savings {
    every measure: Measure {
      saving.total(measure)
        == (old @savings)[at].total(measure)
          + if at == trial {
            @intake.total_in(students, members, _study, trial, measure)
          } else {
            0
          }
    }
  } by {
    lanes_are_members(@intake, students, before, after, members, _study, trial, measure)
  }

  @savings[trial].add(Saving.of(students, before, after, @intake.horizon))
}

// A stand-in's terms count for each of its trials, among those outside that trial's audience.
inline fn Batch.count_for_others(
  edit self,
  stand_in: Size,
  members: [Member],
  before: Counts,
  after: Counts,
  in_audiences: [Row],
  study: Study,
) {
  proved require stand_in < study.trials.size, @savings.size == study.trials.size
  proved require @intake.are_usual_terms(before, members, study),
    @intake.are_audiences(in_audiences, members, study)
  proved require @intake.are_terms_in(after, members, study, stand_in)
  claim @savings.size == study.trials.size
  claim every trial, own in study.trials {
    every measure: Measure {
      outside = @intake.total(members, study, trial, measure)
        - @intake.total_in(in_audiences[own.audience], members, study, trial, measure)
      @savings[trial].total(measure)
        == (old @savings)[trial].total(measure) + if own.stand_in == stand_in { outside } else { 0 }
    }
  }

  others = study.runs[stand_in].stands_in_for[..]
  if others.is_empty() { return }
  present = Row.first(members.size)
  for done, other in others {
    invariant every trial, own in study.trials {
      every measure: Measure {
        outside = @intake.total(members, study, trial, measure)
          - @intake.total_in(in_audiences[own.audience], members, study, trial, measure)
        @savings[trial].total(measure)
          == (old @savings)[trial].total(measure)
            + if others[..done].has(trial) { outside } else { 0 }
      }
    }

    prove others.count_of(other) == 1,
      other < study.trials.size,
      study.trials[other].stand_in == stand_in
    inside = in_audiences[study.trials[other].audience]
    rest = present.without(inside)
    prove every lane, member in members {
      not rest.holds(lane) or after.number(lane) == @intake.term_in(member, study, other)
    } by {
      a_stand_in_gives_the_same_term(
        study,
        other,
        @intake.seed,
        @intake.first_student + member,
        @intake.horizon,
      )
    }

    @count(other, rest, before, after, proof_only(members), study)
    prove every measure: Measure {
      @intake.total_in(rest, members, study, other, measure)
        == @intake.total(members, study, other, measure)
          - @intake.total_in(inside, members, study, other, measure)
    } by {
      two_rows_share_the_total(@intake, inside, rest, members, study, other, measure)
    }
  }
}

inline fn Batch.set_the_rest_aside(
  edit self,
  members: [Member],
  in_audiences: [Row],
  stays: [Bool],
  study: Study,
) {
  proved require @is_for(study),
    @intake.has_all(members),
    members.size <= lanes,
    stays.size == study.audiences.size
  proved require in_audiences.size == study.audiences.size,
    every students in in_audiences { is_among(students, members.size) }
  claim @is_for(study)
  claim every trial, own in study.trials {
    every measure: Measure {
      @counted(study, trial, measure)
        == (old self).counted(study, trial, measure)
          + if stays[own.audience] {
            0
          } else {
            @intake.total_in(in_audiences[own.audience], members, study, trial, measure)
          }
    }
  }

  var by_lane = [u16(0); lanes], picked = [u16(0); lanes + row.pick_margin]
  by_lane[..members.size].copy_from(members)
  for audience, students in in_audiences {
    invariant every trial, own in study.trials {
      every measure: Measure {
        @counted(study, trial, measure)
          == (old self).counted(study, trial, measure)
            + if stays[own.audience] or own.audience >= audience {
              0
            } else {
              @intake.total_in(in_audiences[own.audience], members, study, trial, measure)
            }
      }
    }

    if stays[audience] { continue }
    count = if students.is_empty() { 0 } else { students.pick(by_lane, edit picked) }
    proof {
      row.ranks_are_in_order(students, lanes)
      picking_keeps_the_total(@intake, students, members, by_lane, picked, study)
    }

    @set_aside(picked[..count], audience, study)
  }
}

fn Batch.set_aside(edit self, members: [Member], audience: Size, study: Study) {
  proved require @is_for(study), @intake.has_all(members)
  claim @is_for(study), @has_added_to(audience, members, old self, study)

  if members.is_empty() { return }
  fitting = members.first_items(lanes - @waiting[audience].size)
  @add_waiting(fitting, audience, study)
  if @waiting[audience].size == lanes { @try_waiting(audience, study) }
  if fitting.size < members.size { @add_waiting(members[fitting.size..], audience, study) }
  proof totals_join(@intake, study, fitting, members[fitting.size..])
}

inline fn Batch.add_waiting(edit self, members: [Member], audience: Size, _study: Study) {
  proved require @is_for(_study), @intake.has_all(members)
  claim @is_for(_study), @has_added_to(audience, members, old self, _study)

  @waiting[audience].reserve(lanes - @waiting[audience].size)
  @waiting[audience].extend(members)
}

// Runs an audience's trials on those who are waiting.
fn Batch.try_waiting(edit self, audience: Size, study: Study) {
  proved require @is_for(study)
  claim @is_for(study), @has_added([], old self, study)
  claim every at, members in @waiting {
    members == if at == audience { [] } else { (old @waiting)[at] }
  }

  members = replace(edit @waiting[audience], [])
  if members.is_empty() { return }

  before = @enroll(members, study)
  present = Row.first(members.size)
  for turn, at in study.order {
    invariant @is_ready_for(turn, members, study), @savings.size == study.trials.size
    invariant every trial, own in study.trials {
      every measure: Measure {
        @savings[trial].total(measure)
          == (old @savings)[trial].total(measure)
            + if own.audience == audience and has_had_turn(study, trial, turn) {
              @intake.total(members, study, trial, measure)
            } else {
              0
            }
      }
    }

    proof a_turn_passes(study, turn)
    if study.trials[at].audience != audience { continue }

    after = @try_one(at, members, before, study)
    @count(at, present, before, after, proof_only(members), study)
    prove every measure: Measure {
      @intake.total_in(present, members, study, at, measure)
        == @intake.total(members, study, at, measure)
    } by {
      two_rows_share_the_total(@intake, present, row.nobody, members, study, at, measure)
    }
  }

  proof all_turns_pass(study)
}

// Returns the graduation terms. A block's trials have to be tried in the study's order.
fn Batch.try_one(edit self, at: Size, members: [Member], before: Counts, study: Study) -> Counts {
  proved require at < study.trials.size,
    @usual.term <= study.runs[at].shared_terms,
    @roster.first_student == @intake.first_student
  proved require @intake.is_enrolled(members, @usual, study.usual(), study.exams),
    @intake.are_usual_terms(before, members, study)
  claim @intake.are_terms_in(result, members, study, at)
  claim @intake.is_enrolled(members, @usual, study.usual(), study.exams),
    @usual.term <= study.runs[at].shared_terms

  trial = study.trials[at]
  shared_terms = study.runs[at].shared_terms
  spec outline = study.outline_of(at)
  if shared_terms >= @intake.horizon and trial.new_exams.is_empty() {
    prove every member in members {
      @intake.term_in(member, study, at) == @intake.usual_term(member, study)
    } by {
      shortcuts.same_records_graduate_together(
        study.usual(),
        outline,
        @intake.luck(member, study.exams),
        @intake.horizon,
      )
    }

    return before
  }

  start = min(shared_terms, @intake.horizon)
  if @usual.term < start { _ = @usual.run_until(start, study.plans[0]) }
  @changed.copy_from(@usual)
  for done, new in trial.new_exams {
    invariant @changed.term == @usual.term,
      @intake.is_enrolled(
        members,
        @changed,
        study.usual(),
        with_new(study.exams, trial.new_exams[..done]),
      )

    spec exams = with_new(study.exams, trial.new_exams[..done])
    spec unchanged = @changed
    failures = new.exam.failures(@intake.seed, @roster.students(members))
    @changed.replace_failures(new.course, failures)
    proof a_new_exam_is_sat(
      @intake,
      members,
      unchanged,
      @changed,
      study.usual(),
      exams,
      new,
      failures,
    )
  }

  spec exams = with_new(study.exams, trial.new_exams)
  proof shortcuts.fewer_terms_start_alike(study.usual(), outline, shared_terms, @changed.term)
  prove every lane, member in members {
    @changed.follows(outline, Student { lane, failures: @intake.luck(member, exams) })
  } by {
    block.a_follower_changes_over(@changed, study.usual(), outline, Student {
      lane,
      failures: @intake.luck(member, exams),
    })
  }

  @changed.graduation_terms(study.plans[trial.plan], @intake.horizon)
}
