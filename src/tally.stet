// Carries out a study's trials on one batch of students.
import ./block { Block, Horizon }
import ./roster { Member, Roster, RosterSize }
import ./row { Counts, Row, lanes }
import ./saving { Saving }
import ./study { Study }

// How many usually graduate in each term, and what each trial saves.
pub data Tally { by_term: List<Int> = [], savings: List<Saving> = [] }

// An empty tally holds no memory, and takes its sizes from the first that's added.
pub fn Tally.add(edit self, take more: Tally) {
  if @by_term.is_empty() {
    self = more
    return
  }

  for term, count in more.by_term { @by_term[term] += count }
  for trial, saving in more.savings { @savings[trial].add(saving) }
}

type Batch {
  seed: u64,
  horizon: Horizon,
  roster: Roster,
  usual: Block,
  changed: Block,

  // For each group, those who have been set aside until they fill a block of their own.
  waiting: List<List<Member>>,
  savings: List<Saving>,
}

pub fn Tally.of(
  study: Study,
  first_student: u32,
  size: RosterSize,
  seed: u64,
  horizon: Horizon,
) -> Tally {
  var usual = Block.new(study.exams.size)
  roster = Roster.new(first_student, size, seed, study.exams, study.plans[0], horizon, edit usual)

  // A block runs until its slowest student is done, so those who take as long are put together.
  (by_term, order) = roster.by_term()
  var batch = Batch {
    seed,
    horizon,
    roster,
    usual,
    changed: Block.new(study.exams.size),
    waiting: List.filled(study.groups.size, []),
    savings: List.filled(study.trials.size, Saving {}),
  }

  for members in order.chunks(lanes) { batch.try_all(members, study) }
  for group in 0..study.groups.size { batch.try_waiting(group, study) }
  Tally { by_term: by_term[..horizon + 2], savings: batch.savings }
}

simd fn Batch.try_all(edit self, members: [Member], study: Study) {
  before = @roster.enroll(members, edit @usual)
  present = Row.first(members.size)
  held_back = @find_held_back(study)
  in_groups = study.groups.map(group => match group {
    :everyone => present
    :failed(course) => @usual.will_fail(course).both(present)
    :held_back(course, need) => held_back[course][need]
  })

  // Moving students to another block costs about as much as a trial does.
  stays = in_groups.map(students => 2 * students.count() > members.size)
  for at in study.order {
    group = study.trials[at].group
    if not stays[group] { continue }

    after = @try_one(at, members, before, study)
    @savings[at].add(Saving.of(in_groups[group], before, after, @horizon))
    for trial in study.runs[at].stands_in_for {
      rest = present.without(in_groups[study.trials[trial].group])
      @savings[trial].add(Saving.of(rest, before, after, @horizon))
    }
  }

  var by_lane = [u16(0); lanes], picked = [u16(0); lanes + row.pick_margin]
  by_lane[..members.size].copy_from(members)
  for group, students in in_groups {
    if stays[group] or students.is_empty() { continue }
    count = students.pick(by_lane, edit picked)
    @set_aside(picked[..count], group, study)
  }
}

fn Batch.set_aside(edit self, members: [Member], group: Size, study: Study) {
  fitting = members.first_items(lanes - @waiting[group].size)
  @waiting[group].reserve(lanes - @waiting[group].size)
  @waiting[group].extend(fitting)
  if @waiting[group].size < lanes { return }

  @try_waiting(group, study)
  @waiting[group].extend(members[fitting.size..])
}

fn Batch.find_held_back(edit self, study: Study) -> List<[Row; 3]> {
  plan = study.watch_plan else return []
  @changed.copy_from(@usual)
  @changed.held_back(plan, @horizon)
}

// Runs a group's trials on those who are waiting.
fn Batch.try_waiting(edit self, group: Size, study: Study) {
  members = replace(edit @waiting[group], [])
  if members.is_empty() { return }

  before = @roster.enroll(members, edit @usual)
  for at in study.order {
    if study.trials[at].group != group { continue }
    after = @try_one(at, members, before, study)
    @savings[at].add(Saving.of(Row.first(members.size), before, after, @horizon))
  }
}

// Returns the graduation terms. A block's runs have to be tried in the study's order.
fn Batch.try_one(edit self, at: Size, members: [Member], before: Counts, study: Study) -> Counts {
  if study.runs[at].shared_terms >= @horizon { return before }

  trial = study.trials[at]
  if @usual.term < study.runs[at].shared_terms {
    _ = @usual.run_until(study.runs[at].shared_terms, study.plans[0])
  }

  @changed.copy_from(@usual)
  for new in trial.new_exams {
    @changed.replace_failures(new.course, new.exam.failures(@seed, @roster.students(members)))
  }

  @changed.graduation_terms(study.plans[trial.plan], @horizon)
}
