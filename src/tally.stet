// Carries out a study's trials on one batch of students.
import ./block { Block, Horizon }
import ./roster { Member, Roster, RosterSize }
import ./row { Row, lanes }
import ./saving { Saving }
import ./study { Study }

// How many usually graduate in each term, and what each trial saves.
pub data Tally { by_term: List<Int> = [], savings: List<Saving> = [] }

// An empty tally holds no memory, and takes its sizes from the first that's added.
pub fn Tally.add(edit self, take more: Tally) {
  if @by_term.is_empty() {
    self = more
    return
  }

  for term, count in more.by_term { @by_term[term] += count }
  for trial, saving in more.savings { @savings[trial].add(saving) }
}

type Batch {
  seed: u64,
  horizon: Horizon,
  roster: Roster,
  usual: Block,
  changed: Block,
  savings: List<Saving>,
}

pub fn Tally.of(
  study: Study,
  first_student: u32,
  size: RosterSize,
  seed: u64,
  horizon: Horizon,
) -> Tally {
  var usual = Block.new(study.exams.size)
  roster = Roster.new(first_student, size, seed, study.exams, study.plans[0], horizon, edit usual)

  // A block runs until its slowest student is done, so those who take as long are put together.
  (by_term, order) = roster.by_term()
  savings = List.filled(study.trials.size, Saving {})
  var batch = Batch { seed, horizon, roster, usual, changed: Block.new(study.exams.size), savings }
  for members in order.chunks(lanes) { batch.try_all(members, study) }
  Tally { by_term: by_term[..horizon + 2], savings: batch.savings }
}

fn Batch.try_all(edit self, members: [Member], study: Study) {
  before = @roster.enroll(members, edit @usual)
  present = Row.first(members.size)
  for start in study.starts {
    trial = study.trials[start.trial]
    _ = @usual.run_until(min(start.after_terms, @horizon), study.plans[0])
    @changed.copy_from(@usual)
    for new in trial.new_exams {
      @changed.set_failures(new.course, new.exam.failures(@seed, @roster.students(members)))
    }

    after = @changed.graduation_terms(study.plans[trial.plan], @horizon)
    @savings[start.trial].add(Saving.of(present, before, after, @horizon))
  }
}
