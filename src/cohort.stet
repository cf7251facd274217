// Sends a whole cohort of students through a degree, a block at a time and on all cores.
part proofs/cohort

import ./block { Attempt, Block, Horizon, Student, are_loads }
import ./change { Change, exam_after }
import ./degree { Degree }
import ./luck { Exam, Students, exams_of, luck_of }
import ./outline { Outline }
import ./plan { Plan }
import ./row { Row, lanes }
import ./rules { graduation_term }
import ./saving { Measure, Saving }
import ./study { Study, layout_of, outline_after, with_new }
import ./tally { Tally }

// Students are numbered from 0, in 32 bits. This leaves room to fill the last block.
pub type StudentCount = Int where 1 <= it <= 4_000_000_000

pub data Cohort {
  size: StudentCount,
  seed: u64,
  horizon: Horizon = 254,

  // Larger batches can be sorted into more even blocks, but each core has one in memory. Twice
  // this was no faster, and half was slower.
  blocks_per_batch: Int where 1 <= it <= (1 << 16) / lanes = 16,
}

// How many pieces a cohort is cut into, for the cores to share.
const parts = 32

// How many proposals share one drawing of the exams. More would keep more plans in memory.
fn proposals_per_study(degree: Degree) -> Int {
  plan_size = degree.seasons.size * degree.courses.sum(course => {
    1 + course.needs.size / 4 + course.needs_one_of.sum(choice => 2 + choice.size / 4)
  })

  max(64, 120_000 / plan_size)
}

fn Cohort.block_count(self) -> Int { @size.ceil_div(lanes) }

// Rounding up gives four or eight cores equal shares, even of a small cohort.
fn Cohort.batch_count(self) -> Int {
  claim result >= 1

  min(@block_count().ceil_div(@blocks_per_batch).round_up(8), @block_count())
}

// The number of the batch's first student.
fn Cohort.batch_start(self, batch: Int) -> Int {
  claim if batch == 0 { result == 0 }
  claim if batch == @batch_count() { result == @size }

  min(@block_count() * batch / @batch_count() * lanes, @size)
}

// Each term has just the courses and results that the plain simulation gives this student, until
// they graduate or it stops.
pub fn Cohort.transcript(self, degree: Degree, student: Size) -> List<List<Attempt>> {
  require student < @size
  spec failures = luck_of(exams_of(degree), @seed, student)
  claim are_loads(result, Outline.of(degree), failures)
  claim result.size == min(graduation_term(Outline.of(degree), failures, @horizon), @horizon)

  alone = Students.in_a_run(u32(student), 1)
  var students = Block.new(degree.courses.size)
  students.restart(alone.present, degree.brought_flags())
  for course, exam in exams_of(degree) {
    invariant students.is_starting(alone.present, rules.on_arrival(degree)),
      students.course_count == degree.courses.size
    invariant every done in 0..course {
      not students.has_to_pass(done, 0) or students.failures_left(done, 0) == failures[done]
    }

    students.replace_failures(course, exam.failures(@seed, alone))
  }

  plan = Plan.of(Outline.of(degree))
  proof block.a_new_student_follows(students, alone.present, plan.source.outline, Student {
    lane: 0,
    failures,
  })

  students.transcript(plan, @horizon, 0)
}

// How many students graduate in each term, counting from 1. The last count, one past the horizon,
// is of those who haven't graduated.
pub data Graduations { by_term: List<Int> }

pub fn Graduations.students(self) -> Int { @by_term.sum() }
pub fn Graduations.horizon(self) -> Int { @by_term.size - 2 }
pub fn Graduations.unfinished(self) -> Int { @by_term[@horizon() + 1] }

pub fn Graduations.mean(self) -> F64 {
  var total = 0
  for term, count in @by_term { total += term * count }
  F64(total) / F64(@students())
}

// The first term by which at least this percentage of the students have graduated.
pub fn Graduations.percentile(self, percent: Int) -> Int {
  require 0 < percent <= 100

  students = @students()
  var so_far = 0
  for term, count in @by_term {
    so_far += count
    if 100 * so_far >= percent * students { return term }
  }

  panic("the counts add up to all of the students")
}

// When students graduate from the degree as it is, and what each proposal saves.
pub data Survey { graduations: Graduations, savings: List<Saving> }

// One version of a degree, as the plain simulation takes it.
pub spec data Setup { outline: Outline, exams: List<Exam> }

pub spec fn Cohort.plain_term(self, student: Int, setup: Setup) -> Int {
  graduation_term(setup.outline, luck_of(setup.exams, @seed, student), @horizon)
}

pub spec fn Cohort.are_plain_graduations(self, graduations: Graduations, usual: Setup) -> Bool {
  opaque
  graduations.by_term.size == @horizon + 2 and every term, count in graduations.by_term {
    count == range_list(0, @size).count(student => @plain_term(student, usual) == term)
  }
}

// Every student goes through both versions from the first term, once, on the same draws.
pub spec fn Cohort.is_plain_saving(self, saving: Saving, usual: Setup, changed: Setup) -> Bool {
  opaque
  every measure: Measure {
    saving.total(measure) == range_list(0, @size).sum(student => {
      measure.share(@plain_term(student, usual), @plain_term(student, changed), @horizon)
    })
  }
}

pub spec fn exams_after(changes: [Change], usual: [Exam]) -> [Exam] {
  opaque

  claim study.are_exams_after(result, changes, usual)

  range_list(0, usual.size).map(course => exam_after(changes, course, usual[course]))
}

pub spec fn Setup.of(degree: Degree) -> Setup {
  Setup { outline: Outline.of(degree), exams: exams_of(degree) }
}

// The version with these changes.
pub spec fn Setup.after(changes: [Change], degree: Degree) -> Setup {
  Setup {
    outline: outline_after(layout_of(changes), degree),
    exams: exams_after(changes, exams_of(degree)),
  }
}

// Rules 4 and 5: the graduation terms, and what each proposal saves, are the plain simulation's.
pub spec fn Cohort.is_plain_survey(
  self,
  survey: Survey,
  degree: Degree,
  proposals: [List<Change>],
) -> Bool {
  usual = Setup.of(degree)
  @are_plain_graduations(survey.graduations, usual)
    and survey.savings.size == proposals.size
    and every at, changes in proposals {
      @is_plain_saving(survey.savings[at], usual, Setup.after(changes, degree))
    }
}

// Rule 5: luck never passes for a saving.
pub proof fn no_change_saves_nothing(cohort: Cohort, saving: Saving, setup: Setup) {
  require cohort.is_plain_saving(saving, setup, setup)
  claim saving.terms == 0 and saving.sooner == 0 and saving.later == 0
  claim saving.students == cohort.size

  unfold cohort.is_plain_saving(saving, setup, setup)
  prove saving.total(:terms) == 0,
    saving.total(:sooner) == 0,
    saving.total(:later) == 0,
    saving.total(:students) == cohort.size
}

// Every student goes through the degree with each proposal and without it, on the same draws. No
// proposal may make the degree impossible to finish.
pub fn Cohort.survey(self, degree: Degree, proposals: [List<Change>]) -> Survey {
  claim @is_plain_survey(result, degree, proposals)

  @survey_in_studies(degree, proposals, proposals_per_study(degree))
}

fn Cohort.survey_in_studies(
  self,
  degree: Degree,
  proposals: [List<Change>],
  per_study: Size,
) -> Survey {
  require per_study > 0
  claim @is_plain_survey(result, degree, proposals)

  if proposals.size <= per_study { return @survey_in_one_study(degree, proposals) }

  spec usual = Setup.of(degree)
  var surveys = List.filled(proposals.size.ceil_div(per_study), Survey {
    graduations: Graduations { by_term: [] },
    savings: [],
  })

  surveys.parallel_each((at, edit own) => {
    invariant at == 0 or @are_plain_graduations(surveys[0].graduations, usual)
    invariant every done in 0..at {
      surveys[done].savings.size == min(per_study, proposals.size - done * per_study)
    }

    invariant every done in 0..at {
      every index, saving in surveys[done].savings {
        changes = proposals[done * per_study + index]
        @is_plain_saving(saving, usual, Setup.after(changes, degree))
      }
    }

    own = @survey_in_one_study(degree, proposals[at * per_study..].first_items(per_study))
  })

  var savings = List<Saving>()
  for done, own in surveys {
    invariant savings.size == min(done * per_study, proposals.size)
    invariant every at, saving in savings {
      changes = proposals[at]
      @is_plain_saving(saving, usual, Setup.after(changes, degree))
    }

    savings.extend(own.savings)
  }

  Survey { graduations: surveys[0].graduations, savings }
}

fn Cohort.survey_in_one_study(self, degree: Degree, proposals: [List<Change>]) -> Survey {
  claim @is_plain_survey(result, degree, proposals)

  spec usual = Setup.of(degree)
  trials = Study.of(degree, proposals)
  total = @carry_out(trials)
  proof a_tally_has_the_graduations(self, total, trials)
  prove every at, changes in proposals {
    @is_plain_saving(total.savings[trials.answers[at]], usual, Setup.after(changes, degree))
  } by {
    a_tally_has_the_saving(self, total, trials, trials.answers[at], changes)
  }

  Survey {
    graduations: Graduations { by_term: total.by_term },
    savings: trials.answers.map(trial => total.savings[trial]),
  }
}

// The first batch of one of `count` parts.
fn Cohort.part_start(self, part: Int, count: Int) -> Int { @batch_count() * part / count }

fn Cohort.carry_out(self, study: Study) -> Tally {
  claim result.is_of(study, @seed, @horizon, 0, @size)

  count = min(parts, @batch_count())
  var tallies = List.filled(count, Tally {})
  tallies.parallel_each((part, edit own) => {
    invariant every done in 0..part {
      tallies[done].is_of(
        study,
        @seed,
        @horizon,
        @batch_start(@part_start(done, count)),
        @batch_start(@part_start(done + 1, count)),
      )
    }

    own = @tally_batches(@part_start(part, count), @part_start(part + 1, count), study)
  })

  var total = copy tallies[0]
  for part in 1..count {
    invariant total.is_of(study, @seed, @horizon, 0, @batch_start(@part_start(part, count)))

    spec so_far = total
    total.add(tallies[part])
    proof tally.neighbors_add_up(
      total,
      so_far,
      tallies[part],
      study,
      @seed,
      @horizon,
      0,
      @batch_start(@part_start(part, count)),
      @batch_start(@part_start(part + 1, count)),
    )
  }

  total
}

fn Cohort.tally_batches(self, first: Int, end: Int, study: Study) -> Tally {
  require first < end
  claim result.is_of(study, @seed, @horizon, @batch_start(first), @batch_start(end))

  var total = @tally_batch(first, study)
  for batch in first + 1..end {
    invariant total.is_of(study, @seed, @horizon, @batch_start(first), @batch_start(batch))

    more = @tally_batch(batch, study)
    total.add(more)
  }

  total
}

fn Cohort.tally_batch(self, batch: Int, study: Study) -> Tally {
  claim result.is_of(study, @seed, @horizon, @batch_start(batch), @batch_start(batch + 1))

  (start, end) = (@batch_start(batch), @batch_start(batch + 1))
  Tally.of(study, u32(start), end - start, @seed, @horizon)
}
