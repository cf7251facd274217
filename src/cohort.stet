// Sends a whole cohort of students through a degree, a block at a time and on all cores.
import parallel
import ./block { Attempt, Block, Horizon, Student, are_loads }
import ./change { Change }
import ./degree { Degree }
import ./luck { Students, exams_of, luck_of }
import ./outline { Outline }
import ./plan { Plan }
import ./row { Row, lanes }
import ./rules { graduation_term }
import ./saving { Saving }
import ./study { Study }
import ./tally { Tally }

// Students are numbered from 0, in 32 bits. This leaves room to fill the last block.
pub type StudentCount = Int where 1 <= it <= 4_000_000_000

pub data Cohort {
  size: StudentCount,
  seed: u64,
  horizon: Horizon = 254,

  // Larger batches can be sorted into more even blocks, but each core has one in memory. Twice
  // this was no faster, and half was slower.
  blocks_per_batch: Int where 1 <= it <= (1 << 16) / lanes = 16,
}

// How many pieces a cohort is cut into, for the cores to share.
const parts = 32

// How many proposals share one drawing of the exams. More would keep more plans in memory.
fn proposals_per_study(degree: Degree) -> Int {
  plan_size = degree.seasons.size * degree.courses.sum(course => 1 + course.needs.size / 4)
  max(64, 120_000 / plan_size)
}

fn Cohort.block_count(self) -> Int { @size.ceil_div(lanes) }

// Rounding up gives four or eight cores equal shares, even of a small cohort.
fn Cohort.batch_count(self) -> Int {
  min(@block_count().ceil_div(@blocks_per_batch).round_up(8), @block_count())
}

// The number of the batch's first student.
fn Cohort.batch_start(self, batch: Int) -> Int {
  min(@block_count() * batch / @batch_count() * lanes, @size)
}

pub fn Cohort.transcript(self, degree: Degree, student: Size) -> List<List<Attempt>> {
  require student < @size
  spec failures = luck_of(exams_of(degree), @seed, student)
  claim are_loads(result, Outline.of(degree), failures)
  claim result.size == min(graduation_term(Outline.of(degree), failures, @horizon), @horizon)

  alone = Students.in_a_run(u32(student), 1)
  var students = Block.new(degree.courses.size)
  students.restart(alone.present)
  for course, exam in exams_of(degree) {
    invariant students.is_starting(alone.present), students.course_count == degree.courses.size
    invariant every done in 0..course { students.failures_left(done, 0) == failures[done] }

    students.replace_failures(course, exam.failures(@seed, alone))
  }

  plan = Plan.of(Outline.of(degree))
  proof block.a_new_student_follows(students, alone.present, plan.source.outline, Student {
    lane: 0,
    failures,
  })

  students.transcript(plan, @horizon, 0)
}

// How many students graduate in each term, counting from 1. The last count, one past the horizon,
// is of those who haven't graduated.
pub data Graduations { by_term: List<Int> }

pub fn Graduations.students(self) -> Int { @by_term.sum() }
pub fn Graduations.horizon(self) -> Int { @by_term.size - 2 }
pub fn Graduations.unfinished(self) -> Int { @by_term[@horizon() + 1] }

pub fn Graduations.mean(self) -> F64 {
  var total = 0
  for term, count in @by_term { total += term * count }
  F64(total) / F64(@students())
}

// The first term by which at least this percentage of the students have graduated.
pub fn Graduations.percentile(self, percent: Int) -> Int {
  require 0 < percent <= 100

  students = @students()
  var so_far = 0
  for term, count in @by_term {
    so_far += count
    if 100 * so_far >= percent * students { return term }
  }

  panic("the counts add up to all of the students")
}

// When students graduate from the degree as it is, and what each proposal saves.
pub data Survey { graduations: Graduations, savings: List<Saving> }

// Every student goes through the degree with each proposal and without it, on the same draws. No
// proposal may make the degree impossible to finish.
pub fn Cohort.survey(self, degree: Degree, proposals: [List<Change>]) -> Survey {
  @survey_in_studies(degree, proposals, proposals_per_study(degree))
}

fn Cohort.survey_in_studies(
  self,
  degree: Degree,
  proposals: [List<Change>],
  per_study: Size,
) -> Survey {
  if proposals.size <= per_study { return @carry_out(Study.of(degree, proposals)) }

  surveys = parallel.map(
    proposals.chunks(per_study).list(),
    some_of => @carry_out(Study.of(degree, some_of)),
  )
  Survey { graduations: surveys[0].graduations, savings: surveys.flat_map(one => one.savings) }
}

fn Cohort.carry_out(self, study: Study) -> Survey {
  total = parallel.fold(
    @batch_count(),
    min(parts, @batch_count()),
    Tally {},
    (edit so_far, batch) => {
      (start, end) = (@batch_start(batch), @batch_start(batch + 1))
      so_far.add(Tally.of(study, u32(start), end - start, @seed, @horizon))
    },
    (edit so_far, take part) => so_far.add(part),
  )

  Survey {
    graduations: Graduations { by_term: total.by_term },
    savings: study.answers.map(trial => total.savings[trial]),
  }
}
