// Sends a whole cohort of students through a degree, a block at a time and on all cores.
import parallel
import ./block { Attempt, Block, Horizon }
import ./change { Change }
import ./degree { Degree }
import ./luck { Exam, Students }
import ./plan { Plan }
import ./row { Row, lanes }
import ./saving { Saving }

// Students are numbered from 0, in 32 bits. This leaves room to fill the last block.
pub type StudentCount = Int where 1 <= it <= 4_000_000_000

pub data Cohort { size: StudentCount, seed: u64, horizon: Horizon = 254 }

// How many pieces a cohort is cut into, for the cores to share.
const parts = 32

// How many proposals share one drawing of the exams. More would keep more plans in memory.
const proposals_per_batch = 64

fn Cohort.block_count(self) -> Int { @size.ceil_div(lanes) }

fn Cohort.block(self, index: Int, exams: [Exam]) -> Block {
  var students = Block.new(exams.size)
  numbered = @students(index)
  students.restart(numbered.present)
  for course, exam in exams {
    students.set_failures(course, exam.failures(@seed, numbered))
  }

  students
}

fn Cohort.students(self, index: Int) -> Students {
  Students.in_a_run(u32(index * lanes), @students_in_block(index))
}

fn exams_of(degree: Degree) -> List<Exam> { degree.courses.map(course => Exam.of(course)) }

// The last block may have spare lanes, which mustn't be counted.
fn Cohort.students_in_block(self, index: Int) -> Int { min(@size - index * lanes, lanes) }

pub fn Cohort.transcript(self, degree: Degree, student: Size) -> List<List<Attempt>> {
  require student < @size

  plan = Plan.of(degree)
  var students = @block(student / lanes, exams_of(degree))
  students.transcript(plan, @horizon, student % lanes)
}

// How many students graduate in each term, counting from 1. The last count, one past the horizon,
// is of those who haven't graduated.
pub data Graduations { by_term: List<Int> }

pub fn Cohort.graduations(self, degree: Degree) -> Graduations {
  plan = Plan.of(degree)
  exams = exams_of(degree)
  by_term = parallel.fold(
    @block_count(),
    parts,
    List.filled(@horizon + 2, 0),
    (edit counts, index) => {
      var students = @block(index, exams)
      terms = students.graduation_terms(plan, @horizon)
      for lane in 0..@students_in_block(index) { counts[terms.at(lane)] += 1 }
    },
    (edit counts, take part) => {
      for term, count in part { counts[term] += count }
    },
  )

  Graduations { by_term }
}

pub fn Graduations.students(self) -> Int { @by_term.sum() }
pub fn Graduations.horizon(self) -> Int { @by_term.size - 2 }
pub fn Graduations.unfinished(self) -> Int { @by_term[@horizon() + 1] }

pub fn Graduations.mean(self) -> F64 {
  var total = 0
  for term, count in @by_term { total += term * count }
  F64(total) / F64(@students())
}

// The first term by which at least this percentage of the students have graduated.
pub fn Graduations.percentile(self, percent: Int) -> Int {
  require 0 < percent <= 100

  students = @students()
  var so_far = 0
  for term, count in @by_term {
    so_far += count
    if 100 * so_far >= percent * students { return term }
  }

  panic("the counts add up to all of the students")
}

// What each proposal saves, when every student goes through the degree with it and without it, on
// the same draws. No proposal may make the degree impossible to finish.
pub fn Cohort.savings(self, degree: Degree, proposals: [List<Change>]) -> List<Saving> {
  usual = Version.of([], degree)
  batches = parallel.map(proposals.chunks(proposals_per_batch).list(), batch => {
    @compare(usual, parallel.map(batch, changes => Version.of(changes, degree)))
  })

  batches.flat_map(batch => batch)
}

type Version { plan: Plan, exams: List<Exam> }

fn Version.of(changes: [Change], degree: Degree) -> Version {
  changed = change.apply(changes, degree) catch _ { panic("a proposal leaves the degree possible") }
  Version { plan: Plan.of(changed), exams: exams_of(changed) }
}

fn Cohort.compare(self, usual: Version, versions: [Version]) -> List<Saving> {
  parallel.fold(
    @block_count(),
    parts,
    List.filled(versions.size, Saving {}),
    (edit savings, index) => {
      fresh = @block(index, usual.exams)
      numbered = @students(index)
      var students = copy fresh
      before = students.graduation_terms(usual.plan, @horizon)
      for at, version in versions {
        students.copy_from(fresh)
        for course, exam in version.exams {
          if exam == usual.exams[course] { continue }
          students.set_failures(course, exam.failures(@seed, numbered))
        }

        after = students.graduation_terms(version.plan, @horizon)
        savings[at].add(Saving.of(numbered.present, before, after, @horizon))
      }
    },
    (edit savings, take part) => {
      for at, more in part { savings[at].add(more) }
    },
  )
}
