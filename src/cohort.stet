// Sends a whole cohort of students through a degree, a block at a time and on all cores.
import parallel
import ./block { Attempt, Block, Horizon }
import ./change { Change }
import ./degree { Degree }
import ./luck { Exam, Students }
import ./outline { Outline }
import ./plan { Plan }
import ./row { Row, lanes }
import ./saving { Saving }
import ./study { Study }

// Students are numbered from 0, in 32 bits. This leaves room to fill the last block.
pub type StudentCount = Int where 1 <= it <= 4_000_000_000

pub data Cohort { size: StudentCount, seed: u64, horizon: Horizon = 254 }

// How many pieces a cohort is cut into, for the cores to share.
const parts = 32

// How many proposals share one drawing of the exams. More would keep more plans in memory.
fn proposals_per_study(degree: Degree) -> Int {
  max(64, 200_000 / (degree.courses.size * degree.seasons.size))
}

fn Cohort.block_count(self) -> Int { @size.ceil_div(lanes) }

fn Cohort.block(self, index: Int, exams: [Exam]) -> Block {
  var students = Block.new(exams.size)
  numbered = @students(index)
  students.restart(numbered.present)
  for course, exam in exams {
    students.set_failures(course, exam.failures(@seed, numbered))
  }

  students
}

fn Cohort.students(self, index: Int) -> Students {
  Students.in_a_run(u32(index * lanes), @students_in_block(index))
}

fn exams_of(degree: Degree) -> List<Exam> { degree.courses.map(course => Exam.of(course)) }

// The last block may have spare lanes, which mustn't be counted.
fn Cohort.students_in_block(self, index: Int) -> Int { min(@size - index * lanes, lanes) }

pub fn Cohort.transcript(self, degree: Degree, student: Size) -> List<List<Attempt>> {
  require student < @size

  plan = Plan.of(Outline.of(degree))
  var students = @block(student / lanes, exams_of(degree))
  students.transcript(plan, @horizon, student % lanes)
}

// How many students graduate in each term, counting from 1. The last count, one past the horizon,
// is of those who haven't graduated.
pub data Graduations { by_term: List<Int> }

pub fn Graduations.students(self) -> Int { @by_term.sum() }
pub fn Graduations.horizon(self) -> Int { @by_term.size - 2 }
pub fn Graduations.unfinished(self) -> Int { @by_term[@horizon() + 1] }

pub fn Graduations.mean(self) -> F64 {
  var total = 0
  for term, count in @by_term { total += term * count }
  F64(total) / F64(@students())
}

// The first term by which at least this percentage of the students have graduated.
pub fn Graduations.percentile(self, percent: Int) -> Int {
  require 0 < percent <= 100

  students = @students()
  var so_far = 0
  for term, count in @by_term {
    so_far += count
    if 100 * so_far >= percent * students { return term }
  }

  panic("the counts add up to all of the students")
}

// When students graduate from the degree as it is, and what each proposal saves.
pub data Survey { graduations: Graduations, savings: List<Saving> }

// Every student goes through the degree with each proposal and without it, on the same draws. No
// proposal may make the degree impossible to finish.
pub fn Cohort.survey(self, degree: Degree, proposals: [List<Change>]) -> Survey {
  @survey_in_studies(degree, proposals, proposals_per_study(degree))
}

fn Cohort.survey_in_studies(
  self,
  degree: Degree,
  proposals: [List<Change>],
  per_study: Size,
) -> Survey {
  if proposals.size <= per_study { return @carry_out(Study.of(degree, proposals)) }

  surveys = parallel.map(
    proposals.chunks(per_study).list(),
    some_of => @carry_out(Study.of(degree, some_of)),
  )
  Survey { graduations: surveys[0].graduations, savings: surveys.flat_map(one => one.savings) }
}

fn Cohort.carry_out(self, study: Study) -> Survey {
  (by_term, savings) = parallel.fold(
    @block_count(),
    parts,
    (List.filled(@horizon + 2, 0), List.filled(study.trials.size, Saving {})),
    (edit totals, index) => {
      var usual = @block(index, study.exams)
      numbered = @students(index)
      var students = copy usual
      before = students.graduation_terms(study.plans[0], @horizon)
      for lane in 0..@students_in_block(index) { totals.0[before.at(lane)] += 1 }
      for start in study.starts {
        trial = study.trials[start.trial]
        _ = usual.run_until(min(start.after_terms, @horizon), study.plans[0])
        students.copy_from(usual)
        for new in trial.new_exams {
          students.set_failures(new.course, new.exam.failures(@seed, numbered))
        }

        after = students.graduation_terms(study.plans[trial.plan], @horizon)
        totals.1[start.trial].add(Saving.of(numbered.present, before, after, @horizon))
      }
    },
    (edit totals, take part) => {
      for term, count in part.0 { totals.0[term] += count }
      for at, more in part.1 { totals.1[at].add(more) }
    },
  )

  Survey {
    graduations: Graduations { by_term },
    savings: study.answers.map(trial => savings[trial]),
  }
}
