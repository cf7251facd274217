// Sends a whole cohort of students through a degree, a block at a time and on all cores.
import parallel
import ./block { Block, Horizon }
import ./degree { Degree }
import ./luck { lanes }
import ./plan { Plan }

// Students are numbered from 0, in 32 bits. This leaves room to fill the last block.
pub type StudentCount = Int where 1 <= it <= 4_000_000_000

pub data Cohort { size: StudentCount, seed: u64, horizon: Horizon = 254 }

// How many pieces a cohort is cut into, for the cores to share.
const parts = 32

fn Cohort.block_count(self) -> Int { @size.ceil_div(lanes) }

fn Cohort.block(self, index: Int, usual: Plan) -> Block {
  Block.new(usual, @seed, u32(index * lanes))
}

// The last block may have spare lanes, which mustn't be counted.
fn Cohort.students_in_block(self, index: Int) -> Int { min(@size - index * lanes, lanes) }

// How many students graduate in each term, counting from 1. The last count, one past the horizon,
// is of those who haven't graduated.
pub data Graduations { by_term: List<Int> }

pub fn Cohort.graduations(self, degree: Degree) -> Graduations {
  plan = Plan.of(degree)
  by_term = parallel.fold(
    @block_count(),
    parts,
    List.filled(@horizon + 2, 0),
    (edit counts, index) => {
      var students = @block(index, plan)
      terms = students.graduation_terms(plan, @horizon)
      for term in terms[..@students_in_block(index)] { counts[term] += 1 }
    },
    (edit counts, take part) => {
      for term, count in part { counts[term] += count }
    },
  )

  Graduations { by_term }
}

pub fn Graduations.students(self) -> Int { @by_term.sum() }
pub fn Graduations.horizon(self) -> Int { @by_term.size - 2 }
pub fn Graduations.unfinished(self) -> Int { @by_term[@horizon() + 1] }

pub fn Graduations.mean(self) -> F64 {
  var total = 0
  for term, count in @by_term { total += term * count }
  F64(total) / F64(@students())
}

// The first term by which at least this percentage of the students have graduated.
pub fn Graduations.percentile(self, percent: Int) -> Int {
  require 0 < percent <= 100

  students = @students()
  var so_far = 0
  for term, count in @by_term {
    so_far += count
    if 100 * so_far >= percent * students { return term }
  }

  panic("the counts add up to all of the students")
}
