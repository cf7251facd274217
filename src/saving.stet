// What a change does to the same students' graduation terms.
import ./block { Horizon }
import ./luck { lanes }

// A student's gain is how many terms sooner they graduate, and is negative if they're later. These
// are exact sums, so they don't depend on how the students were shared among cores.
pub data Saving {
  students: Int = 0,
  terms: Int = 0,    // The sum of the gains.
  squares: Int = 0,  // The sum of their squares.
  sooner: Int = 0,
  later: Int = 0,
  unfinished: Int = 0,  // Those who are still studying at the horizon, with the change.
}

// Takes each student's graduation term without the change, and with it.
pub simd fn Saving.of(before: [u8], after: [u8], horizon: Horizon) -> Saving {
  require before.size == after.size, before.size <= lanes

  var terms: i32 = 0, squares: i32 = 0, sooner: i32 = 0, later: i32 = 0, unfinished: i32 = 0
  for k in 0..before.size {
    gain = i32(before[k]) - i32(after[k])
    terms += gain
    squares += gain * gain
    sooner += i32(gain > 0)
    later += i32(gain < 0)
    unfinished += i32(after[k] > u8(horizon))
  }

  Saving { students: before.size, terms, squares, sooner, later, unfinished }
}

pub fn Saving.add(edit self, other: Saving) {
  @students += other.students
  @terms += other.terms
  @squares += other.squares
  @sooner += other.sooner
  @later += other.later
  @unfinished += other.unfinished
}

pub fn Saving.mean(self) -> F64 { F64(@terms) / F64(@students) }

// Half the width of the mean's 95% confidence interval. One student doesn't give one.
pub fn Saving.margin(self) -> F64? {
  if @students < 2 { return none }
  spread = i128(@squares) * @students - i128(@terms) * @terms
  students = F64(@students)
  1.96 * (F64(spread) / (students - 1.0)).sqrt() / students
}
