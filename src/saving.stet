// What a change does to the same students' graduation terms.
import ./block { Horizon }
import ./row { Counts, Row, nobody }

// A student's gain is how many terms sooner they graduate, and is negative if they're later. These
// are exact sums, so they don't depend on how the students were shared among cores.
pub data Saving {
  students: Int = 0,
  terms: Int = 0,    // The sum of the gains.
  squares: Int = 0,  // The sum of their squares.
  sooner: Int = 0,
  later: Int = 0,
  unfinished: Int = 0,  // Those who are still studying at the horizon, with the change.
}

// Takes each student's graduation term without the change, and with it. Other lanes don't count.
pub simd fn Saving.of(students: Row, before: Counts, after: Counts, horizon: Horizon) -> Saving {
  still_studying = after.over(u8(horizon)).both(students)
  unfinished = if still_studying.is_empty() { 0 } else { still_studying.count() }
  var moved = nobody
  for place in 0..8 {
    moved = moved.either(before.digits[place].xor(after.digits[place]))
  }

  moved = moved.both(students)
  if moved.is_empty() { return Saving { students: students.count(), unfinished } }

  // Subtracting leaves a borrow for those who are later.
  var sizes = Counts {}, later = nobody
  for place in 0..8 {
    differs = before.digits[place].xor(after.digits[place]).both(students)
    sizes.digits[place] = differs.xor(later)
    later = later.without(differs).either(after.digits[place].both(differs))
  }

  // Their gains are negated, by flipping the digits above the lowest 1.
  var negated = nobody
  for place in 0..8 {
    digit = sizes.digits[place]
    sizes.digits[place] = digit.xor(negated)
    negated = negated.either(digit.both(later))
  }

  var terms = 0, squares = 0
  for place in 0..sizes.width() {
    digit = sizes.digits[place]
    count = digit.count()
    terms += (count - 2 * digit.both(later).count()) * (1 << place)
    squares += count << (2 * place)
    for lower in 0..place {
      squares += digit.both(sizes.digits[lower]).count() << (place + lower + 1)
    }
  }

  Saving {
    students: students.count(),
    terms,
    squares,
    sooner: moved.without(later).count(),
    later: later.count(),
    unfinished,
  }
}

pub fn Saving.add(edit self, other: Saving) {
  @students += other.students
  @terms += other.terms
  @squares += other.squares
  @sooner += other.sooner
  @later += other.later
  @unfinished += other.unfinished
}

pub fn Saving.mean(self) -> F64 { F64(@terms) / F64(@students) }

// Half the width of the mean's 95% confidence interval. One student doesn't give one.
pub fn Saving.margin(self) -> F64? {
  if @students < 2 { return none }
  spread = i128(@squares) * @students - i128(@terms) * @terms
  students = F64(@students)
  1.96 * (F64(spread) / (students - 1.0)).sqrt() / students
}
