// What a change does to the same students' graduation terms.
part proofs/saving

import ./block { Horizon }
import ./row { Counts, Row, lanes, nobody }

// A student's gain is how many terms sooner they graduate, and is negative if they're later. These
// are exact sums, so they don't depend on how the students were shared among cores.
pub data Saving {
  students: Int = 0,
  terms: Int = 0,    // The sum of the gains.
  squares: Int = 0,  // The sum of their squares.
  sooner: Int = 0,
  later: Int = 0,
  unfinished: Int = 0,  // Those who are still studying at the horizon, with the change.
}

// Names a Saving's fields, so that one claim can cover them all.
pub type Measure = students | terms | squares | sooner | later | unfinished

pub spec fn Saving.total(self, measure: Measure) -> Int {
  match measure {
    :students => @students
    :terms => @terms
    :squares => @squares
    :sooner => @sooner
    :later => @later
    :unfinished => @unfinished
  }
}

// What one student adds, given their graduation term without the change and with it.
pub spec fn Measure.share(self, before: Int, after: Int, horizon: Int) -> Int {
  opaque
  match self {
    :students => 1
    :terms => before - after
    :squares => (before - after) * (before - after)
    :sooner => Int(after < before)
    :later => Int(after > before)
    :unfinished => Int(after > horizon)
  }
}

pub spec fn Measure.in_lanes(
  self,
  students: Row,
  before: Counts,
  after: Counts,
  horizon: Int,
) -> Int {
  opaque
  range_list(0, lanes).sum(lane => if students.holds(lane) {
    @share(before.number(lane), after.number(lane), horizon)
  } else {
    0
  })
}

// Takes each student's graduation term without the change, and with it. Other lanes don't count.
pub simd fn Saving.of(students: Row, before: Counts, after: Counts, horizon: Horizon) -> Saving {
  claim every measure: Measure {
    result.total(measure) == measure.in_lanes(students, before, after, horizon)
  }

  still_studying = after.over(u8(horizon)).both(students)
  var saving = Saving { students: students.count() }
  if not still_studying.is_empty() { saving.unfinished = still_studying.count() }
  proof {
    a_row_counts(:students, students, students, before, after, horizon)
    a_row_counts(:unfinished, still_studying, students, before, after, horizon)
  }

  moved = differences(before, after).both(students)
  if moved.is_empty() {
    prove every measure: Measure {
      saving.total(measure) == measure.in_lanes(students, before, after, horizon)
    } by {
      if measure is not :students | :unfinished {
        a_row_counts(measure, moved, students, before, after, horizon)
      }
    }

    return saving
  }

  (sizes, later) = distances(students, before, after)
  sooner = moved.without(later)
  (terms, squares) = add_up(sizes, later)
  proof {
    a_row_counts(:sooner, sooner, students, before, after, horizon)
    a_row_counts(:later, later, students, before, after, horizon)
    distances_add_up(sizes, later, students, before, after, horizon)
  }

  Saving { ..saving, terms, squares, sooner: sooner.count(), later: later.count() }
}

inline fn differences(before: Counts, after: Counts) -> Row {
  claim every lane in 0..lanes {
    result.holds(lane) == (before.number(lane) != after.number(lane))
  }

  var found = nobody
  for place in 0..8 {
    invariant every lane in 0..lanes {
      found.holds(lane) == (low_part(before, lane, place) != low_part(after, lane, place))
    }

    found = found.either(before.digits[place].xor(after.digits[place]))
  }

  proof {
    eight_digits_are_all(before)
    eight_digits_are_all(after)
  }

  found
}

// How far each of these students moves, and those who are later.
inline fn distances(students: Row, before: Counts, after: Counts) -> (Counts, Row) {
  claim are_distances(result.0, result.1, students, before, after)

  // Subtracting leaves a borrow for those who are later.
  proof row.nobody_is_empty()
  var sizes = Counts {}, later = nobody
  for place in 0..8 {
    invariant every lane in 0..lanes {
      gain = if students.holds(lane) {
        low_part(before, lane, place) - low_part(after, lane, place)
      } else {
        0
      }

      low_part(sizes, lane, place) == gain + if later.holds(lane) { 1 << place } else { 0 }
    }

    spec earlier = sizes
    differs = before.digits[place].xor(after.digits[place]).both(students)
    sizes.digits[place] = differs.xor(later)
    later = later.without(differs).either(after.digits[place].both(differs))
    proof low_digits_decide(earlier, sizes, place)
  }

  // Their gains are negated, by flipping the digits above the lowest 1.
  spec wrapped = sizes
  var negated = nobody
  for place in 0..8 {
    invariant every lane in 0..lanes {
      part = low_part(wrapped, lane, place)
      negated.holds(lane) == (later.holds(lane) and part > 0)
        and low_part(sizes, lane, place)
          == if negated.holds(lane) { (1 << place) - part } else { part }
    }

    digit = sizes.digits[place]
    sizes.digits[place] = digit.xor(negated)
    negated = negated.either(digit.both(later))
  }

  proof {
    eight_digits_are_all(before)
    eight_digits_are_all(after)
    eight_digits_are_all(sizes)
  }

  (sizes, later)
}

// The sum of the gains, and of their squares.
inline fn add_up(sizes: Counts, later: Row) -> (Int, Int) {
  claim result.0 == range_list(0, lanes).sum(lane => signed(sizes.number(lane), later.holds(lane)))
  claim result.1 == range_list(0, lanes).sum(lane => square(sizes.number(lane)))

  width = sizes.width()
  var terms = 0, squares = 0
  for place in 0..width {
    invariant terms == terms_below(sizes, later, place), squares == squares_below(sizes, place)

    digit = sizes.digits[place]
    (count, lost) = (digit.count(), digit.both(later))
    terms += (count - 2 * lost.count()) * (1 << place)
    squares += count << (2 * place)
    proof a_digit_adds(sizes, later, lost, place)
    for lower in 0..place {
      invariant squares == squares_across(sizes, place, lower)

      with_both = digit.both(sizes.digits[lower])
      squares += with_both.count() << (place + lower + 1)
      proof two_digits_add(sizes, with_both, place, lower)
    }
  }

  prove every lane in 0..lanes { low_part(sizes, lane, width) == sizes.number(lane) } by {
    eight_digits_are_all(sizes)
  }

  (terms, squares)
}

pub fn Saving.add(edit self, other: Saving) {
  claim every measure: Measure {
    @total(measure) == (old self).total(measure) + other.total(measure)
  }

  @students += other.students
  @terms += other.terms
  @squares += other.squares
  @sooner += other.sooner
  @later += other.later
  @unfinished += other.unfinished
}

pub fn Saving.mean(self) -> F64 { F64(@terms) / F64(@students) }

// Half the width of the mean's 95% confidence interval. One student doesn't give one.
pub fn Saving.margin(self) -> F64? {
  if @students < 2 { return none }
  spread = i128(@squares) * @students - i128(@terms) * @terms
  students = F64(@students)
  1.96 * (F64(spread) / (students - 1.0)).sqrt() / students
}
