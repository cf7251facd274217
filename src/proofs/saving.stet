// Shows that adding up digits, a row at a time, gives the sums over the students.
part of saving

// The number that a lane's lowest digits make.
spec fn low_part(counts: Counts, lane: Int, digits: Int) -> Int {
  require 0 <= digits <= 8
  claim 0 <= result < 1 << digits

  if digits == 0 { return 0 }
  low_part(counts, lane, digits - 1)
    + if counts.digits[digits - 1].holds(lane) { 1 << (digits - 1) } else { 0 }
}

proof fn eight_digits_are_all(counts: Counts) {
  claim every lane in 0..lanes { low_part(counts, lane, 8) == counts.number(lane) }
}

proof fn low_digits_decide(one: Counts, other: Counts, digits: Size) {
  require digits <= 8, every at in 0..digits { one.digits[at] == other.digits[at] }
  claim every lane in 0..lanes { low_part(one, lane, digits) == low_part(other, lane, digits) }

  if digits > 0 { low_digits_decide(one, other, digits - 1) }
}

spec fn signed(size: Int, is_negative: Bool) -> Int {
  if is_negative { -size } else { size }
}

spec fn square(number: Int) -> Int {
  opaque
  number * number
}

spec fn are_distances(
  sizes: Counts,
  later: Row,
  students: Row,
  before: Counts,
  after: Counts,
) -> Bool {
  every lane in 0..lanes {
    gain = if students.holds(lane) { before.number(lane) - after.number(lane) } else { 0 }
    later.holds(lane) == (gain < 0) and signed(sizes.number(lane), gain < 0) == gain
  }
}

proof fn a_row_adds(
  students: Row,
  weight: Int,
  end: Size,
  before: fn(Int) -> Int,
  after: fn(Int) -> Int,
) {
  require every lane in 0..end {
    after(lane) == before(lane) + if students.holds(lane) { weight } else { 0 }
  }

  claim range_list(0, end).sum(after)
    == range_list(0, end).sum(before) + weight * students.rank(end)

  if end > 0 { a_row_adds(students, weight, end - 1, before, after) }
}

proof fn a_row_counts(
  measure: Measure,
  counted: Row,
  students: Row,
  before: Counts,
  after: Counts,
  horizon: Int,
) {
  require every lane in 0..lanes {
    Int(counted.holds(lane))
      == if students.holds(lane) {
        measure.share(before.number(lane), after.number(lane), horizon)
      } else {
        0
      }
  }

  claim measure.in_lanes(students, before, after, horizon) == counted.rank(lanes)
  claim counted.rank(lanes) == 0 or any lane in 0..lanes { counted.holds(lane) }

  a_row_adds(
    counted,
    1,
    lanes,
    _ => 0,
    lane => if students.holds(lane) {
      measure.share(before.number(lane), after.number(lane), horizon)
    } else {
      0
    },
  )
  row.ranks_are_in_order(counted, lanes)
}

proof fn distances_add_up(
  sizes: Counts,
  later: Row,
  students: Row,
  before: Counts,
  after: Counts,
  horizon: Int,
) {
  require are_distances(sizes, later, students, before, after)
  claim Measure.terms.in_lanes(students, before, after, horizon)
    == range_list(0, lanes).sum(lane => signed(sizes.number(lane), later.holds(lane)))
  claim Measure.squares.in_lanes(students, before, after, horizon)
    == range_list(0, lanes).sum(lane => square(sizes.number(lane)))

  prove every lane in 0..lanes {
    square(sizes.number(lane))
      == if students.holds(lane) {
        Measure.squares.share(before.number(lane), after.number(lane), horizon)
      } else {
        0
      }
  } by {
    squares_ignore_signs(sizes.number(lane), before.number(lane), after.number(lane), horizon)
  }
}

proof fn squares_ignore_signs(size: Int, before: Int, after: Int, horizon: Int) {
  claim if size == before - after or size == after - before {
    square(size) == Measure.squares.share(before, after, horizon)
  }

  claim square(0) == 0
}

spec fn terms_below(sizes: Counts, later: Row, place: Int) -> Int {
  require 0 <= place <= 8

  range_list(0, lanes).sum(lane => signed(low_part(sizes, lane, place), later.holds(lane)))
}

spec fn squares_below(sizes: Counts, place: Int) -> Int {
  require 0 <= place <= 8

  range_list(0, lanes).sum(lane => square(low_part(sizes, lane, place)))
}

// The square of the digits up to `place`, without that one's products with those from `lower` on.
spec fn square_across(sizes: Counts, lane: Int, place: row.Word, lower: Int) -> Int {
  require 0 <= lower <= 8

  own = (1 << (2 * place)) + (low_part(sizes, lane, lower) << (place + 1))
  square(low_part(sizes, lane, place)) + if sizes.digits[place].holds(lane) { own } else { 0 }
}

spec fn squares_across(sizes: Counts, place: row.Word, lower: Int) -> Int {
  require 0 <= lower <= 8

  range_list(0, lanes).sum(lane => square_across(sizes, lane, place, lower))
}

proof fn a_digit_adds(sizes: Counts, later: Row, lost: Row, place: row.Word) {
  spec digit = sizes.digits[place]

  require every lane in 0..lanes {
    lost.holds(lane) == (digit.holds(lane) and later.holds(lane))
  }

  claim terms_below(sizes, later, place + 1)
    == terms_below(sizes, later, place) + (digit.rank(lanes) - 2 * lost.rank(lanes)) * (1 << place)
  claim squares_across(sizes, place, 0)
    == squares_below(sizes, place) + (digit.rank(lanes) << (2 * place))
  claim squares_across(sizes, place, place) == squares_below(sizes, place + 1)

  a_row_adds(
    digit,
    1 << place,
    lanes,
    lane => signed(low_part(sizes, lane, place), later.holds(lane)),
    lane => as_if_sooner(sizes, later, lane, place),
  )
  a_row_adds(
    lost,
    -2 * (1 << place),
    lanes,
    lane => as_if_sooner(sizes, later, lane, place),
    lane => signed(low_part(sizes, lane, place + 1), later.holds(lane)),
  )
  a_row_adds(
    digit,
    1 << (2 * place),
    lanes,
    lane => square(low_part(sizes, lane, place)),
    lane => square_across(sizes, lane, place, 0),
  )
  prove every lane in 0..lanes {
    square_across(sizes, lane, place, place) == square(low_part(sizes, lane, place + 1))
  }
}

spec fn as_if_sooner(sizes: Counts, later: Row, lane: Int, place: row.Word) -> Int {
  signed(low_part(sizes, lane, place), later.holds(lane))
    + if sizes.digits[place].holds(lane) { 1 << place } else { 0 }
}

proof fn two_digits_add(sizes: Counts, with_both: Row, place: row.Word, lower: row.Word) {
  require every lane in 0..lanes {
    with_both.holds(lane) == (sizes.digits[place].holds(lane) and sizes.digits[lower].holds(lane))
  }

  claim squares_across(sizes, place, lower + 1)
    == squares_across(sizes, place, lower) + (with_both.rank(lanes) << (place + lower + 1))

  a_row_adds(
    with_both,
    1 << (place + lower + 1),
    lanes,
    lane => square_across(sizes, lane, place, lower),
    lane => square_across(sizes, lane, place, lower + 1),
  )
}
