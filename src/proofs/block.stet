// What a block's bits stand for in one lane.
part of block

spec fn bit(rows: [Row], at: Int, lane: Int) -> Bool {
  0 <= at < rows.size and rows[at].holds(lane)
}

// What one course's rows say about one student.
spec data Standing { to_pass: Bool, to_pass_before: Bool, low_failures: Int }

spec fn standing(rows: [Row], first_row: Int, lane: Int) -> Standing {
  digits = first_row + low_failures
  Standing {
    to_pass: bit(rows, first_row + to_pass, lane),
    to_pass_before: bit(rows, first_row + to_pass_before, lane),
    low_failures: Int(bit(rows, digits, lane))
      + 2 * Int(bit(rows, digits + 1, lane))
      + 4 * Int(bit(rows, digits + 2, lane)),
  }
}

spec fn Standing.after_offer(self, is_taking: Bool) -> Standing {
  Standing {
    to_pass: @to_pass and not (is_taking and @low_failures == 0),
    to_pass_before: @to_pass,
    low_failures: if not is_taking {
      @low_failures
    } else if @low_failures == 0 {
      7
    } else {
      @low_failures - 1
    },
  }
}

spec fn Standing.has_run_out(self) -> Bool { @to_pass_before and not @to_pass }

spec fn low_digits(own: [Row], v: VectorIndex, at: Int) -> Int {
  require own.size == rows_per_course

  Int(is_on(own[low_failures].bits[v], at))
    + 2 * Int(is_on(own[low_failures + 1].bits[v], at))
    + 4 * Int(is_on(own[low_failures + 2].bits[v], at))
}

spec fn eights_in(digits: [Row; 5], lane: Int) -> Int {
  Int(digits[0].holds(lane))
    + 2 * Int(digits[1].holds(lane))
    + 4 * Int(digits[2].holds(lane))
    + 8 * Int(digits[3].holds(lane))
    + 16 * Int(digits[4].holds(lane))
}

spec fn digit_in(digits: [Vector], place: Size, at: Int) -> Int {
  Int(place < digits.size and is_on(digits[place], at))
}

spec fn low_number(digits: [Vector], count: Size, at: Int) -> Int {
  claim 0 <= result < 1 << count

  if count == 0 { return 0 }
  low_number(digits, count - 1, at)
    + if digit_in(digits, count - 1, at) == 1 { 1 << (count - 1) } else { 0 }
}

// The number that the digits have in one lane of their vectors.
spec fn number_in(digits: [Vector], at: Int) -> Int {
  opaque
  low_number(digits, min(digits.size, 8), at)
}

spec fn room_in<digits>(room: [[Vector; digits]; vectors], lane: Lane) -> Int {
  number_in(room[lane / 512], lane % 512)
}

pub spec fn is_held(held: [HeldBack], course: Int, need: Int, lane: Int) -> Bool {
  0 <= course < held.size and 0 <= need < 3 and held[course][need].holds(lane)
}

spec fn only_grows(before: [HeldBack], after: [HeldBack]) -> Bool {
  before.size == after.size and every course in 0..before.size {
    every need in 0..3 {
      every lane in 0..lanes {
        if is_held(before, course, need, lane) { is_held(after, course, need, lane) }
      }
    }
  }
}

proof fn credit_words_are_right(credits: u8) {
  claim every place in 0..8 { credit_words[credits][place] == spread(credits, place) }
}

proof fn digits_add_up(digits: [Vector], number: u8, count: Size, at: Int) {
  require count <= digits.size <= 8,
    every place, digit in digits { is_on(digit, at) == has_bit(number, place) }
  claim low_number(digits, count, at) == number % (1 << count) by { cases count }

  if count > 0 { digits_add_up(digits, number, count - 1, at) }
}

spec fn wants_and_fits(
  offering: Offering,
  rows: [Row],
  quotas: [Quota],
  room: Int,
  lane: Int,
) -> Bool {
  bit(rows, offering.first_row + to_pass, lane)
    and offering.credits <= room
    and if offering.group is some(group) {
      group < quotas.size and quotas[group].left(lane) > 0
    } else {
      true
    }
}

spec fn has_used_quota(
  offering: Offering,
  is_taken: Bool,
  before: [Quota],
  after: [Quota],
  lane: Int,
) -> Bool {
  before.size == after.size and every group, own in after {
    own.left(lane) == before[group].left(lane) - Int(is_taken and offering.is_in(group))
  }
}

spec fn standing_in(own: [Row], v: VectorIndex, at: Int) -> Standing {
  require own.size == rows_per_course

  Standing {
    to_pass: is_on(own[to_pass].bits[v], at),
    to_pass_before: is_on(own[to_pass_before].bits[v], at),
    low_failures: low_digits(own, v, at),
  }
}

proof fn standings_agree(own: [Row]) {
  require own.size == rows_per_course
  claim every lane in 0..lanes {
    standing(own, 0, lane) == standing_in(own, lane / 512, lane % 512)
  }
}

// Whether taking `cost` from `had` borrows from this place.
spec fn borrows(had: [Vector], cost: [Vector], place: Size, at: Int) -> Bool {
  place > 0
    and digit_in(had, place - 1, at)
      < digit_in(cost, place - 1, at) + Int(borrows(had, cost, place - 1, at))
}

spec fn is_flipped(had: [Vector], cost: [Vector], place: Size, at: Int) -> Bool {
  (digit_in(cost, place, at) == 1) != borrows(had, cost, place, at)
}

spec fn is_difference(
  digit: Vector,
  had: [Vector],
  cost: [Vector],
  place: Size,
  taking: Vector,
) -> Bool {
  place < had.size and every at in 0..512 {
    is_on(digit, at)
      == (is_on(had[place], at) != (is_on(taking, at) and is_flipped(had, cost, place, at)))
  }
}

proof fn borrowing_subtracts(
  had: [Vector],
  cost: [Vector],
  left: [Vector],
  is_taking: Bool,
  at: Int,
) {
  require cost.size <= had.size <= 8, left.size == had.size
  require not (is_taking and borrows(had, cost, had.size, at))
  require every place, digit in left {
    is_on(digit, at) == (is_on(had[place], at) != (is_taking and is_flipped(had, cost, place, at)))
  }

  claim borrows(had, cost, had.size, at) == (number_in(had, at) < number_in(cost, at))
  claim number_in(left, at) == number_in(had, at) - if is_taking { number_in(cost, at) } else { 0 }

  prove every count in 0..had.size + 1 {
    borrows(had, cost, count, at) == (low_number(had, count, at) < low_number(cost, count, at))
  }

  prove every count in 0..had.size + 1 {
    owed = if borrows(had, cost, count, at) { 1 << count } else { 0 }
    low_number(left, count, at)
      == low_number(had, count, at) + if is_taking { owed - low_number(cost, count, at) } else { 0 }
  }

  prove every count in cost.size..had.size + 1 {
    low_number(cost, count, at) == number_in(cost, at)
  }
}

spec fn is_taking(offering: Offering, rows: [Row], quotas: [Quota], room: Int, lane: Int) -> Bool {
  wants_and_fits(offering, rows, quotas, room, lane)
    and every need in 0..3 { not bit(rows, offering.needs[need], lane) }
}

spec fn is_kept_out(
  offering: Offering,
  rows: [Row],
  quotas: [Quota],
  room: Int,
  lane: Int,
  need: Int,
) -> Bool {
  wants_and_fits(offering, rows, quotas, room, lane)
    and every other in 0..3 { bit(rows, offering.needs[other], lane) == (other == need) }
}

// Only the rows of the course that starts at `first` may differ.
spec fn differ_only_from(first: Int, before: [Row], after: [Row]) -> Bool {
  before.size == after.size and every at in 0..after.size {
    first <= at < first + rows_per_course or after[at] == before[at]
  }
}
