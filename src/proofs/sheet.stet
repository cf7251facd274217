// What a sheet's words say about each student.
part of sheet

pub spec type Layout = in_lines | in_pairs

spec fn spot_of(member: Int) -> Int { member / 512 * 512 + 8 * (member % 64) + member / 64 % 8 }

spec fn bit_in(column: [u64], layout: Layout, member: Int, bit: Int) -> Bool {
  opaque
  match layout {
    :in_lines => has_bit(
      word_at(column, 2 * spot_of(member - member % 64) + line_words * (bit % 64) + bit / 64),
      member % 64,
    )
    :in_pairs => has_bit(word_at(column, 2 * spot_of(member) + bit / 64), bit % 64)
  }
}

// One bit of a student's record.
pub spec fn Sheet.bit(self, layout: Layout, member: Int, bit: Int) -> Bool {
  opaque

  claim if result { 0 <= member <= 1 << 56 and 0 <= bit <= 1 << 56 }

  0 <= member <= 1 << 56
    and 0 <= bit <= 1 << 56
    and bit / column_bits < @columns.size
    and bit_in(@columns[bit / column_bits], layout, member, bit % column_bits)
}

pub spec fn Sheet.has_number(self, layout: Layout, member: Int, field: Field, number: u8) -> Bool {
  every place in 0..8 {
    has_bit(number, place)
      == (place < field.width and @bit(layout, member, field.first_bit + place))
  }
}

// Whatever number the field has, it's this one.
spec fn Sheet.is_loaded(self, member: Int, field: Field, loaded: Int) -> Bool {
  opaque
  every number: u8 {
    loaded == number or not @has_number(:in_lines, member, field, number)
  }
}

pub spec fn Sheet.has_luck(
  self,
  layout: Layout,
  member: Int,
  fields: [Field],
  failures: [u8],
) -> Bool {
  opaque

  claim if result { fields.size == failures.size }

  fields.size == failures.size
    and every course, field in fields { @has_number(layout, member, field, failures[course]) }
}

spec fn Sheet.has_failures(
  self,
  member: Int,
  field: Field,
  exam: Exam,
  seed: u64,
  students: Students,
) -> Bool {
  lane = max(member, 0) % lanes
  not students.present.holds(lane)
    or @has_number(:in_lines, member, field, exam.failures_of(seed, students.numbers[lane]))
}

spec fn Sheet.is_blank(self, first_member: Int, first_bit: Int) -> Bool {
  every member: Size {
    every bit: Size {
      member < first_member or bit < first_bit or not @bit(:in_lines, member, bit)
    }
  }
}

spec fn Sheet.agrees_below(self, end_bit: Int, other: Sheet) -> Bool {
  every member: Size {
    every bit in 0..end_bit {
      @bit(:in_lines, member, bit) == other.bit(:in_lines, member, bit)
    }
  }
}

spec fn Sheet.has_put(
  self,
  before: Sheet,
  start: Int,
  first_bit: Int,
  width: Int,
  counts: Counts,
) -> Bool {
  every member: Size {
    every bit: Size {
      @bit(:in_lines, member, bit)
        == if start <= member < start + lanes and first_bit <= bit < first_bit + min(width, 8) {
          counts.digits[bit - first_bit].holds(member - start)
        } else {
          before.bit(:in_lines, member, bit)
        }
    }
  }
}

spec fn are_mirrored(before: [u64], after: [u64]) -> Bool {
  every member: Size {
    every bit in 0..column_bits {
      bit_in(after, :in_pairs, member, bit) == bit_in(before, :in_lines, member, bit)
        and bit_in(after, :in_lines, member, bit) == bit_in(before, :in_pairs, member, bit)
    }
  }
}

proof fn transposing_mirrors(before: [u64], after: [u64]) {
  require before.size == after.size,
    after.size % block_words == 0,
    every at in 0..after.size { is_transposed(before, after, at) }
  claim are_mirrored(before, after)

  prove every member: Size {
    every bit in 0..column_bits {
      bit_in(after, :in_pairs, member, bit) == bit_in(before, :in_lines, member, bit)
        and bit_in(after, :in_lines, member, bit) == bit_in(before, :in_pairs, member, bit)
    }
  } by {
    corner = member / 512 * tile_words + 2 * (member / 64 % 8) + bit / 64
    (in_line, in_pair) = (corner + line_words * (bit % 64), corner + line_words * (member % 64))
    prove in_line / line_words % 64 == bit % 64, in_pair / line_words % 64 == member % 64
  }
}

spec fn is_same_pair(one: [u64], spot: Int, other: [u64], other_spot: Int) -> Bool {
  word_at(one, 2 * spot) == word_at(other, 2 * other_spot)
    and word_at(one, 2 * spot + 1) == word_at(other, 2 * other_spot + 1)
}

// The row's words have been written where they belong, as far as `end`.
spec fn is_scattered(digit: Row, before: [u64], after: [u64], end: Int) -> Bool {
  before.size == bit_span and after.size == bit_span and every at in 0..bit_span {
    after[at]
      == if at < end and at % 2 == 0 and at % tile_words < line_words {
        digit.bits[at / tile_words][at % tile_words / 2]
      } else {
        before[at]
      }
  }
}

proof fn a_row_is_put(
  before: [u64],
  after: [u64],
  start: Size,
  bit: Size,
  digit: Row,
  member: Size,
  other: Size,
) {
  spec first = 2 * start + line_words * (bit % 64) + bit / 64

  require start % lanes == 0,
    bit < column_bits,
    other < column_bits,
    before.size == after.size,
    first + bit_span <= after.size
  require is_scattered(
    digit,
    before[first..first + bit_span],
    after[first..first + bit_span],
    bit_span,
  )
  require every at in 0..after.size { first <= at < first + bit_span or after[at] == before[at] }

  claim bit_in(after, :in_lines, member, other)
    == if other == bit and start <= member < start + lanes {
      digit.holds(member - start)
    } else {
      bit_in(before, :in_lines, member, other)
    }
}
