// Lays out a batch of students' records, either for a block's lanes or for picking one at a time.
part proofs/sheet

import ./block { Block, Student }
import ./luck { Exam, Students, luck_of }
import ./outline { Outline }
import ./row { Counts, Row, lanes, vectors }
import ./rules
import ./tiles { block_words, is_transposed, line_words, tile_words, word_at }

// A student's position in their batch.
pub type Member = u16
pub type MemberCount = Int where 1 <= it <= 1 << 16

// Where a number is in each record.
pub type Field { pub readonly first_bit: Size, pub readonly width: Int where 0 <= it <= 8 }

pub const term_field = Field { first_bit: 0, width: 8 }

// A column holds 128 bits of each record, in tiles of 512 students. A tile has 64 lines, each with
// eight pairs of words. At first a line has two of those bits for every student, which is what
// `put` and `get` work on. Once the tile is transposed, a pair has all of them for one student.
pub type Sheet { pub readonly columns: List<List<u64>> }

const column_bits = 128

// Where the words with one bit of a block's records start, and how far they reach.
inline fn first_word(start: Size, bit: Size) -> Size {
  2 * start + line_words * (bit % 64) + bit / 64 % 2
}

const bit_span = tile_words * (vectors - 1) + line_words - 1

// Where a student's pair is in a transposed column.
inline fn spot(member: Member) -> u16 {
  claim result == spot_of(member) by bits

  (member & 0xfe00) | ((member & 63) << 3) | ((member >> 6) & 7)
}

pub fn Sheet.new() -> Sheet { Sheet { columns: [] } }

// A sheet for picking one block of these records into.
pub fn Sheet.blank_block(self) -> Sheet {
  Sheet { columns: List.filled(@columns.size, new_column(1)) }
}

fn new_column(block_count: Size) -> List<u64> { List.filled(block_count * block_words, 0) }

// Fills an empty sheet with each exam's failures, and returns where they are.
pub inline fn Sheet.draw(
  edit self,
  first_student: u32,
  size: MemberCount,
  seed: u64,
  exams: [Exam],
) -> List<Field> {
  proved require @columns.is_empty()
  claim result.size == exams.size, every field in result { field.first_bit >= term_field.width }
  claim every member in 0..size {
    @has_luck(:in_lines, member, result, luck_of(exams, seed, first_student + member))
  }

  blocks = List.filled_by(size.ceil_div(lanes), at => {
    Students.in_a_run(first_student + u32(at * lanes), min(size - at * lanes, lanes))
  })

  prove every member in 0..size {
    students = blocks[member / lanes]
    students.present.holds(member % lanes)
      and students.numbers[member % lanes] == first_student + member
  }

  @add_column(blocks.size)
  var fields = List<Field>(), first_bit: Size = term_field.width
  for course, exam in exams {
    invariant fields.size == course, first_bit >= term_field.width, @is_blank(0, first_bit)
    invariant every field in fields {
      term_field.width <= field.first_bit <= first_bit - field.width
    }

    invariant every done, field in fields {
      every member in 0..size {
        @has_number(:in_lines, member, field, luck_of(exams, seed, first_student + member)[done])
      }
    }

    field = @add_exam(exam, seed, blocks, first_bit)
    fields.push(field)
    first_bit += field.width
  }

  fields
}

// A field widens as it has to. Earlier blocks are left with the zeros that they need there.
inline fn Sheet.add_exam(
  edit self,
  exam: Exam,
  seed: u64,
  blocks: [Students],
  first_bit: Size,
) -> Field {
  proved require @is_blank(0, first_bit), lanes * blocks.size <= 1 << 16
  claim result.first_bit == first_bit,
    @is_blank(0, first_bit + result.width),
    @agrees_below(first_bit, old self)
  claim every member in 0..lanes * blocks.size {
    @has_failures(member, result, exam, seed, blocks[member / lanes])
  }

  var field = Field { first_bit, width: 0 }
  for at, students in blocks {
    // Nothing has been written above the field, so widening it changes nobody's number.
    invariant @is_blank(0, first_bit + field.width), @is_blank(lanes * at, first_bit)

    failures = exam.failures(seed, students)
    field.width = max(field.width, failures.width())
    end_bit: Size = first_bit + field.width
    if end_bit > column_bits * @columns.size { @add_column(blocks.size) }
    @put(lanes * at, field, failures)
    prove every member in lanes * at..lanes * at + lanes {
      @has_failures(member, field, exam, seed, students)
    } by {
      row.has_all_its_digits(failures, member % lanes)
    }
  }

  field
}

fn Sheet.add_column(edit self, block_count: Size) {
  claim every member: Size {
    every bit: Size {
      @bit(:in_lines, member, bit) == (old self).bit(:in_lines, member, bit)
    }
  }

  @columns.push(new_column(block_count))
}

pub inline fn Sheet.put(edit self, start: Size, field: Field, counts: Counts) {
  proved require start % lanes == 0
  claim @has_put(old self, start, field.first_bit, field.width, counts)

  for place in 0..field.width {
    @put_row(start, field.first_bit + place, counts.digits[place])
  }
}

inline fn Sheet.put_row(edit self, start: Size, bit: Size, digit: Row) {
  proved require start % lanes == 0
  claim every member: Size {
    every other: Size {
      @bit(:in_lines, member, other)
        == if other == bit and start <= member < start + lanes {
          digit.holds(member - start)
        } else {
          (old self).bit(:in_lines, member, other)
        }
    }
  } by {
    a_row_is_put(
      (old @columns)[bit / column_bits],
      @columns[bit / column_bits],
      start,
      bit % column_bits,
      digit,
      member,
      other % column_bits,
    )
  }

  first = first_word(start, bit)
  scatter(digit, edit @columns[bit / column_bits][first..first + bit_span])
}

inline fn scatter(digit: Row, edit words: [u64]) {
  require words.size == bit_span
  claim is_scattered(digit, old words, words, bit_span)

  for v in 0..vectors {
    for k in 0..8 { words[tile_words * v + 2 * k] = digit.bits[v][k] }
  }
}

// `start` is the position of a block's first student.
pub inline fn Sheet.get(self, start: Size, bit: Size) -> Row {
  claim if start % lanes == 0 {
    every lane in 0..lanes { result.holds(lane) == @bit(:in_lines, start + lane, bit) }
  }

  first = first_word(start, bit)
  words = @columns[bit / column_bits][first..first + bit_span]
  Row.of_words((v, k) => words[tile_words * v + 2 * k])
}

// Starts the block again with `count` students, from position `start` on.
pub simd fn Sheet.enroll(
  self,
  start: Size,
  count: Size,
  fields: [Field],
  is_brought: [Bool],
  edit students: Block,
) {
  require students.course_count == fields.size
  proved require start % lanes == 0
  claim students.term == 0
  claim every outline: Outline {
    every student: Student {
      if student.lane < count
          and outline.degree.courses.size == fields.size
          and rules.on_arrival(outline.degree) == is_brought
          and @has_luck(:in_lines, start + student.lane, fields, student.failures) {
        students.follows(outline, student)
      }
    }
  } by {
    block.a_new_student_follows(students, Row.first(count), outline, student)
  }

  present = Row.first(count)
  students.restart(present, is_brought)
  for course, field in fields {
    invariant students.has_set_only(course),
      students.is_starting(present, is_brought),
      students.course_count == fields.size
    invariant every done in 0..course {
      every lane in 0..min(count, lanes) {
        not students.has_to_pass(done, lane)
          or @is_loaded(start + lane, fields[done], students.failures_left(done, lane))
      }
    }

    @load_failures(start, field, course, edit students)
  }
}

inline fn Sheet.load_failures(self, start: Size, field: Field, course: Size, edit students: Block) {
  proved require start % lanes == 0, students.has_set_only(course)
  claim students.has_set_only(course + 1), students.is_like(old students, course)
  claim every lane in 0..lanes {
    not students.has_to_pass(course, lane)
      or @is_loaded(start + lane, field, students.failures_left(course, lane))
  }

  students.set_failures(course, field.width, place => @get(start, field.first_bit + place))
}

// Changes from either layout to the other.
pub inline fn Sheet.transpose(edit self) {
  claim @columns.size == (old @columns).size
  claim every member: Size {
    every bit: Size {
      @bit(:in_pairs, member, bit) == (old self).bit(:in_lines, member, bit)
        and @bit(:in_lines, member, bit) == (old self).bit(:in_pairs, member, bit)
    }
  }

  for at in 0..@columns.size { transpose_column(edit @columns[at]) }
}

inline fn transpose_column(edit column: [u64]) {
  claim are_mirrored(old column, column)

  for block in 0..column.size.ceil_div(block_words) {
    invariant every at in 0..column.size {
      if at < block_words * block {
        is_transposed(old column, column, at)
      } else {
        column[at] == (old column)[at]
      }
    }

    start = block_words * block
    tiles.transpose(edit column[start..start + block_words])
  }

  proof transposing_mirrors(old column, column)
}

// The first `count` members' usual terms, from a transposed sheet.
pub inline fn Sheet.terms(self, count: MemberCount) -> List<u8> {
  claim result.size == count
  claim every member, term in result { @has_number(:in_pairs, member, term_field, term) }

  words = @columns[0][..]
  List.filled_by(count, member => u8.wrap(words[2 * Int(spot(u16(member)))]))
}

// Takes these members' records from a transposed sheet, and lays them out for `get`.
pub inline fn Sheet.pick(edit self, members: [Member], records: Sheet) {
  proved require @columns.size == records.columns.size
  claim @columns.size == records.columns.size
  claim every lane, member in members {
    every bit: Size {
      @bit(:in_lines, lane, bit) == records.bit(:in_pairs, member, bit)
    }
  }

  for at, column in records.columns {
    invariant every done in 0..at {
      every lane, member in members {
        every bit in 0..column_bits {
          bit_in(@columns[done], :in_lines, lane, bit)
            == bit_in(records.columns[done], :in_pairs, member, bit)
        }
      }
    }

    pick(members, column, edit @columns[at])
    transpose_column(edit @columns[at])
  }
}

simd fn pick(members: [Member], column: [u64], edit picked: [u64]) {
  require members.size <= lanes, picked.size == block_words
  claim every lane, member in members {
    every bit in 0..column_bits {
      bit_in(picked, :in_pairs, lane, bit) == bit_in(column, :in_pairs, member, bit)
    }
  }

  var spots = [u16(0); lanes]
  for lane, member in members { spots[lane] = spot(member) }

  for chunk in 0..members.size.ceil_div(64) {
    invariant every lane in 0..64 * chunk {
      is_same_pair(picked, spot_of(lane), column, spots[lane])
    }

    first = 64 * chunk
    to = 2 * Int(spot(u16(first)))
    pick_sixty_four(spots[first..first + 64], column, edit picked[to..to + 63 * line_words + 2])
  }
}

inline fn pick_sixty_four(spots: [u16], column: [u64], edit words: [u64]) {
  require spots.size == 64, words.size == 63 * line_words + 2
  claim every line in 0..64 { is_same_pair(words, 8 * line, column, spots[line]) }
  claim every at in 0..words.size { at % line_words < 2 or words[at] == (old words)[at] }

  for line in 0..64 {
    from = 2 * Int(spots[line])
    words[line_words * line..][..2].copy_from(column[from..from + 2])
  }
}
