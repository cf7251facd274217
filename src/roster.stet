// Keeps a batch of students' exam results, so that any of them can be put in a block together
// without drawing again.
import ./block { Block, Horizon }
import ./luck { Exam, Students }
import ./plan { Plan }
import ./row { Counts, Row, Vector, lanes, vector, vectors }

// A student's position in the roster.
pub type Member = u16
pub type RosterSize = Int where 1 <= it <= 1 << 16

// Each student has a record of a few words. It holds their usual graduation term, and how often
// they fail each course, in no more bits than the batch needs.
pub type Roster {
  first_student: u32,
  size: RosterSize,
  failure_fields: List<Field>,
  records: Sheet,
  picked: Sheet,  // Has room for one block.
}

type Field { first_bit: Size, width: Int where 0 <= it <= 8 }

const term_field = Field { first_bit: 0, width: 8 }

// A list for each word of the records, with as many items as lanes. It's made of tiles of 64
// vectors. A tile either has a vector for each bit of the word, which `put` and `get` work on, or
// has been transposed, and has a whole word for each student.
type Sheet { columns: List<List<u64>> }

const tile_size = 512

// Draws every exam, and uses `scratch` to send the students through the usual plan.
pub simd fn Roster.new(
  first_student: u32,
  size: RosterSize,
  seed: u64,
  exams: [Exam],
  usual: Plan,
  horizon: Horizon,
  edit scratch: Block,
) -> Roster {
  block_count = size.ceil_div(lanes)
  var records = Sheet { columns: [List.filled(block_count * lanes, u64(0))] }
  var failure_fields = List<Field>(), first_bit: Size = term_field.width
  for exam in exams {
    var field = Field { first_bit, width: 0 }
    for start in 0..size by lanes {
      students = Students.in_a_run(first_student + u32(start), min(size - start, lanes))
      failures = exam.failures(seed, students)
      field.width = max(field.width, failures.width())
      if first_bit + field.width > 64 * records.columns.size {
        records.columns.push(List.filled(block_count * lanes, u64(0)))
      }

      records.put(start, field, failures)
    }

    failure_fields.push(field)
    first_bit += field.width
  }

  for start in 0..size by lanes {
    records.enroll(start, min(size - start, lanes), failure_fields, edit scratch)
    records.put(start, term_field, scratch.graduation_terms(usual, horizon))
    for edit column in records.columns { transpose(edit column[start..start + lanes]) }
  }

  picked = Sheet { columns: List.filled(records.columns.size, List.filled(lanes, u64(0))) }
  Roster { first_student, size, failure_fields, records, picked }
}

// Where a student's word is in a transposed column.
inline fn spot(member: Member) -> u16 {
  (member & 0xfe00) | ((member & 63) << 3) | ((member >> 6) & 7)
}

// How many usually graduate in each term, and everyone in that order.
pub fn Roster.by_term(self) -> ([Int; 256], List<Member>) {
  words = @records.columns[0][..]
  var counts = [0; 256]
  for member in 0..@size { counts[u8.wrap(words[spot(u16(member))])] += 1 }

  var next = [0; 256], order = List.filled(@size, u16(0))
  for term in 1..256 { next[term] = next[term - 1] + counts[term - 1] }
  for member in 0..@size {
    edit at = next[u8.wrap(words[spot(u16(member))])]
    order[at] = u16(member)
    at += 1
  }

  (counts, order)
}

// Starts the block again with these students in its first lanes. Returns their usual terms.
pub simd fn Roster.enroll(edit self, members: [Member], edit students: Block) -> Counts {
  require members.size <= lanes

  var spots = [u16(0); lanes]
  for lane, member in members { spots[lane] = spot(member) }
  for at, column in @records.columns {
    edit picked = @picked.columns[at][..lanes]
    pick(spots, column, edit picked)
    transpose(edit picked)
  }

  @picked.enroll(0, members.size, @failure_fields, edit students)
  @picked.get(0, term_field)
}

fn pick(spots: [u16; lanes], column: [u64], edit picked: [u64]) {
  require picked.size == lanes

  for v in 0..vectors {
    for bit in 0..64 {
      for k in 0..8 {
        picked[tile_size * v + 8 * bit + k] = column[spots[tile_size * v + 64 * k + bit]]
      }
    }
  }
}

pub simd fn Roster.students(self, members: [Member]) -> Students {
  require members.size <= lanes

  var numbers = [u32(0); lanes]
  for lane, member in members { numbers[lane] = @first_student + member }
  Students { present: Row.first(members.size), numbers }
}

inline fn Sheet.enroll(self, start: Size, count: Size, fields: [Field], edit students: Block) {
  students.restart(Row.first(count))
  for course, field in fields { students.set_failures(course, @get(start, field)) }
}

// `start` is the position of a block's first student.
inline fn Sheet.get(self, start: Size, field: Field) -> Counts {
  var counts = Counts {}
  for place in 0..8 {
    if place == field.width { break }
    bit = field.first_bit + place
    words = @columns[bit >> 6][start..start + lanes]
    counts.digits[place] = Row.of_words((v, k) => words[tile_size * v + 8 * (bit & 63) + k])
  }

  counts
}

inline fn Sheet.put(edit self, start: Size, field: Field, counts: Counts) {
  for place in 0..field.width {
    bit = field.first_bit + place
    edit words = @columns[bit >> 6][start..start + lanes]
    for v in 0..vectors {
      digit = counts.digits[place].bits[v]
      for k in 0..8 { words[tile_size * v + 8 * (bit & 63) + k] = digit[k] }
    }
  }
}

// In each tile, and for each of a vector's words, swaps bit i of vector j with bit j of vector i.
// It does so in two passes, since a whole tile doesn't fit in the registers.
simd fn transpose(edit words: [u64]) {
  require words.size == lanes

  for v in 0..vectors {
    edit tile = words[tile_size * v..tile_size * (v + 1)]
    for first in 0..8 { transpose_eight(edit tile, first, 8) }
    for group in 0..8 { transpose_eight(edit tile, 8 * group, 1) }
  }
}

// Takes eight vectors that are `step` apart, and transposes their pieces of `step` bits.
inline fn transpose_eight(edit tile: [u64], first: Size, step: Size) {
  require tile.size == tile_size, 1 <= step <= 8, first + 7 * step < 64

  var eight = [[u64(0); 8]; 8]
  for at in 0..8 { eight[at] = vector(k => tile[8 * (first + step * at) + k]) }
  swap_pieces(edit eight, 4, step)
  swap_pieces(edit eight, 2, step)
  swap_pieces(edit eight, 1, step)
  for at in 0..8 {
    for k in 0..8 { tile[8 * (first + step * at) + k] = eight[at][k] }
  }
}

inline fn swap_pieces(edit eight: [Vector; 8], apart: Size, step: Size) {
  width = apart * step
  even_pieces = u64.max_value() / ((u64(1) << width) + 1)
  for at in 0..8 {
    if (at & apart) != 0 { continue }
    (low, high) = (eight[at], eight[at | apart])
    eight[at] = vector(k => (low[k] & even_pieces) | ((high[k] <<% width) & ~even_pieces))
    eight[at | apart] = vector(k => ((low[k] >> width) & even_pieces) | (high[k] & ~even_pieces))
  }
}
