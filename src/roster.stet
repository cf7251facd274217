// Keeps a batch of students' exam results, so that any of them can be put in a block together
// without drawing again.
import ./block { Block, Horizon }
import ./luck { Exam, Students }
import ./plan { Plan }
import ./row { Counts, Row, Vector, lanes, vector, vectors }

// A student's position in the roster.
pub type Member = u16
pub type RosterSize = Int where 1 <= it <= 1 << 16

// Each student has a record of a few words. It holds their usual graduation term, and how often
// they fail each course, in no more bits than the batch needs.
pub type Roster {
  first_student: u32,
  size: RosterSize,
  failure_fields: List<Field>,
  records: Sheet,
  picked: Sheet,  // Has room for one block.
}

type Field { first_bit: Size, width: Int where 0 <= it <= 8 }

const term_field = Field { first_bit: 0, width: 8 }

// A column holds 128 bits of each record, in tiles of 512 students. A tile has 64 lines, each with
// eight pairs of words. At first a line has two of those bits for every student, which is what
// `put` and `get` work on. Once the tile is transposed, a pair has all of them for one student.
type Sheet { columns: List<List<u64>> }

const column_bits = 128
const line_words = 16
const tile_words = 64 * line_words
const block_words = vectors * tile_words

fn new_column(block_count: Size) -> List<u64> { List.filled(block_count * block_words, 0) }

// Draws every exam, and uses `scratch` to send the students through the usual plan.
pub simd fn Roster.new(
  first_student: u32,
  size: RosterSize,
  seed: u64,
  exams: [Exam],
  usual: Plan,
  horizon: Horizon,
  edit scratch: Block,
) -> Roster {
  block_count = size.ceil_div(lanes)
  var records = Sheet { columns: [new_column(block_count)] }
  var failure_fields = List<Field>(), first_bit: Size = term_field.width
  blocks = List.filled_by(block_count, at => {
    Students.in_a_run(first_student + u32(at * lanes), min(size - at * lanes, lanes))
  })

  for exam in exams {
    var field = Field { first_bit, width: 0 }
    for at, students in blocks {
      failures = exam.failures(seed, students)
      field.width = max(field.width, failures.width())
      if first_bit + field.width > column_bits * records.columns.size {
        records.columns.push(new_column(block_count))
      }

      records.put(at * lanes, field, failures)
    }

    failure_fields.push(field)
    first_bit += field.width
  }

  for start in 0..size by lanes {
    records.enroll(start, min(size - start, lanes), failure_fields, edit scratch)
    records.put(start, term_field, scratch.graduation_terms(usual, horizon))
    for edit column in records.columns { transpose(edit column[2 * start..][..block_words]) }
  }

  picked = Sheet { columns: List.filled(records.columns.size, new_column(1)) }
  Roster { first_student, size, failure_fields, records, picked }
}

// Where a student's pair is in a transposed column.
inline fn spot(member: Member) -> u16 {
  (member & 0xfe00) | ((member & 63) << 3) | ((member >> 6) & 7)
}

// How many usually graduate in each term, and everyone in that order.
pub fn Roster.by_term(self) -> ([Int; 256], List<Member>) {
  words = @records.columns[0][..]
  var counts = [0; 256]
  for member in 0..@size { counts[u8.wrap(words[2 * Int(spot(u16(member)))])] += 1 }

  var next = [0; 256], order = List.filled(@size, u16(0))
  for term in 1..256 { next[term] = next[term - 1] + counts[term - 1] }
  for member in 0..@size {
    edit at = next[u8.wrap(words[2 * Int(spot(u16(member)))])]
    order[at] = u16(member)
    at += 1
  }

  (counts, order)
}

// Starts the block again with these students in its first lanes. Returns their usual terms,
// and anything in the other lanes.
pub simd fn Roster.enroll(edit self, members: [Member], edit students: Block) -> Counts {
  require members.size <= lanes

  for at, column in @records.columns {
    edit picked = @picked.columns[at][..block_words]
    pick(members, column, edit picked)
    transpose(edit picked)
  }

  @picked.enroll(0, members.size, @failure_fields, edit students)
  var terms = Counts {}
  for place in 0..8 {
    terms.digits[place] = @picked.get(0, term_field.first_bit + place)
  }

  terms
}

simd fn pick(members: [Member], column: [u64], edit picked: [u64]) {
  require members.size <= lanes, picked.size == block_words

  var spots = [u16(0); lanes]
  for lane, member in members { spots[lane] = spot(member) }
  for first in 0..members.size by 64 {
    to = 2 * Int(spot(u16(first)))
    edit words = picked[to..to + 63 * line_words + 2]
    for bit in 0..64 {
      from = 2 * Int(spots[first + bit])
      words[line_words * bit..][..2].copy_from(column[from..from + 2])
    }
  }
}

pub simd fn Roster.students(self, members: [Member]) -> Students {
  require members.size <= lanes

  var numbers = [u32(0); lanes]
  for lane, member in members { numbers[lane] = @first_student + member }
  Students { present: Row.first(members.size), numbers }
}

simd fn Sheet.enroll(self, start: Size, count: Size, fields: [Field], edit students: Block) {
  students.restart(Row.first(count))
  for course, field in fields {
    invariant students.has_set_only(course)

    students.set_failures(course, field.width, place => @get(start, field.first_bit + place))
  }
}

// `start` is the position of a block's first student.
inline fn Sheet.get(self, start: Size, bit: Size) -> Row {
  first = first_word(start, bit)
  words = @columns[bit / column_bits][first..first + bit_span]
  Row.of_words((v, k) => words[tile_words * v + 2 * k])
}

inline fn Sheet.put(edit self, start: Size, field: Field, counts: Counts) {
  for place in 0..field.width {
    bit = field.first_bit + place
    first = first_word(start, bit)
    edit words = @columns[bit / column_bits][first..first + bit_span]
    for v in 0..vectors {
      for k in 0..8 {
        words[tile_words * v + 2 * k] = counts.digits[place].bits[v][k]
      }
    }
  }
}

// Where the words with one bit of a block's records start, and how far they reach.
inline fn first_word(start: Size, bit: Size) -> Size {
  2 * start + line_words * (bit % 64) + bit / 64 % 2
}

const bit_span = tile_words * (vectors - 1) + line_words - 1

// In each tile, and for each of a line's words, swaps bit i of line j with bit j of line i. It does
// so in two passes, since 64 vectors don't fit in the registers.
simd fn transpose(edit words: [u64]) {
  require words.size == block_words

  for v in 0..vectors {
    for half in 0..2 {
      edit lines = words[tile_words * v + 8 * half..][..tile_words - 8]
      for first in 0..8 { transpose_eight(edit lines, first, 8) }
      for group in 0..8 { transpose_eight(edit lines, 8 * group, 1) }
    }
  }
}

// Takes a vector from each of eight lines that are `step` apart, and transposes their pieces of
// `step` bits.
inline fn transpose_eight(edit lines: [u64], first: Size, step: Size) {
  require lines.size == tile_words - 8, 1 <= step <= 8, first + 7 * step < 64

  var eight = [[u64(0); 8]; 8]
  for at in 0..8 {
    eight[at] = vector(k => lines[line_words * (first + step * at) + k])
  }

  swap_pieces(edit eight, 4, step)
  swap_pieces(edit eight, 2, step)
  swap_pieces(edit eight, 1, step)
  for at in 0..8 {
    for k in 0..8 { lines[line_words * (first + step * at) + k] = eight[at][k] }
  }
}

inline fn swap_pieces(edit eight: [Vector; 8], apart: Size, step: Size) {
  width = apart * step
  even_pieces = u64.max_value() / ((u64(1) << width) + 1)
  for at in 0..8 {
    if (at & apart) != 0 { continue }
    (low, high) = (eight[at], eight[at | apart])
    eight[at] = vector(k => (low[k] & even_pieces) | ((high[k] <<% width) & ~even_pieces))
    eight[at | apart] = vector(k => ((low[k] >> width) & even_pieces) | (high[k] & ~even_pieces))
  }
}
