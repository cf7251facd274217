// Keeps a batch of students' exam results, so that any of them can be put in a block together
// without drawing again.
part proofs/transpose

import ./block { Block, Horizon }
import ./luck { Exam, Students }
import ./plan { Plan }
import ./row { Counts, Row, Vector, lanes, vector, vectors }

// A student's position in the roster.
pub type Member = u16
pub type RosterSize = Int where 1 <= it <= 1 << 16

// Each student has a record of a few words. It holds their usual graduation term, and how often
// they fail each course, in no more bits than the batch needs.
pub type Roster {
  first_student: u32,
  size: RosterSize,
  failure_fields: List<Field>,
  records: Sheet,
  picked: Sheet,  // Has room for one block.
}

type Field { first_bit: Size, width: Int where 0 <= it <= 8 }

const term_field = Field { first_bit: 0, width: 8 }

// A column holds 128 bits of each record, in tiles of 512 students. A tile has 64 lines, each with
// eight pairs of words. At first a line has two of those bits for every student, which is what
// `put` and `get` work on. Once the tile is transposed, a pair has all of them for one student.
type Sheet { columns: List<List<u64>> }

const column_bits = 128
const line_words = 16
const tile_words = 64 * line_words
const block_words = vectors * tile_words

fn new_column(block_count: Size) -> List<u64> { List.filled(block_count * block_words, 0) }

// Draws every exam, and uses `scratch` to send the students through the usual plan.
pub simd fn Roster.new(
  first_student: u32,
  size: RosterSize,
  seed: u64,
  exams: [Exam],
  usual: Plan,
  horizon: Horizon,
  edit scratch: Block,
) -> Roster {
  block_count = size.ceil_div(lanes)
  var records = Sheet { columns: [new_column(block_count)] }
  var failure_fields = List<Field>(), first_bit: Size = term_field.width
  blocks = List.filled_by(block_count, at => {
    Students.in_a_run(first_student + u32(at * lanes), min(size - at * lanes, lanes))
  })

  for exam in exams {
    var field = Field { first_bit, width: 0 }
    for at, students in blocks {
      failures = exam.failures(seed, students)
      field.width = max(field.width, failures.width())
      if first_bit + field.width > column_bits * records.columns.size {
        records.columns.push(new_column(block_count))
      }

      records.put(at * lanes, field, failures)
    }

    failure_fields.push(field)
    first_bit += field.width
  }

  for start in 0..size by lanes {
    records.enroll(start, min(size - start, lanes), failure_fields, edit scratch)
    records.put(start, term_field, scratch.graduation_terms(usual, horizon))
    for edit column in records.columns { transpose(edit column[2 * start..][..block_words]) }
  }

  picked = Sheet { columns: List.filled(records.columns.size, new_column(1)) }
  Roster { first_student, size, failure_fields, records, picked }
}

// Where a student's pair is in a transposed column.
inline fn spot(member: Member) -> u16 {
  (member & 0xfe00) | ((member & 63) << 3) | ((member >> 6) & 7)
}

// How many usually graduate in each term, and everyone in that order.
pub fn Roster.by_term(self) -> ([Int; 256], List<Member>) {
  words = @records.columns[0][..]
  var counts = [0; 256]
  for member in 0..@size { counts[u8.wrap(words[2 * Int(spot(u16(member)))])] += 1 }

  var next = [0; 256], order = List.filled(@size, u16(0))
  for term in 1..256 { next[term] = next[term - 1] + counts[term - 1] }
  for member in 0..@size {
    edit at = next[u8.wrap(words[2 * Int(spot(u16(member)))])]
    order[at] = u16(member)
    at += 1
  }

  (counts, order)
}

// Starts the block again with these students in its first lanes. Returns their usual terms,
// and anything in the other lanes.
pub simd fn Roster.enroll(edit self, members: [Member], edit students: Block) -> Counts {
  require members.size <= lanes

  for at, column in @records.columns {
    edit picked = @picked.columns[at][..block_words]
    pick(members, column, edit picked)
    transpose(edit picked)
  }

  @picked.enroll(0, members.size, @failure_fields, edit students)
  var terms = Counts {}
  for place in 0..8 {
    terms.digits[place] = @picked.get(0, term_field.first_bit + place)
  }

  terms
}

simd fn pick(members: [Member], column: [u64], edit picked: [u64]) {
  require members.size <= lanes, picked.size == block_words

  var spots = [u16(0); lanes]
  for lane, member in members { spots[lane] = spot(member) }
  for first in 0..members.size by 64 {
    to = 2 * Int(spot(u16(first)))
    edit words = picked[to..to + 63 * line_words + 2]
    for bit in 0..64 {
      from = 2 * Int(spots[first + bit])
      words[line_words * bit..][..2].copy_from(column[from..from + 2])
    }
  }
}

pub simd fn Roster.students(self, members: [Member]) -> Students {
  require members.size <= lanes

  var numbers = [u32(0); lanes]
  for lane, member in members { numbers[lane] = @first_student + member }
  Students { present: Row.first(members.size), numbers }
}

simd fn Sheet.enroll(self, start: Size, count: Size, fields: [Field], edit students: Block) {
  students.restart(Row.first(count))
  for course, field in fields {
    invariant students.has_set_only(course)

    students.set_failures(course, field.width, place => @get(start, field.first_bit + place))
  }
}

// `start` is the position of a block's first student.
inline fn Sheet.get(self, start: Size, bit: Size) -> Row {
  first = first_word(start, bit)
  words = @columns[bit / column_bits][first..first + bit_span]
  Row.of_words((v, k) => words[tile_words * v + 2 * k])
}

inline fn Sheet.put(edit self, start: Size, field: Field, counts: Counts) {
  for place in 0..field.width {
    bit = field.first_bit + place
    first = first_word(start, bit)
    edit words = @columns[bit / column_bits][first..first + bit_span]
    for v in 0..vectors {
      for k in 0..8 {
        words[tile_words * v + 2 * k] = counts.digits[place].bits[v][k]
      }
    }
  }
}

// Where the words with one bit of a block's records start, and how far they reach.
inline fn first_word(start: Size, bit: Size) -> Size {
  2 * start + line_words * (bit % 64) + bit / 64 % 2
}

const bit_span = tile_words * (vectors - 1) + line_words - 1

// In each tile, and for each of a line's words, swaps bit i of line j with bit j of line i. It does
// so in two passes, since 64 vectors don't fit in the registers.
simd fn transpose(edit words: [u64]) {
  require words.size == block_words
  claim every at in 0..block_words { is_transposed(old words, words, at) }

  for strip in 0..2 * vectors {
    invariant every at in 0..block_words {
      if strip_of(at) < strip {
        is_transposed(old words, words, at)
      } else {
        words[at] == (old words)[at]
      }
    }

    spec before = words
    start = tile_words * (strip / 2) + 8 * (strip % 2)
    transpose_strip(edit words[start..start + tile_words - 8])
    prove every at in 0..block_words {
      if strip_of(at) == strip {
        is_transposed(old words, words, at)
      } else {
        words[at] == before[at]
      }
    } by {
      a_strip_is_transposed(old words, before, words, strip, at)
    }
  }
}

// Does so for the first eight words of each line.
inline fn transpose_strip(edit lines: [u64]) {
  require lines.size == tile_words - 8
  claim is_transposed_strip(old lines, lines)

  for first in 0..8 {
    invariant every at in 0..lines.size {
      if at % line_words < 8 and at / line_words % 8 < first {
        has_swapped(old lines, lines, at, 8)
      } else {
        lines[at] == (old lines)[at]
      }
    }

    transpose_eight<8>(edit lines, first)
  }

  spec halfway = lines
  for group in 0..8 {
    invariant every at in 0..lines.size {
      if at % line_words < 8 and at / line_words / 8 < group {
        has_swapped(halfway, lines, at, 1)
      } else {
        lines[at] == halfway[at]
      }
    }

    transpose_eight<1>(edit lines, 8 * group)
  }

  prove every at in 0..lines.size {
    at % line_words >= 8 or is_transposed(old lines, lines, at)
  } by {
    two_swaps_transpose(old lines, halfway, lines, at)
  }
}

// Takes a vector from each of eight lines that are `step` apart, and transposes their pieces of
// `step` bits.
inline fn transpose_eight<step>(edit lines: [u64], first: Size) {
  require lines.size == tile_words - 8, first + 7 * step < 64
  proved require first / step % 8 == 0
  claim every at in 0..lines.size {
    if is_among_eight(at, first, step) {
      has_swapped(old lines, lines, at, step)
    } else {
      lines[at] == (old lines)[at]
    }
  }

  var eight = [[u64(0); 8]; 8]
  for at in 0..8 {
    invariant every done in 0..at {
      every k in 0..8 {
        eight[done][k] == lines[line_words * (first + step * done) + k]
      }
    }

    eight[at] = vector(k => lines[line_words * (first + step * at) + k])
  }

  spec loaded = eight
  transpose_pieces<step>(edit eight)
  for at in 0..8 {
    invariant every word in 0..lines.size {
      piece = word / line_words / step % 8
      lines[word]
        == if is_among_eight(word, first, step) and piece < at {
          eight[piece][word % line_words]
        } else {
          (old lines)[word]
        }
    }

    store(eight[at], line_words * (first + step * at), edit lines)
  }

  prove every at in 0..lines.size {
    if is_among_eight(at, first, step) { has_swapped(old lines, lines, at, step) }
  } by {
    piece = at / line_words / step % 8
    prove every bit in 0..64 {
      has_bit(lines[at], bit)
        == has_bit(loaded[bit / step % 8][at % line_words], bit + step * (piece - bit / step % 8))
    }

    prove every other in 0..8 {
      loaded[other][at % line_words] == word_at(old lines, at + line_words * step * (other - piece))
    }

    unfold is_swapped_word(old lines, lines[at], at, step)
  }
}

inline fn store(words: Vector, start: Size, edit lines: [u64]) {
  require start + 8 <= lines.size
  claim every at in 0..lines.size {
    lines[at] == if start <= at < start + 8 { words[at - start] } else { (old lines)[at] }
  }

  for k in 0..8 { lines[start + k] = words[k] }
}

inline fn transpose_pieces<step>(edit eight: [Vector; 8]) {
  claim every at in 0..8 {
    every k in 0..8 {
      every bit in 0..64 {
        has_bit(eight[at][k], bit)
          == has_bit((old eight)[bit / step % 8][k], bit + step * (at - bit / step % 8))
      }
    }
  }

  swap_pieces<4, step>(edit eight)
  spec once = eight
  swap_pieces<2, step>(edit eight)
  spec twice = eight
  swap_pieces<1, step>(edit eight)
  prove every at in 0..8 {
    every k in 0..8 {
      every bit in 0..64 {
        has_bit(eight[at][k], bit)
          == has_bit((old eight)[bit / step % 8][k], bit + step * (at - bit / step % 8))
      }
    }
  } by {
    three_swaps_transpose(old eight, once, twice, eight, step, at, k, bit)
  }
}

inline fn swap_pieces<apart, step>(edit eight: [Vector; 8]) {
  claim have_swapped_pieces(old eight, eight, apart, step)

  width = apart * step
  for at in 0..8 {
    invariant every other in 0..8 {
      every k in 0..8 {
        is_high = other / apart % 2 == 1
        eight[other][k]
          == if (if is_high { other - apart } else { other }) >= at {
            (old eight)[other][k]
          } else if is_high {
            odd_pieces((old eight)[other - apart][k], (old eight)[other][k], width)
          } else {
            even_pieces((old eight)[other][k], (old eight)[other + apart][k], width)
          }
      }
    }

    if at / apart % 2 == 1 { continue }
    (low, high) = (eight[at], eight[at + apart])
    eight[at] = vector(k => even_pieces(low[k], high[k], width))
    eight[at + apart] = vector(k => odd_pieces(low[k], high[k], width))
  }
}

type PieceWidth = Int where it is 1 | 2 | 4 | 8 | 16 | 32

inline fn even_mask(width: PieceWidth) -> u64 { u64.max_value() / ((u64(1) << width) + 1) }

// Interleaves the even-numbered pieces of two words.
inline fn even_pieces(low: u64, high: u64, width: PieceWidth) -> u64 {
  claim every bit in 0..64 {
    has_bit(result, bit)
      == if bit / width % 2 == 0 { has_bit(low, bit) } else { has_bit(high, bit - width) }
  } by {
    cases width
  }

  (low & even_mask(width)) | ((high <<% width) & ~even_mask(width))
}

inline fn odd_pieces(low: u64, high: u64, width: PieceWidth) -> u64 {
  claim every bit in 0..64 {
    has_bit(result, bit)
      == if bit / width % 2 == 0 { has_bit(low, bit + width) } else { has_bit(high, bit) }
  } by {
    cases width
  }

  ((low >> width) & even_mask(width)) | (high & ~even_mask(width))
}
