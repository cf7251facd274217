// Shows that transposing moves each bit of a tile to its mirror image.
part of tiles

pub spec fn word_at(words: [u64], at: Int) -> u64 {
  if 0 <= at < words.size { words[at] } else { 0 }
}

spec fn strip_of(at: Size) -> Int { 2 * (at / tile_words) + at % line_words / 8 }

spec fn is_transposed_word(before: [u64], word: u64, at: Size) -> Bool {
  opaque
  line = at / line_words % 64
  every bit in 0..64 {
    has_bit(word, bit) == has_bit(word_at(before, at + line_words * (bit - line)), line)
  }
}

pub spec fn is_transposed(before: [u64], after: [u64], at: Size) -> Bool {
  is_transposed_word(before, word_at(after, at), at)
}

spec fn is_transposed_strip(before: [u64], after: [u64]) -> Bool {
  before.size == after.size and every at in 0..after.size {
    if at % line_words < 8 { is_transposed(before, after, at) } else { after[at] == before[at] }
  }
}

// One octal digit of the line's number has been swapped with that of the bit's.
spec fn is_swapped_word(before: [u64], word: u64, at: Size, step: Int) -> Bool {
  opaque
  step > 0 and every bit in 0..64 {
    distance = step * (bit / step % 8 - at / line_words / step % 8)
    has_bit(word, bit) == has_bit(word_at(before, at + line_words * distance), bit - distance)
  }
}

spec fn has_swapped(before: [u64], after: [u64], at: Size, step: Int) -> Bool {
  is_swapped_word(before, word_at(after, at), at, step)
}

spec fn is_among_eight(at: Size, first: Size, step: Int) -> Bool {
  line = at / line_words
  step > 0 and at % line_words < 8 and line == first + step * (line / step % 8)
}

spec fn swap_distance(at: Size, bit: Size, apart: Int, step: Int) -> Int {
  require apart > 0, step > 0

  apart * (bit / (apart * step) % 2 - at / apart % 2)
}

spec fn have_swapped_pieces(
  before: [Vector; 8],
  after: [Vector; 8],
  apart: Int,
  step: Int,
) -> Bool {
  apart > 0 and step > 0 and every at in 0..8 {
    every k in 0..8 {
      every bit in 0..64 {
        distance = swap_distance(at, bit, apart, step)
        0 <= at + distance < 8
          and has_bit(after[at][k], bit) == has_bit(before[at + distance][k], bit - step * distance)
      }
    }
  }
}

proof fn three_swaps_transpose(
  start: [Vector; 8],
  once: [Vector; 8],
  twice: [Vector; 8],
  end: [Vector; 8],
  step: Int,
  at: row.Word,
  k: row.Word,
  bit: Size,
) {
  require step == 1 or step == 8, bit < 64
  require have_swapped_pieces(start, once, 4, step),
    have_swapped_pieces(once, twice, 2, step),
    have_swapped_pieces(twice, end, 1, step)
  claim has_bit(end[at][k], bit)
    == has_bit(start[bit / step % 8][k], bit + step * (at - bit / step % 8))

  swap_distances_add_up(step, at, bit)
}

proof fn swap_distances_add_up(step: Int, at: row.Word, bit: Size) {
  require step == 1 or step == 8, bit < 64

  spec piece = bit / step % 8
  spec one = piece % 2 - at % 2
  spec two = piece % 4 - at % 4
  claim swap_distance(at, bit, 1, step) == one
    and 0 <= at + one < 8
    and 0 <= bit - step * one < 64
    and swap_distance(at + one, bit - step * one, 2, step) == two - one
    and 0 <= at + two < 8
    and 0 <= bit - step * two < 64
    and swap_distance(at + two, bit - step * two, 4, step) == piece - at - two
}

proof fn two_swaps_transpose(start: [u64], halfway: [u64], end: [u64], at: Size) {
  require halfway.size == tile_words - 8,
    at < halfway.size,
    at % line_words < 8,
    has_swapped(halfway, end, at, 1)
  require every other in 0..halfway.size {
    other % line_words >= 8 or has_swapped(start, halfway, other, 8)
  }

  claim is_transposed(start, end, at)

  line = at / line_words
  prove every bit in 0..64 {
    has_bit(word_at(end, at), bit) == has_bit(word_at(start, at + line_words * (bit - line)), line)
  } by {
    between = at + line_words * (bit % 8 - line % 8)
    prove has_bit(word_at(end, at), bit)
      == has_bit(word_at(halfway, between), bit - bit % 8 + line % 8)
  }
}
