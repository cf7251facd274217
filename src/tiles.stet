// Transposes the bits in tiles of words. A tile has 64 lines, and a block has a tile for each
// vector of a row.
part proofs/tiles

import ./row { Vector, vector, vectors }

pub const line_words = 16
pub const tile_words = 64 * line_words
pub const block_words = vectors * tile_words

// In each tile, and for each of a line's words, swaps bit i of line j with bit j of line i. It does
// so in two passes, since 64 vectors don't fit in the registers.
pub simd fn transpose(edit words: [u64]) {
  require words.size == block_words
  claim every at in 0..block_words { is_transposed(old words, words, at) }

  for strip in 0..2 * vectors {
    invariant every at in 0..block_words {
      if strip_of(at) < strip {
        is_transposed(old words, words, at)
      } else {
        words[at] == (old words)[at]
      }
    }

    start = tile_words * (strip / 2) + 8 * (strip % 2)
    transpose_strip(edit words[start..start + tile_words - 8])
  }
}

// Does so for the first eight words of each line.
inline fn transpose_strip(edit lines: [u64]) {
  require lines.size == tile_words - 8
  claim is_transposed_strip(old lines, lines)

  for first in 0..8 {
    invariant every at in 0..lines.size {
      if at % line_words < 8 and at / line_words % 8 < first {
        has_swapped(old lines, lines, at, 8)
      } else {
        lines[at] == (old lines)[at]
      }
    }

    transpose_eight<8>(edit lines, first)
  }

  spec halfway = lines
  for chunk in 0..8 {
    invariant every at in 0..lines.size {
      if at % line_words < 8 and at / line_words / 8 < chunk {
        has_swapped(halfway, lines, at, 1)
      } else {
        lines[at] == halfway[at]
      }
    }

    transpose_eight<1>(edit lines, 8 * chunk)
  }

  prove every at in 0..lines.size {
    at % line_words >= 8 or is_transposed(old lines, lines, at)
  } by {
    two_swaps_transpose(old lines, halfway, lines, at)
  }
}

// Takes a vector from each of eight lines that are `step` apart, and transposes their pieces of
// `step` bits.
inline fn transpose_eight<step>(edit lines: [u64], first: Size) {
  require lines.size == tile_words - 8, first + 7 * step < 64
  proved require first / step % 8 == 0
  claim every at in 0..lines.size {
    if is_among_eight(at, first, step) {
      has_swapped(old lines, lines, at, step)
    } else {
      lines[at] == (old lines)[at]
    }
  }

  var eight = [[u64(0); 8]; 8]
  for at in 0..8 {
    invariant every done in 0..at {
      every k in 0..8 {
        eight[done][k] == lines[line_words * (first + step * done) + k]
      }
    }

    eight[at] = vector(k => lines[line_words * (first + step * at) + k])
  }

  spec loaded = eight
  transpose_pieces<step>(edit eight)
  for at in 0..8 {
    invariant every word in 0..lines.size {
      piece = word / line_words / step % 8
      lines[word]
        == if is_among_eight(word, first, step) and piece < at {
          eight[piece][word % line_words]
        } else {
          (old lines)[word]
        }
    }

    store(eight[at], line_words * (first + step * at), edit lines)
  }

  prove every at in 0..lines.size {
    if is_among_eight(at, first, step) { has_swapped(old lines, lines, at, step) }
  } by {
    piece = at / line_words / step % 8

    prove every other in 0..8 {
      loaded[other][at % line_words] == word_at(old lines, at + line_words * step * (other - piece))
    }
  }
}

inline fn store(words: Vector, start: Size, edit lines: [u64]) {
  require start + 8 <= lines.size
  claim every at in 0..lines.size {
    lines[at] == if start <= at < start + 8 { words[at - start] } else { (old lines)[at] }
  }

  for k in 0..8 { lines[start + k] = words[k] }
}

inline fn transpose_pieces<step>(edit eight: [Vector; 8]) {
  claim every at in 0..8 {
    every k in 0..8 {
      every bit in 0..64 {
        has_bit(eight[at][k], bit)
          == has_bit((old eight)[bit / step % 8][k], bit + step * (at - bit / step % 8))
      }
    }
  }

  swap_pieces<4, step>(edit eight)
  spec once = eight
  swap_pieces<2, step>(edit eight)
  spec twice = eight
  swap_pieces<1, step>(edit eight)
  prove every at in 0..8 {
    every k in 0..8 {
      every bit in 0..64 {
        has_bit(eight[at][k], bit)
          == has_bit((old eight)[bit / step % 8][k], bit + step * (at - bit / step % 8))
      }
    }
  } by {
    three_swaps_transpose(old eight, once, twice, eight, step, at, k, bit)
  }
}

inline fn swap_pieces<apart, step>(edit eight: [Vector; 8]) {
  claim have_swapped_pieces(old eight, eight, apart, step)

  width = apart * step
  for at in 0..8 {
    invariant every other in 0..8 {
      every k in 0..8 {
        is_high = other / apart % 2 == 1
        eight[other][k]
          == if (if is_high { other - apart } else { other }) >= at {
            (old eight)[other][k]
          } else if is_high {
            odd_pieces((old eight)[other - apart][k], (old eight)[other][k], width)
          } else {
            even_pieces((old eight)[other][k], (old eight)[other + apart][k], width)
          }
      }
    }

    if at / apart % 2 == 1 { continue }
    (low, high) = (eight[at], eight[at + apart])
    eight[at] = vector(k => even_pieces(low[k], high[k], width))
    eight[at + apart] = vector(k => odd_pieces(low[k], high[k], width))
  }
}

type PieceWidth = Int where it is 1 | 2 | 4 | 8 | 16 | 32

inline fn even_mask(width: PieceWidth) -> u64 { u64.max_value() / ((u64(1) << width) + 1) }

// Interleaves the even-numbered pieces of two words.
inline fn even_pieces(low: u64, high: u64, width: PieceWidth) -> u64 {
  claim every bit in 0..64 {
    has_bit(result, bit)
      == if bit / width % 2 == 0 { has_bit(low, bit) } else { has_bit(high, bit - width) }
  } by {
    cases width
  }

  (low & even_mask(width)) | ((high <<% width) & ~even_mask(width))
}

inline fn odd_pieces(low: u64, high: u64, width: PieceWidth) -> u64 {
  claim every bit in 0..64 {
    has_bit(result, bit)
      == if bit / width % 2 == 0 { has_bit(low, bit + width) } else { has_bit(high, bit) }
  } by {
    cases width
  }

  ((low >> width) & even_mask(width)) | (high & ~even_mask(width))
}
