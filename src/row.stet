// Rows of one-bit lanes, and numbers that are made of them. One instruction works on 512 lanes.
part proofs/row

import masks

// One AVX-512 register.
pub type Vector = [u64; 8]
pub type Word = Int where 0 <= it < 8

// Two vectors were faster than one, which waits on itself, and than four, which outgrow the cache.
pub const vectors = 2
pub type VectorIndex = Int where 0 <= it < vectors

// How many students are simulated side by side.
pub const lanes = 512 * vectors
pub type Lane = Int where 0 <= it < lanes

// One bit for each student.
pub data Row { bits: [Vector; vectors] }

pub const nobody = Row { bits: [[0; 8]; vectors] }
pub const everyone = Row { bits: [[u64.max_value(); 8]; vectors] }

// Whether a vector has a 1 in one of its 512 lanes.
pub spec fn is_on(words: Vector, at: Int) -> Bool {
  0 <= at < 512 and has_bit(words[at / 64], at % 64)
}

// What claims call `has`.
pub spec fn Row.holds(self, lane: Int) -> Bool {
  opaque
  0 <= lane < lanes and is_on(@bits[lane / 512], lane % 512)
}

pub inline fn vector(word: fn(Word) -> u64) -> Vector {
  var words = [u64(0); 8]
  for k in 0..8 { words[k] = word(k) }
  words
}

pub inline fn Row.of_words(word: fn(VectorIndex, Word) -> u64) -> Row {
  var bits = [[u64(0); 8]; vectors]
  for v in 0..vectors { bits[v] = vector(k => word(v, k)) }
  Row { bits }
}

// The same row, read into registers a vector at a time.
pub inline fn Row.loaded(self) -> Row {
  claim result == self

  Row.of_words((v, k) => @bits[v][k])
}

pub inline fn Row.set(edit self, to: Row) {
  claim self == to

  for v in 0..vectors { @bits[v] = vector(k => to.bits[v][k]) }
}

// The first `count` lanes.
pub fn Row.first(count: Size) -> Row {
  claim every lane in 0..lanes { result.holds(lane) == (lane < count) }

  Row.of_words((v, k) => {
    left = count - 64 * (8 * v + k)
    if left >= 64 { u64.max_value() } else if left <= 0 { 0 } else { (u64(1) << left) - 1 }
  })
}

pub inline fn Row.both(self, other: Row) -> Row {
  claim every lane in 0..lanes { result.holds(lane) == (@holds(lane) and other.holds(lane)) }

  Row.of_words((v, k) => @bits[v][k] & other.bits[v][k])
}

pub inline fn Row.either(self, other: Row) -> Row {
  claim every lane in 0..lanes { result.holds(lane) == (@holds(lane) or other.holds(lane)) }

  Row.of_words((v, k) => @bits[v][k] | other.bits[v][k])
}

pub inline fn Row.without(self, other: Row) -> Row {
  claim every lane in 0..lanes {
    result.holds(lane) == (@holds(lane) and not other.holds(lane))
  }

  Row.of_words((v, k) => @bits[v][k] & ~other.bits[v][k])
}

pub inline fn Row.xor(self, other: Row) -> Row {
  claim every lane in 0..lanes { result.holds(lane) == (@holds(lane) != other.holds(lane)) }

  Row.of_words((v, k) => @bits[v][k] ^ other.bits[v][k])
}

pub fn Row.has(self, lane: Lane) -> Bool {
  claim result == @holds(lane)

  ((@bits[lane >> 9][(lane >> 6) & 7] >> (lane & 63)) & 1) == 1
}

pub inline fn Row.flip(edit self, lane: Lane) {
  claim every other in 0..lanes {
    @holds(other) == ((old self).holds(other) != (other == lane))
  }

  @bits[lane >> 9][(lane >> 6) & 7] ^= u64(1) << (lane & 63)
}

// Of the 64 lanes in that word of the row, keeps only those in `kept`.
pub inline fn Row.keep_in_word(edit self, word: Size, kept: u64) {
  claim every lane in 0..lanes {
    @holds(lane) == ((old self).holds(lane) and (lane / 64 != word or has_bit(kept, lane % 64)))
  }

  @bits[word >> 3][word & 7] &= kept
}

pub inline fn Row.is_empty(self) -> Bool {
  claim if result {
    every lane in 0..lanes { not @holds(lane) }
  }

  var merged = @bits[0]
  for v in 1..vectors { merged = vector(k => merged[k] | @bits[v][k]) }
  var found: u8 = 0
  for k in 0..8 {
    found |= if merged[k] != 0 { u8(1) << k } else { 0 }
  }

  found == 0
}

pub inline fn Row.count(self) -> Int {
  claim result == @rank(lanes)

  var total = 0
  for v in 0..vectors {
    for k in 0..8 {
      invariant total == @rank(512 * v + 64 * k)

      proof ranks_in_a_word(self, 8 * v + k)
      total += count_bits(@bits[v][k])
    }
  }

  total
}

// How many students are in the lanes before this one.
pub spec fn Row.rank(self, lane: Int) -> Int {
  claim 0 <= result <= max(lane, 0)

  if lane <= 0 { 0 } else { @rank(lane - 1) + Int(@holds(lane - 1)) }
}

inline fn count_bits(word: u64) -> Size {
  claim result <= 64, result == ones_below(word, 64)

  word.count_ones()
}

// `Row.pick` may write this many items past the last that it picks.
pub const pick_margin = 8

// Copies the items in this row's lanes to the start of `out`, and returns how many there are.
pub inline fn Row.pick(self, items: [u16; lanes], edit out: [u16]) -> Size {
  claim result == @rank(lanes), @has_picked(lanes, items, out)

  var count: Size = 0
  for word in 0..8 * vectors {
    invariant count == @rank(64 * word), @has_picked(64 * word, items, out)

    proof {
      ranks_in_a_word(self, word)
      ranks_are_in_order(self, 64 * word)
    }

    count += pick_word(@bits[word >> 3][word & 7], items[64 * word..][..64], edit out[count..])
  }

  count
}

pub spec fn Row.has_picked(self, end: Int, items: [u16], out: [u16]) -> Bool {
  every lane in 0..min(end, items.size) {
    not @holds(lane) or (@rank(lane) < out.size and out[@rank(lane)] == items[lane])
  }
}

// Writing several at a time, wanted or not, saves a branch that the processor can't predict. Once
// the bits run out, the first item fills in.
simd fn pick_word(word: u64, items: [u16], edit out: [u16]) -> Size {
  require items.size == 64
  claim result == ones_below(word, 64), has_picked_bits(word, 64, items, out)

  var left = word
  count = count_bits(word)
  spec var next: Size = 0
  for chunk in 0..count.ceil_div(pick_margin) {
    invariant is_picking(word, left, next, pick_margin * chunk),
      has_picked_bits(word, next, items, out)

    var several = [u16(0); pick_margin]
    spec first = next
    for at in 0..pick_margin {
      invariant first <= next, is_picking(word, left, next, pick_margin * chunk + at)
      invariant every k in first..next {
        rank = ones_below(word, k) - pick_margin * chunk
        not has_bit(word, k) or (0 <= rank < at and several[rank] == items[k])
      }

      bit = masks.first_set_bit(left)
      proof ones_only_grow(word, next, bit)
      several[at] = items[bit % 64]
      left = masks.clear_first_set_bit(left)
      spec next = min(bit + 1, 64)
    }

    prove every k in 0..first {
      not has_bit(word, k) or ones_below(word, k) < pick_margin * chunk
    }

    out[pick_margin * chunk..][..pick_margin].copy_from(several)
  }

  proof ones_only_grow(word, next, 64)
  count
}

// A word of ones if that bit of the number is set, and otherwise of zeros.
pub inline fn spread(number: u8, place: Word) -> u64 {
  claim result == if has_bit(number, place) { u64.max_value() } else { 0 }

  0 -% ((u64(number) >> place) & 1)
}

// A number from 0 to 255 for each student, with a row for each binary digit, lowest first.
pub data Counts { digits: [Row; 8] = [nobody; 8] }

// What claims call `at`.
pub spec fn Counts.number(self, lane: Int) -> Int {
  claim 0 <= result <= 255

  Int(@digits[0].holds(lane))
    + 2 * Int(@digits[1].holds(lane))
    + 4 * Int(@digits[2].holds(lane))
    + 8 * Int(@digits[3].holds(lane))
    + 16 * Int(@digits[4].holds(lane))
    + 32 * Int(@digits[5].holds(lane))
    + 64 * Int(@digits[6].holds(lane))
    + 128 * Int(@digits[7].holds(lane))
}

pub simd fn Counts.of(numbers: [u8; lanes]) -> Counts {
  var counts = Counts {}
  for v in 0..vectors {
    for k in 0..8 {
      var bytes = [u8(0); 64]
      for bit in 0..64 { bytes[bit] = numbers[512 * v + 64 * k + bit] }
      for place in 0..8 {
        counts.digits[place].bits[v][k] =
          masks.bitmask_x64(bit => (bytes[bit] & (u8(1) << place)) != 0)
      }
    }
  }

  counts
}

pub fn Counts.at(self, lane: Lane) -> u8 {
  claim result == @number(lane)

  var number: u8 = 0
  for place in 0..8 { number |= u8(@digits[place].has(lane)) << place }
  number
}

// How many digits the largest number has.
pub inline fn Counts.width(self) -> Int {
  claim 0 <= result <= 8
  claim every place in result..8 {
    every lane in 0..lanes { not @digits[place].holds(lane) }
  }

  for place in reverse 0..8 {
    if not @digits[place].is_empty() { return place + 1 }
  }

  0
}

// The students whose numbers are over the limit.
pub inline fn Counts.over(self, limit: u8) -> Row {
  claim every lane in 0..lanes { result.holds(lane) == (@number(lane) > limit) }

  var found = nobody
  for place in 0..8 {
    invariant every lane in 0..lanes { found.holds(lane) == is_over(@number(lane), limit, place) }

    digit = @digits[place]
    found = if spread(limit, place) == 0 { found.either(digit) } else { found.both(digit) }
    prove every lane in 0..lanes {
      found.holds(lane) == is_over(@number(lane), limit, place + 1)
    } by {
      has_its_digits(self, lane, place)
      next_digit_decides(u8(@number(lane)), limit, place)
    }
  }

  found
}

// Gives these students a number that's no less than the one they have.
pub inline fn Counts.raise(edit self, students: Row, number: u8) {
  claim every lane in 0..lanes {
    had = (old self).number(lane)
    if not students.holds(lane) {
      @number(lane) == had
    } else if had <= number {
      @number(lane) == number
    }
  }

  spec var done = 0
  for place in 0..8 {
    invariant every at in place..8 { @digits[at] == (old self).digits[at] }
    invariant every at in 0..place {
      every lane in 0..lanes {
        @digits[at].holds(lane)
          == if students.holds(lane) {
            has_bit(number, at)
          } else {
            (old self).digits[at].holds(lane)
          }
      }
    }

    if number >> place == 0 { break }
    @digits[place].overwrite(students, spread(number, place))
    spec done += 1
  }

  prove every lane in 0..lanes {
    had = (old self).number(lane)
    if students.holds(lane) and had <= number { @number(lane) == number }
  } by {
    low_digits_suffice(old self, self, lane, number, done)
  }
}

// Gives these students the bit that `word` is filled with.
inline fn Row.overwrite(edit self, students: Row, word: u64) {
  proved require word == 0 or word == u64.max_value()
  claim every lane in 0..lanes {
    @holds(lane) == if students.holds(lane) { word != 0 } else { (old self).holds(lane) }
  }

  for v in 0..vectors {
    (chosen, had) = (students.bits[v], @bits[v])
    @bits[v] = vector(k => (chosen[k] & word) | (~chosen[k] & had[k]))
  }
}
