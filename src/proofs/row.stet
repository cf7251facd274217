// Lemmas about bits, and the terms that only they and the steps use.
part of row

pub proof fn nobody_is_empty() {
  claim every lane in 0..lanes { not nobody.holds(lane) }
}

pub proof fn everyone_is_full() {
  claim every lane in 0..lanes { everyone.holds(lane) }
}

spec fn ones_below(word: u64, end: Int) -> Int {
  claim 0 <= result <= max(end, 0)

  if end <= 0 { 0 } else { ones_below(word, end - 1) + Int(has_bit(word, end - 1)) }
}

proof fn ones_only_grow(word: u64, from: Size, to: Size) {
  require from <= to
  claim ones_below(word, from) <= ones_below(word, to)
  claim (ones_below(word, from) == ones_below(word, to))
    == every k in from..to { not has_bit(word, k) }

  if from < to { ones_only_grow(word, from, to - 1) }
}

proof fn ranks_in_a_word(students: Row, word: Size) {
  require word < 8 * vectors

  spec bits = students.bits[word / 8][word % 8]
  claim every lane in 64 * word..64 * word + 64 {
    students.holds(lane) == has_bit(bits, lane - 64 * word)
  }

  claim every lane in 64 * word..64 * word + 65 {
    students.rank(lane) == students.rank(64 * word) + ones_below(bits, lane - 64 * word)
  }
}

// The students before a lane have the ranks below its own, one each.
pub proof fn ranks_are_in_order(students: Row, end: Size) {
  claim every lane in 0..end {
    students.rank(lane) + Int(students.holds(lane)) <= students.rank(end)
  }

  claim every rank in 0..students.rank(end) {
    any lane in 0..end { students.holds(lane) and students.rank(lane) == rank }
  }

  if end > 0 { ranks_are_in_order(students, end - 1) }
}

// `left` has the word's bits from `next` on. Items have been written for the others.
spec fn is_picking(word: u64, left: u64, next: Size, written: Int) -> Bool {
  next <= 64
    and (every k in 0..64 { has_bit(left, k) == (k >= next and has_bit(word, k)) })
    and ones_below(word, next) <= written
    and (next == 64 or ones_below(word, next) == written)
}

spec fn has_picked_bits(word: u64, end: Int, items: [u16], out: [u16]) -> Bool {
  every k in 0..min(end, items.size) {
    not has_bit(word, k)
      or (ones_below(word, k) < out.size and out[ones_below(word, k)] == items[k])
  }
}

// Compares two numbers' lowest digits.
spec fn is_over(number: Int, limit: Int, digits: Size) -> Bool {
  number % (1 << digits) > limit % (1 << digits)
}

proof fn next_digit_decides(number: u8, limit: u8, place: Word) {
  claim is_over(number, limit, place + 1)
    == if has_bit(limit, place) {
      is_over(number, limit, place) and has_bit(number, place)
    } else {
      is_over(number, limit, place) or has_bit(number, place)
    } by bits
}

pub proof fn has_its_digits(counts: Counts, lane: Int, place: Word) {
  claim has_bit(u8(counts.number(lane)), place) == counts.digits[place].holds(lane)
}

proof fn low_digits_suffice(before: Counts, after: Counts, lane: Int, number: u8, done: Size) {
  require done <= 8, done == 8 or number >> done == 0, before.number(lane) <= number
  require every at in 0..8 {
    after.digits[at].holds(lane)
      == if at < done { has_bit(number, at) } else { before.digits[at].holds(lane) }
  }

  claim after.number(lane) == number
}

pub proof fn bits_add_up(n: u8) {
  claim n
    == Int(has_bit(n, 0))
      + 2 * Int(has_bit(n, 1))
      + 4 * Int(has_bit(n, 2))
      + 8 * Int(has_bit(n, 3))
      + 16 * Int(has_bit(n, 4))
      + 32 * Int(has_bit(n, 5))
      + 64 * Int(has_bit(n, 6))
      + 128 * Int(has_bit(n, 7)) by bits
}

pub proof fn has_all_its_digits(counts: Counts, lane: Int) {
  claim every place in 0..8 {
    has_bit(u8(counts.number(lane)), place) == counts.digits[place].holds(lane)
  } by {
    has_its_digits(counts, lane, place)
  }
}
