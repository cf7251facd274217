import random

test "the first lanes of a row" {
  count = each(0, 1, 63, 64, 65, 512, lanes - 1, lanes)
  row = Row.first(count)
  expect row.count() == count and row.is_empty() == (count == 0)
  for lane in 0..lanes { expect row.has(lane) == (lane < count) }
}

test "a row with any one lane isn't empty" {
  for lane in 0..lanes {
    var row = nobody
    row.flip(lane)
    expect row.has(lane) and row.count() == 1 and not row.is_empty()
  }
}

test "counts keep their numbers" (seed: u64, largest: u8, limit: u8) {
  var rng = random.new(seed), numbers = [u8(0); lanes]
  for edit number in numbers { number = u8(rng.below(Int(largest) + 1)) }
  numbers[rng.below(lanes)] = largest

  counts = Counts.of(numbers)
  over = counts.over(limit)
  expect counts.width() == u64(largest).bit_width()
  for lane in 0..lanes {
    expect counts.at(lane) == numbers[lane] and over.has(lane) == (numbers[lane] > limit)
  }
}
