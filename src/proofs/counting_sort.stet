// Shows that sorting by counting gives each item a place of its own.
part of counting_sort

spec fn with_key(keys: [u8], key: Int, end: Int) -> Int {
  require 0 <= end <= keys.size
  claim result >= 0, result == keys[..end].count(own => own == key)

  if end == 0 { 0 } else { with_key(keys, key, end - 1) + Int(keys[end - 1] == key) }
}

spec fn before_key(keys: [u8], key: Int) -> Int {
  claim result >= 0

  if key <= 0 {
    0
  } else {
    before_key(keys, key - 1) + with_key(keys, key - 1, keys.size)
  }
}

spec fn sorted_place(keys: [u8], item: Int) -> Int {
  require 0 <= item < keys.size

  before_key(keys, keys[item]) + with_key(keys, keys[item], item)
}

proof fn sorted_places_differ(keys: [u8], one: Size, other: Size) {
  require one < other < keys.size
  claim sorted_place(keys, one) != sorted_place(keys, other)

  prove every end in one + 1..keys.size + 1 {
    with_key(keys, keys[one], one) < with_key(keys, keys[one], end)
  }

  prove every end in other + 1..keys.size + 1 {
    with_key(keys, keys[other], other) < with_key(keys, keys[other], end)
  }

  lower = Int(min(keys[one], keys[other]))
  prove every key in lower + 1..256 { before_key(keys, lower + 1) <= before_key(keys, key) }
}
