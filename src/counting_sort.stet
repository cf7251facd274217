// Sorts up to 65,536 items by keys of one byte.
part proofs/counting_sort

// There's room for each just once.
pub spec fn lists_each_once(order: [u16], size: Int) -> Bool {
  order.size == size and (every item in order { item < size }) and every item in 0..size {
    any listed in order { listed == item }
  }
}

// Takes each item's key. Returns how many have each key, and their positions in order of key.
pub fn sort(keys: [u8]) -> ([Int; 256], List<u16>) {
  claim every key in 0..256 { result.0[key] == keys.count(own => own == key) }
  claim lists_each_once(result.1, keys.size)

  var counts = [0; 256]
  for item, key in keys {
    invariant every other in 0..256 { counts[other] == with_key(keys, other, item) }

    counts[key] += 1
  }

  var next = [0; 256], order = List.filled(keys.size, u16(0))
  for key in 1..256 { next[key] = next[key - 1] + counts[key - 1] }

  for item, key in keys {
    invariant every other in 0..256 {
      next[other] == before_key(keys, other) + with_key(keys, other, item)
    }

    invariant every done in 0..item {
      sorted_place(keys, done) < order.size and order[sorted_place(keys, done)] == done
    }

    prove every done in 0..item { sorted_place(keys, done) != sorted_place(keys, item) } by {
      sorted_places_differ(keys, done, item)
    }

    order[next[key]] = u16(item)
    next[key] += 1
  }

  (counts, order)
}
