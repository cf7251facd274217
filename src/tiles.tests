import random

test "transposing swaps each bit with its mirror image" (seed: u64) {
  var rng = random.new(seed), words = List.filled(block_words, u64(0))
  (start, i, j) =
    (tile_words * rng.below(vectors) + rng.below(line_words), rng.below(64), rng.below(64))
  words[start + line_words * i] = u64(1) << j
  transpose(edit words)
  expect words[start + line_words * j] == u64(1) << i and words.count(word => word != 0) == 1
}
