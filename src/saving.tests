test "sums up gains of 2, 0, -1 and 3" {
  saving = Saving.of([10, 8, 8, 12], [8, 8, 9, 9], 254)
  expect saving == Saving { students: 4, terms: 4, squares: 14, sooner: 2, later: 1 }
  expect saving.mean() == 1.0

  // The variance is 10 / 3, so the standard error is 0.9129.
  expect saving.margin()?.to_fixed(3) == "1.789"
}

test "the largest gains and losses" {
  expect Saving.of([255; lanes], [1; lanes], 254).mean() == 254.0
  expect Saving.of([1; lanes], [255; lanes], 254).margin() == 0.0
  expect Saving.of([255], [1], 254).margin() is none
}

test "a student who graduates at the horizon has finished" {
  expect Saving.of([9, 9, 11], [10, 11, 9], 10).unfinished == 1
}
