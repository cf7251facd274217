import ./model { plain_saving }
import ./row { lanes }

// The spare lanes have a gain, and are unfinished, which mustn't count.
fn saving_of(before: [u8], after: [u8], horizon: Horizon) -> Saving {
  var all_before = [u8(7); lanes], all_after = [u8(255); lanes]
  all_before[..before.size].copy_from(before)
  all_after[..after.size].copy_from(after)
  Saving.of(Row.first(before.size), Counts.of(all_before), Counts.of(all_after), horizon)
}

test "matches plain sums" (terms: List<(u8, u8)>, horizon: Horizon) {
  pairs = terms.first_items(lanes)
  expect saving_of(pairs.map(pair => pair.0), pairs.map(pair => pair.1), horizon)
    == plain_saving(pairs.map(pair => Int(pair.0)), pairs.map(pair => Int(pair.1)), horizon)
}

test "sums up gains of 2, 0, -1 and 3" {
  saving = saving_of([10, 8, 8, 12], [8, 8, 9, 9], 254)
  expect saving == Saving { students: 4, terms: 4, squares: 14, sooner: 2, later: 1 }
  expect saving.mean() == 1.0

  // The variance is 10 / 3, so the standard error is 0.9129.
  expect saving.margin()?.to_fixed(3) == "1.789"
}

test "the largest gains and losses" {
  expect saving_of([255; lanes], [1; lanes], 254).mean() == 254.0
  expect saving_of([1; lanes], [255; lanes], 254).margin() == 0.0
  expect saving_of([255], [1], 254).margin() is none
}

test "a student who graduates at the horizon has finished" {
  expect saving_of([9, 9, 11], [10, 11, 9], 10).unfinished == 1
}
