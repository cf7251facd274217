import ./row { lanes }

test "each lane runs out after just its count, and then stays out" {
  count = each(0, 1, 2, 3, 4, 6, 255, 256, 257, 1000)
  var quota = Quota.new(count)

  // The student in each lane uses one more than the student in the next, and the last uses one.
  for size in 1..=lanes { quota.use_one(Row.first(size)) }
  for lane in 0..lanes { expect quota.students.has(lane) == (lanes - lane < count) }
}
