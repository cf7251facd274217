import ./degree_file
import ./model { random_degree }

const original = """
  term fall 6
  term spring 6
  term summer 2
  course A 3 85% spring
  course B 4 100% fall spring needs A
  course C 3 99.99% fall spring needs A B
  """

// A change has to give the same degree as this edit of the file does.
fn expect_like_edit(change: Change, before: Str, after: Str) {
  expect apply([change], degree_file.parse(original))
    == degree_file.parse(original.replace(before, after))
}

test "each change is like an edit of the file" {
  expect_like_edit(:offer(0, 2), "85% spring", "85% spring summer")
  expect_like_edit(:offer(0, 1), "85% spring", "85% spring")
  expect_like_edit(:move(1, 1), "100% fall spring", "100% spring")
  expect_like_edit(:allow(9, 1), "spring 6", "spring 9")
  expect_like_edit(:waive(0, 2), "needs A B", "needs B")
  expect_like_edit(:pass(90, 0), "85%", "90%")
}

test "the candidates for a small degree" {
  degree = degree_file.parse(original)
  expect candidates(degree).map(change => change.describe(degree)) == [
    "offer A in fall",
    "move A to fall",
    "pass 92.5% in A",
    "waive A for B",
    "waive A for C",
    "waive B for C",
    "pass 100% in C",
    "allow 9 credits in fall",
    "allow 9 credits in spring",
    "allow 5 credits in summer",
  ]
}

test "no candidate makes a degree impossible" (shape: u64) {
  degree = random_degree(shape)
  for change in candidates(degree) { expect apply([change], degree) succeeds }
}
