import ./degree_file
import ./model { Model, random_degree }

type FewStudents = Int where 1 <= it <= 600

test "each student is counted once, in the plain simulation's term" (
  shape: u64,
  seed: u64,
  size: FewStudents,
) {
  degree = random_degree(shape)
  plain = Model.new(degree)
  var expected = List.filled(22, 0)
  for student in 0..size { expected[plain.graduation_term(seed, student, 20)] += 1 }
  expect Cohort { size, seed, horizon: 20 }.graduations(degree).by_term == expected
}

test "a yearly course that half fail takes as long as probability says" {
  // It takes two attempts on average, and so four terms. The standard error here is 0.02.
  degree = degree_file.parse("term fall 3\nterm spring 3\ncourse A 3 50% spring")
  expect 3.93 < Cohort { size: 20_000, seed: 1 }.graduations(degree).mean() < 4.07
}

test "summarizes the counts" {
  graduations = Graduations { by_term: [0, 0, 5, 4, 1] }
  expect graduations.mean() == 2.6
  expect [1, 50, 51, 90, 91].map(percent => graduations.percentile(percent)) == [2, 2, 3, 3, 4]
  expect graduations.horizon() == 3 and graduations.unfinished() == 1
}
