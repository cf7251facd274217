import ./degree_file

const small = """
  term fall 6
  term spring 6
  course A 3 80% fall spring
  course B 3 80% spring needs A
  course C 3 80% fall spring needs B
  """

test "proposals share their plans and trials" {
  study = Study.of(degree_file.parse(small), [
    [:offer(1, 0)],
    [:offer(1, 0), :pass(50, 0), :pass(80, 0)],
    [:offer(1, 0), :pass(100, 0), :pass(100, 1)],
  ])

  expect study.plans.size == 2 and study.trials.size == 2
  expect study.answers[0] == study.answers[1]
}
