import ./degree_file

const small = """
  term fall 6
  term spring 6
  course A 3 80% fall spring
  course B 3 80% spring needs A
  course C 3 80% fall spring needs B
  """

test "proposals share their plans and trials" {
  study = Study.of(degree_file.parse(small), [
    [:offer(1, 0)],
    [:offer(1, 0), :pass(50, 0), :pass(80, 0)],
    [:offer(1, 0), :pass(100, 0), :pass(100, 1)],
  ])

  expect study.plans.size == 2 and study.trials.size == 2
  expect study.answers[0] == study.answers[1]
}

fn audience_for(proposal: Str) -> Audience {
  degree = degree_file.parse(small)
  study = Study.of(degree, [change.parse(proposal, degree)])
  study.audiences[study.trials[study.answers[0]].audience]
}

test "only one easier exam is left to those who failed it" {
  expect audience_for("pass 90% in B") == :failed(1)
  expect audience_for("offer B in fall, pass 100% in B") == :failed(1)
  expect audience_for("pass 79.99% in B") == :everyone
  expect audience_for("pass 90% in A, pass 90% in B") == :everyone
}

test "a waiver is left to those who were held back, unless it reorders the courses" {
  expect audience_for("waive B for C") == :held_back(2, 0)
  expect audience_for("waive A for B") == :everyone
}
