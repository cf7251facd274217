import ./degree_file

// Nobody fails, so everyone takes A in term 2, B in term 4 and C in term 5.
const late_start = """
  term fall 6
  term spring 6
  course A 3 100% spring
  course B 3 100% spring needs A
  course C 3 100% fall spring needs B
  """

const ten_students = Cohort { size: 10, seed: 1 }

fn best(top: RowCount) -> List<Text> {
  degree = degree_file.parse(late_start)
  best_changes(degree, ten_students, top).map(outcome => {
    "{outcome.changes[0].describe(degree)}: {outcome.saving.mean()}"
  })
}

test "ranks every change that saves time, and no other" {
  expect best(100) == [
    "offer A in fall: 2",
    "move A to fall: 2",
    "waive A for B: 2",
    "offer B in fall: 1",
    "move B to fall: 1",
    "waive B for C: 1",
  ]

  expect best(1) == ["offer A in fall: 2"]
}
