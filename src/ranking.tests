import ./degree { Course }
import ./degree_file
import ./model { Model }
import ./random_degrees { random_degree }

// Nobody fails, so everyone takes A in term 2, B in term 4 and C in term 5.
const late_start = """
  term fall 6
  term spring 6
  course A 3 100% spring
  course B 3 100% spring needs A
  course C 3 100% fall spring needs B
  """

const ten_students = Cohort { size: 10, seed: 1 }

fn best(top: RowCount) -> List<Text> {
  degree = degree_file.parse(late_start)
  Findings.of(degree, ten_students, top).best_changes.map(outcome => {
    "{outcome.changes[0].describe(degree)}: {outcome.saving.mean()}"
  })
}

test "ranks every change that saves time, and no other" {
  expect best(100) == [
    "offer A in fall: 2",
    "move A to fall: 2",
    "waive A for B: 2",
    "offer B in fall: 1",
    "move B to fall: 1",
    "waive B for C: 1",
  ]

  expect best(1) == ["offer A in fall: 2"]
}

test "tells a course's timetable from its failures" {
  degree = degree_file.parse("""
    term fall 9
    term spring 9
    course Easy 3 100% fall spring
    course Hard 3 80% fall spring needs Easy
    course Rare 3 100% spring needs Hard
    """)

  findings = Findings.of(degree, Cohort { size: 1000, seed: 1 }, 10)
  [rare, hard] = findings.bottlenecks else panic("expected two")

  // Those who pass Hard in a spring wait a term for Rare, which is five students in six.
  expect rare.course == 2 and rare.failing.terms == 0 and rare.both == rare.timetable
  expect 0.79 < rare.both.mean() < 0.87

  // One failure of Hard is absorbed by that wait, and every second one costs a year: 1/12 in all.
  expect hard.course == 1 and hard.timetable.terms == 0 and hard.both == hard.failing
  expect 0.04 < hard.both.mean() < 0.13
}

test "a course's timetable is compared with every term of a longer year" {
  degree = degree_file.parse("""
    term fall 6
    term spring 6
    term summer 6
    course A 3 100% spring
    course B 3 100% fall needs A
    """)

  // B waits through the summer.
  [worst] = Findings.of(degree, ten_students, 10).bottlenecks else panic("expected one")
  expect worst.course == 1 and worst.timetable.mean() == 1.0
}

test "a course's timetable is compared with earlier terms too" {
  degree = degree_file.parse("term fall 3\nterm spring 3\nterm summer 3\ncourse A 3 100% spring")
  expect Findings.of(degree, ten_students, 10).bottlenecks.map(row => row.timetable.terms) == [10]
}

test "a course's failures count even if another offering of it would backfire" {
  degree = degree_file.parse("""
    term fall 3
    term spring 3
    course A 3 80% spring
    course B 3 100% fall needs A
    course C 3 100% fall
    """)

  // Each failure of A costs a year. If A were taught in the fall too, it would crowd out C.
  found = Findings.of(degree, Cohort { size: 1000, seed: 1 }, 10).bottlenecks
  expect found.map(bottleneck => bottleneck.course) == [0]
  expect 0.4 < found[0].failing.mean() < 0.6 and found[0].both.terms < 0
}

// The terms that ten students take in all, with another version of one course.
fn plain_total(degree: Degree, at: Size, course: Course) -> Int {
  var courses = copy degree.courses
  courses[at] = course
  plain = Model.new(Degree.new(degree.seasons, courses, degree.groups))
  Cohort { size, seed, horizon, .. } = ten_students
  List.filled_by(size, student => plain.graduation_term(seed, student, horizon)).sum()
}

test "the courses' costs and their order match the plain simulation" (shape: u64) {
  degree = random_degree(shape)
  all_year: List<Size> = List.filled_by(degree.seasons.size, season => season)
  var expected = List<(Int, [Int; 3])>()
  for at, course in degree.courses {
    usual = plain_total(degree, at, course)
    costs = [
      usual - plain_total(degree, at, Course { ..course, taught: all_year }),
      usual - plain_total(degree, at, Course { ..course, pass_rate: 100 }),
      usual - plain_total(degree, at, Course { ..course, taught: all_year, pass_rate: 100 }),
    ]

    if costs.any(cost => cost > 0) { expected.push((at, costs)) }
  }

  expected.sort_by(((_, costs)) => -costs.sorted()[2])
  found = Findings.of(degree, ten_students, 5).bottlenecks.map(row => {
    (Int(row.course), [row.timetable.terms, row.failing.terms, row.both.terms])
  })

  expect found == expected.first_items(5)
}

fn best_change(degree_text: Str) -> Text? {
  degree = degree_file.parse(degree_text)
  Findings.of(degree, ten_students, 1).best_changes
    .first()
    .map(outcome => change.describe_all(outcome.changes, degree))
}

test "a higher limit is tried when most courses have no credits" {
  expect best_change("""
    term year 3
    course A 3 100% year
    course B 3 100% year
    course Lab 0 100% year
    course Recital 0 100% year
    course Seminar 0 100% year
    """)
    == "allow 6 credits in year"
}

test "a higher limit is tried when one more course would take it past 255" {
  expect best_change("term year 240\ncourse A 125 100% year\ncourse B 125 100% year")
    == "allow 255 credits in year"
}
