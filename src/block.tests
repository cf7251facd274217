import ./degree { Degree }
import ./degree_file
import ./model { Model, random_degree }

fn graduation_terms(degree: Degree, seed: u64, first_student: u32, horizon: Horizon) -> Row {
  plan = Plan.of(degree)
  var students = Block.new(plan, seed, first_student)
  students.graduation_terms(plan, horizon)
}

fn expect_plain_terms(terms: Row, degree: Degree, seed: u64, first_student: u32, horizon: Horizon) {
  plain = Model.new(degree)
  for lane, term in terms {
    expect term == plain.graduation_term(seed, Int(first_student) + lane, horizon)
  }
}

test "graduation terms match the plain simulation" (
  shape: u64,
  seed: u64,
  first: u16,
  horizon: Horizon,
) {
  degree = random_degree(shape)
  expect_plain_terms(graduation_terms(degree, seed, first, horizon), degree, seed, first, horizon)
}

const sample: [u8] = embed "../samples/computing.txt"

test "the sample degree matches the plain simulation" {
  degree = degree_file.parse(sample.utf8_lossy())
  first = u32(each(0, 256))
  expect_plain_terms(graduation_terms(degree, 1, first, 254), degree, 1, first, 254)
}

test "a registrar finds nothing wrong with a transcript" (shape: u64, seed: u64, lane: u8) {
  degree = random_degree(shape)
  plan = Plan.of(degree)
  var students = Block.new(plan, seed, 0)
  transcript = students.transcript(plan, 60, lane)

  var earned = Set<Int>()
  for term, load in transcript {
    season = term % degree.seasons.size
    expect earned.size < degree.courses.size
    for attempt in load {
      course = degree.courses[attempt.course]
      expect course.needs.all(need => earned.has(need))
      expect not earned.has(attempt.course)
      expect course.taught.has(season)
    }

    expect load.sum(attempt => Int(degree.courses[attempt.course].credits))
      <= degree.seasons[season].credit_limit
    for attempt in load {
      if attempt.is_passed { earned.add(attempt.course) }
    }
  }

  graduation_term = if earned.size == degree.courses.size { transcript.size } else { 61 }
  expect students.graduation_terms(plan, 60)[lane] == graduation_term
}

test "a block that has been used gives the same terms as a new one" (shape: u64, seed: u64) {
  degree = random_degree(shape)
  var courses = copy degree.courses
  courses[0].pass_rate = 40
  changed = Degree.new(degree.seasons, courses)

  var students = Block.new(Plan.of(degree), seed, 0)
  for version in [changed, degree] {
    expect students.graduation_terms(Plan.of(version), 40) == graduation_terms(version, seed, 0, 40)
  }
}

// The term in which everyone graduates from a degree whose courses nobody fails.
fn sure_term(courses: [Str]) -> Int {
  lines = courses.map(course => "course {course}\n").join("")
  terms = graduation_terms(degree_file.parse("term fall 6\nterm spring 6\n{lines}"), 1, 0, 254)
  expect terms == [terms[0]; lanes]
  terms[0]
}

test "degrees that can be worked out by hand" {
  expect sure_term(["A 3 100% fall", "B 3 100% fall"]) == 1
  expect sure_term(["A 3 100% spring"]) == 2
  expect sure_term(["A 3 100% fall", "B 4 100% fall"]) == 3
  expect sure_term(["A 3 100% fall spring", "B 3 100% fall spring needs A"]) == 2
  expect sure_term(["A 3 100% spring", "B 3 100% spring needs A"]) == 4
}

test "masks of every size, up to a chain that's too long to finish" {
  count = each(7, 8, 9, 64, 65, 254, 255, 256)
  chain = List.filled_by(count, at => {
    if at == 0 { "C0 1 100% fall" } else { "C{at} 1 100% fall spring needs C{at - 1}" }
  })

  expect sure_term(chain.map(line => line[..])) == min(count, 255)
}

test "a student who fails until the horizon doesn't graduate" {
  degree = degree_file.parse("term year 3\ncourse A 3 0.3% year")
  terms = graduation_terms(degree, 1, 0, 254)
  expect terms.has(255)
  expect_plain_terms(terms, degree, 1, 0, 254)
}
