import ./degree { Degree }
import ./degree_file
import ./luck { Exam, Students }
import ./model { Model, prerequisites }
import ./outline { Outline }
import ./random_degrees { random_degree, random_degree_with_credit }
import ./row { everyone, lanes }
import ./written_degrees { alike, degree_of, numbered }

fn enroll(edit students: Block, degree: Degree, seed: u64, first_student: u32) {
  students.restart(everyone, degree.brought_flags())
  for at, course in degree.courses {
    students.replace_failures(
      at,
      Exam.of(course).failures(seed, Students.in_a_run(first_student, lanes)),
    )
  }
}

fn new_block(degree: Degree, seed: u64, first_student: u32) -> Block {
  var students = Block.new(degree.courses.size)
  enroll(edit students, degree, seed, first_student)
  students
}

fn finish(edit students: Block, degree: Degree, horizon: Horizon) -> List<u8> {
  terms = students.graduation_terms(Plan.of(Outline.of(degree)), horizon)
  List.filled_by(lanes, lane => terms.at(lane))
}

fn graduation_terms(degree: Degree, seed: u64, first_student: u32, horizon: Horizon) -> List<u8> {
  var students = new_block(degree, seed, first_student)
  finish(edit students, degree, horizon)
}

fn expect_plain_terms(
  terms: [u8],
  degree: Degree,
  seed: u64,
  first_student: u32,
  horizon: Horizon,
) {
  plain = Model.new(degree)
  for lane, term in terms {
    expect term == plain.graduation_term(seed, Int(first_student) + lane, horizon)
  }
}

test "graduation terms match the plain simulation" (
  shape: u64,
  seed: u64,
  first: u16,
  horizon: Horizon,
) {
  degree = each(random_degree(shape), random_degree_with_credit(shape))
  expect_plain_terms(graduation_terms(degree, seed, first, horizon), degree, seed, first, horizon)
}

test "a degree of several pages matches the plain simulation" {
  shape = u64(each(0..16))
  degree = each(
    random_degree(shape, extra_courses: 130),
    random_degree_with_credit(shape, extra_courses: 130),
  )
  expect_plain_terms(graduation_terms(degree, 1, 0, 254)[..20], degree, 1, 0, 254)
}

const sample: [u8] = embed "../samples/computing.txt"
const electives: [u8] = embed "../samples/electives.txt"

test "the sample degrees match the plain simulation" {
  degree = degree_file.parse(each(sample.utf8_lossy(), electives.utf8_lossy()))
  first = u32(each(0, 256))
  expect_plain_terms(graduation_terms(degree, 1, first, 254), degree, 1, first, 254)
}

fn completes(degree: Degree, earned: Set<Int>) -> Bool {
  for at, group in degree.groups {
    if earned.count(course => degree.courses[course].group == at) < group.count { return false }
  }

  earned.count(course => degree.courses[course].group is none)
    == degree.courses.count(course => course.group is none)
}

test "a registrar finds nothing wrong with a transcript" (shape: u64, seed: u64, lane: Lane) {
  degree = each(random_degree(shape), random_degree_with_credit(shape))
  plan = Plan.of(Outline.of(degree))
  var students = new_block(degree, seed, 0)
  transcript = students.transcript(plan, 60, lane)

  var earned = Set<Int>()
  for at, course in degree.courses {
    if course.is_brought { earned.add(at) }
  }

  for term, load in transcript {
    season = term % degree.seasons.size
    expect not completes(degree, earned)
    if transcript.slice(term, term + degree.seasons.size) is some(year) {
      expect year.any(courses => not courses.is_empty())  // Nobody is stuck.
    }

    for attempt in load {
      course = degree.courses[attempt.course]
      expect prerequisites(course).all(options => options.any(option => earned.has(option)))
      expect not earned.has(attempt.course)
      expect course.taught.has(season)
    }

    expect load.sum(attempt => Int(degree.courses[attempt.course].credits))
      <= degree.seasons[season].credit_limit
    for attempt in load {
      if attempt.is_passed { earned.add(attempt.course) }
    }

    for at, group in degree.groups {
      expect earned.count(course => degree.courses[course].group == at) <= group.count
    }
  }

  graduation_term = if completes(degree, earned) { transcript.size } else { 61 }
  expect graduation_terms(degree, seed, 0, 60)[lane] == graduation_term
}

test "a block that has been used gives the same terms as a new one" (shape: u64, seed: u64) {
  degree = random_degree(shape)
  var courses = copy degree.courses
  courses[0].pass_rate = 40
  changed = Degree.new(degree.seasons, courses, degree.groups)

  var students = new_block(degree, seed, 0)
  for version in [changed, degree] {
    enroll(edit students, version, seed, 0)
    expect finish(edit students, version, 40) == graduation_terms(version, seed, 0, 40)
  }
}

// The term in which everyone graduates from a degree whose courses nobody fails.
fn sure_term(courses: [Text]) -> Int {
  terms = graduation_terms(degree_of(["fall 6", "spring 6"], courses), 1, 0, 254)
  expect terms == List.filled(lanes, terms[0])
  terms[0]
}

test "degrees that can be worked out by hand" {
  expect sure_term(["A 3 100% fall", "B 3 100% fall"]) == 1
  expect sure_term(["A 3 100% spring"]) == 2
  expect sure_term(["A 3 100% fall", "B 4 100% fall"]) == 3
  expect sure_term(["A 3 100% fall spring", "B 3 100% fall spring needs A"]) == 2
  expect sure_term(["A 3 100% spring", "B 3 100% spring needs A"]) == 4
}

test "any one course meets a choice, from the next term on" {
  (a, b) = ("A 1 100% fall", "B 1 100% spring")
  expect sure_term([a, b, "C 1 100% fall spring needs B or A"]) == 2
  expect sure_term([a, b, "C 1 100% fall needs B or A"]) == 3
  expect sure_term([a, b, "C 1 100% spring", "D 1 100% fall spring needs A or B C"]) == 3
}

test "a choice isn't met by a course on an earlier page that nobody has reached" {
  // The fillers leave Late on the first page, and push Z to the second.
  degree = degree_of(
    ["year 9"],
    alike(numbered("F", 70), "0 100% year") + [
      "Hard 3 50% year",
      "First 3 100% year",
      "Second 3 100% year needs First",
      "Late 3 100% year needs Second",
      "Z 3 50% year needs Hard or Late",
    ],
  )

  expect_plain_terms(graduation_terms(degree, 1, 0, 254)[..100], degree, 1, 0, 254)
}

test "a group's count may outgrow eight bits" {
  codes = numbered("C", 300)
  count = each(1, 255, 256, 257, 300)
  degree = degree_of(["year 16"], alike(codes, "1 100% year"), ["G {count} of {codes.join(" ")}"])
  expect graduation_terms(degree, 1, 0, 254) == List.filled(lanes, u8(count.ceil_div(16)))
}

test "an elective that's failed eight times or more doesn't count toward its group" {
  degree = degree_file.parse("""
    term fall 6
    term spring 6
    course A 3 5% fall
    course B 3 5% fall spring
    course C 3 5% spring
    group G 2 of A B C
    """)

  horizon = each(20, 254)
  expect_plain_terms(graduation_terms(degree, 1, 0, horizon), degree, 1, 0, horizon)
}

test "a block stops once everyone has graduated, though electives are left" {
  degree = degree_of(["year 3"], alike(["A", "B"], "3 100% year"), ["G 1 of A B"])
  var students = new_block(degree, 1, 0)
  expect students.run_until(254, Plan.of(Outline.of(degree))) and students.term == 1
}

test "credits and limits on each side of a change in their number of digits" {
  credits = each(1, 2, 7, 8, 15, 16, 127)
  limit = each(7, 8, 31, 32, 63, 64, 255)
  if credits > limit { return }

  // The last course keeps the unit at one credit, and needs more than three others.
  codes = numbered("C", 9)
  last = "Z 1 100% year needs {codes.join(" ")}"
  degree = degree_of(["year {limit}"], alike(codes, "{credits} 100% year") + [last])
  expect graduation_terms(degree, 1, 0, 254)[0] == codes.size.ceil_div(limit / credits) + 1
}

test "a copy goes on as the original would have" (shape: u64, seed: u64, terms: u8) {
  degree = random_degree(shape)
  var original = new_block(degree, seed, 0), other = new_block(degree, seed, lanes)
  _ = finish(edit other, degree, 40)
  _ = original.run_until(terms % 41, Plan.of(Outline.of(degree)))
  other.copy_from(original)
  expect finish(edit other, degree, 40) == graduation_terms(degree, seed, 0, 40)
}

test "masks of every size, up to a chain that's too long to finish" {
  count = each(7, 8, 9, 64, 65, 254, 255, 256)
  chain = List.filled_by(count, at => {
    if at == 0 { "C0 1 100% fall" } else { "C{at} 1 100% fall spring needs C{at - 1}" }
  })

  expect sure_term(chain) == min(count, 255)
}

test "a student who fails until the horizon doesn't graduate" {
  degree = degree_file.parse("term year 3\ncourse A 3 0.3% year")
  terms = graduation_terms(degree, 1, 0, 254)
  expect terms.has(255)
  expect_plain_terms(terms, degree, 1, 0, 254)
}
