import random
import ./model { is_dead_end, prerequisites }
import ./random_degrees { make_groups, random_degree }

const year: List<Season> = [
  Season { name: "fall", credit_limit: 6 },
  Season { name: "spring", credit_limit: 3 },
]

fn course(code: Str, take needs: List<Size>) -> Course {
  Course { code, credits: 3, pass_rate: 80, taught: [0, 1], needs }
}

fn flaw_of(take courses: List<Course>) -> Text? {
  _ = Degree.new(year, courses) catch flaw { return flaw.message() }
  none
}

test "a course may need one that's listed later" {
  expect Degree.new(year, [course("B", [1]), course("A", [])]).order == [1, 0]
}

test "a circle is rejected and named" {
  expect flaw_of([course("A", [0])]) == "circular prerequisites: A needs A"
  expect flaw_of([course("A", []), course("B", [0, 2]), course("C", [3]), course("D", [1])])
    == "circular prerequisites: B needs C needs D needs B"
}

test "a degree that nobody could finish is rejected" {
  expect flaw_of([]) == "the degree has no courses"
  expect flaw_of([Course { ..course("A", []), taught: [] }]) == "A is never taught"
  expect flaw_of([Course { ..course("A", []), credits: 6 }]) is none
  expect flaw_of([Course { ..course("A", []), credits: 4, taught: [1] }])
    == "A is over the credit limit of every term when it's taught"
}

test "of all the ways to link three courses, just the circular ones are rejected" {
  for links in 0..512 {
    courses = List.filled_by(3, from => {
      var needs = List<Size>()
      for to in 0..3 {
        if ((links >> (3 * from + to)) & 1) == 1 { needs.push(to) }
      }

      course("C{from}", needs)
    })

    var passed = Set<Int>()
    for _ in 0..3 {
      for at, each_course in courses {
        if each_course.needs.all(need => passed.has(need)) { passed.add(at) }
      }
    }

    expect (flaw_of(courses) is none) == (passed.size == 3)
  }
}

test "of random groups, just those that make a dead end are rejected" (shape: u64, seed: u64) {
  usual = random_degree(shape)
  var rng = random.new(seed), courses = usual.courses.map(own => Course { ..own, group: none })
  groups = make_groups(edit courses, edit rng)
  if courses.any(
    own => prerequisites(own).any(options => is_dead_end(options, own, courses, groups))
  ) {
    expect Degree.new(usual.seasons, courses, groups) fails :dead_end(_, _)
  } else {
    expect Degree.new(usual.seasons, courses, groups) succeeds
  }
}

// A is required, and so are two of B, C and D.
fn flaw_with_credit(brought: List<Size>) -> Text? {
  electives = ["B", "C", "D"].map(code => Course { ..course(code, []), group: 0 })
  whole = Degree.new(year, [course("A", [])] + electives, [ElectiveGroup { name: "G", count: 2 }])
  _ = whole.with_credit(brought) catch flaw { return flaw.message() }
  none
}

test flaw_with_credit {
  []           => none
  [0, 1, 1]    => none
  [1, 2]       => none
  [0, 1, 2]    => "students arrive with nothing left to take"
  [0, 1, 2, 3] => "students arrive with nothing left to take"
  [1, 2, 3]    => "students bring 3 electives of G, but may pass only 2"
}
