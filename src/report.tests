import ./degree_file
import ./outline { Outline }
import ./random_degrees { random_degree, random_degree_with_credit }
import ./ranking { Findings }
import ./written_degrees { degree_of, with_credits }

fn one_course() -> Degree {
  degree_file.parse("term fall 3\nterm spring 3\ncourse A 3 50% spring")
}

test "the slowest students share a row" {
  graduations = Graduations { by_term: [0, 0, 1200, 0, 785, 0, 10, 5, 0] }
  expect time_to_graduate(one_course(), graduations) == """
    Time to graduate
    Mean 2.82 semesters (1.41 years), median 2, 90th percentile 4.

    semesters  students  so far
            2     1,200   60.0%  ########################################
            3         0   60.0%
            4       785   99.3%  ###########################
       over 4        15  100.0%  #

    """
}

test "students who never graduate aren't hidden" {
  expect time_to_graduate(one_course(), Graduations { by_term: [0, 0, 3, 1] }) == """
    Time to graduate
    Mean 2.25 semesters (1.13 years), median 2, 90th percentile over 2.
    1 student hadn't graduated after 2 semesters. They count as 3, so the mean is too low and savings may be missed.

    semesters  students  so far
            2         3   75.0%  ########################################
       over 2         1  100.0%  ##############

    """
}

test "a failed course earns nothing" {
  terms: List<List<Attempt>> = [[], [Attempt { course: 0, is_passed: false }]]
  expect transcript("Student 1", one_course(), terms) == """
    Student 1 hasn't graduated after 2 semesters

    year  term    earned  courses
       1  fall         0  -
       1  spring       0  A (failed)

    """
}

fn three_terms() -> Degree {
  degree_file.parse("""
    term fall 9
    term spring 6
    term summer 3
    course A 3 50% fall spring
    course B 3 80% summer
    """)
}

test "a year may have three terms" {
  expect time_to_graduate(three_terms(), Graduations { by_term: [0, 0, 0, 1, 0, 0, 1, 0] })
    .contains("Mean 4.50 terms (1.50 years)")

  (a, b) = (Attempt { course: 0, is_passed: true }, Attempt { course: 1, is_passed: true })
  terms: List<List<Attempt>> = [[], [], [b], [a]]
  expect transcript("Student 1", three_terms(), terms) == """
    Student 1 graduates after 4 terms

    year  term    earned  courses
       1  fall         0  -
       1  spring       0  -
       1  summer       3  B
       2  fall         6  A

    """
}

fn now(proposal: Str) -> Text {
  what_it_replaces(change.parse(proposal, three_terms())[0], three_terms())
}

test now {
  "offer A in summer"         => "fall and spring only"
  "allow 9 credits in spring" => "6 credits"
  "require A for B"           => "not needed"
  "pass 90% in B"             => "80%"
}

fn report_on(saving: Saving) -> Text {
  proposals(one_course(), [Outcome { changes: [:pass(1, 0)], saving }])
}

test "one student gives no margin" {
  expect report_on(Saving { students: 1 }).ends_with("0.000    ?    0.0%   0.0%\n")
}

test "counts just those whom a change leaves unfinished" {
  expect report_on(Saving { students: 9, unfinished: 2 }).contains(", 2 students hadn't graduated")
}

fn heading_with(groups: List<Text>) -> Text {
  courses = with_credits([250, 3, 255, 3, 254, 253], "80% year")
  text = heading(degree_of(["year 255"], courses, groups), Cohort { size: 1, seed: 1 })
  text.trim_suffix(" Simulated 1 student with seed 1.\n")
}

test heading_with {
  ["G 1 of C1 C3"]                       => "6 courses, 1,015 credits."
  ["G 2 of C0 C1"]                       => "6 courses, 1,018 credits."
  ["G 2 of C0 C1 C2"]                    => "6 courses, 763 to 1,015 credits."
  ["G 1 of C0 C1 C2", "H 1 of C3 C4 C5"] => "6 courses, 6 to 509 credits."
}

test "each offering is either open to students or pointed out, in the file's order" (shape: u64) {
  degree = each(random_degree(shape), random_degree_with_credit(shape))
  open = Outline.of(degree).lineups
  var expected = List<Text>()
  for at, course in degree.courses {
    credits = Int(course.credits).with_noun("credit", "credits")
    for position, season in degree.seasons {
      if not course.taught.has(position) { continue }
      expect open[position].has(at) == (course.credits <= season.credit_limit)
      if open[position].has(at) { continue }
      expected.push(
        "{course.code} can't be taken in {season.name}: it has {credits}, and the limit is "
          + "{season.credit_limit}."
      )
    }
  }

  expect heading(degree, Cohort { size: 1, seed: 1 }).lines()[1..].join("\n") == expected.join("\n")
}

test "if timetables delay students, the report blames a course or says to change several" (
  shape: u64,
) {
  drawn = random_degree(shape)
  courses = drawn.courses.map(course => Course { ..course, pass_rate: 100 })
  degree = Degree.new(drawn.seasons, courses, drawn.groups)
  var offer_all = List<Change>()
  for course in 0..courses.size {
    for season in 0..degree.seasons.size { offer_all.push(:offer(course, season)) }
  }

  cohort = Cohort { size: 1, seed: 1 }
  text = bottlenecks(degree, Findings.of(degree, cohort, 1).bottlenecks)
  if cohort.survey(degree, [offer_all]).savings[0].terms > 0 {
    expect text.starts_with("Courses that cost the most") or text.contains("change them together")
  }
}
