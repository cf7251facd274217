import ./change
import ./degree_file
import ./written_degrees { degree_of }

// The courses that are open in the fall, most urgent first.
fn fall_lineup(courses: [Text], brought: [Size] = [], groups: [Text] = []) -> Text {
  degree = degree_of(["fall 6", "spring 9"], courses, groups).with_credit(brought)
  Outline.of(degree).lineups[0].map(course => degree.courses[course].code).join(" ")
}

test "equally urgent courses keep the file's order" {
  expect fall_lineup(["B 3 80% fall", "A 3 80% fall"]) == "B A"
}

test "the start of a longer chain comes first" {
  expect fall_lineup(["A 3 80% fall spring", "B 3 80% fall spring", "C 3 80% spring needs B"])
    == "B A"
}

test "a course that won't be taught next term comes first" {
  expect fall_lineup(["A 3 80% fall spring", "B 3 80% fall"]) == "B A"
}

test "a chain is longer if it has to wait for a course" {
  expect fall_lineup([
    "A 3 80% fall spring",
    "B 3 80% fall spring",
    "AfterA 3 80% fall spring needs A",
    "AfterB 3 80% spring needs B",
  ]) == "B A AfterA"
}

test "a chain runs through every course of a choice" {
  expect fall_lineup([
    "A 3 80% fall",
    "B 3 80% fall",
    "C 3 80% fall",
    "D 3 80% spring needs C or B",
  ]) == "B C A"
}

test "no chain runs through a course that students bring" {
  courses: List<Text> = [
    "A 3 80% fall",
    "B 3 80% fall",
    "C 3 80% spring needs B",
    "D 3 80% spring needs C",
  ]
  expect fall_lineup(courses) == "B A" and fall_lineup(courses, brought: [2]) == "A B"
}

test "no chain runs through a choice that's met on arrival" {
  courses: List<Text> = [
    "A 3 80% fall",
    "B 3 80% fall",
    "C 3 80% spring",
    "D 3 80% spring needs B or C",
  ]
  expect fall_lineup(courses) == "B A" and fall_lineup(courses, brought: [2]) == "A B"
}

test "no chain runs through an elective of a group that's full on arrival" {
  courses: List<Text> = ["A 3 80% fall", "B 3 80% fall", "X 3 80% spring", "Y 3 80% spring needs B"]
  expect fall_lineup(courses, brought: [2], groups: ["G 1 of X Y"]) == "A B"
  expect fall_lineup(courses, brought: [2], groups: ["G 2 of X Y"]) == "B A"
  expect fall_lineup(courses, groups: ["G 1 of X Y"]) == "B A"
}

test "an elective that credit only rules out meets no choice" {
  courses: List<Text> = [
    "A 3 80% fall",
    "B 3 80% fall",
    "X 3 80% spring",
    "Y 3 80% spring",
    "Z 3 80% spring needs Y or B",
  ]

  expect fall_lineup(courses, brought: [2], groups: ["G 1 of X Y"]) == "B A"
}

test "a course that's over a term's limit isn't open then" {
  expect fall_lineup(["A 7 80% fall spring", "B 6 80% fall"]) == "B"
}

test "a course's first term waits for its prerequisites, and then for its season" {
  degree = degree_file.parse("""
    term fall 6
    term spring 6
    course A 3 80% spring
    course B 3 80% spring needs A C
    course C 3 80% fall spring
    course D 3 80% fall spring needs B or A
    """)

  expect first_terms(degree) == [1, 3, 0, 2]
}

fn terms_shared(proposal: Str) -> Int {
  degree = degree_file.parse("""
    term fall 6
    term spring 6
    course A 3 80% fall spring
    course B 3 80% fall spring needs A
    course C 3 80% fall spring needs A
    course D 3 80% spring needs C
    """)

  changed = change.apply(change.parse(proposal, degree), degree)
  Outline.of(degree).terms_shared_with(Outline.of(changed))
}

test "two versions share the terms before their first difference" {
  expect terms_shared("offer A in fall") == out_of_reach
  expect terms_shared("cancel D in spring, offer D in fall") == 2
  expect terms_shared("cancel B in fall") == 1
  expect terms_shared("allow 9 credits in spring") == 1
  expect terms_shared("waive A for B") == 0
  expect terms_shared("require A for D") == 3
}

test "a new count matters from the first term when one of its electives is in reach" {
  degree = degree_file.parse("""
    term year 6
    course A 3 80% year
    course B 3 80% year needs A
    course C 3 80% year needs B
    group G 1 of B C
    """)

  changed = change.apply([:choose(2, 0)], degree)
  expect Outline.of(degree).terms_shared_with(Outline.of(changed)) == 1
}
