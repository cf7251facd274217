import ./degree_file

// The courses that are open in the fall, most urgent first.
fn fall_choices(courses: [Str]) -> Text {
  lines = courses.map(course => "course {course}\n").join("")
  degree = degree_file.parse("term fall 6\nterm spring 9\n{lines}")
  Plan.of(degree).timetables[0].offerings
    .map(each_one => degree.courses[each_one.course].code)
    .join(" ")
}

test "equally urgent courses keep the file's order" {
  expect fall_choices(["B 3 80% fall", "A 3 80% fall"]) == "B A"
}

test "the start of a longer chain comes first" {
  expect fall_choices(["A 3 80% fall spring", "B 3 80% fall spring", "C 3 80% spring needs B"])
    == "B A"
}

test "a course that won't be taught next term comes first" {
  expect fall_choices(["A 3 80% fall spring", "B 3 80% fall"]) == "B A"
}

test "a chain is longer if it has to wait for a course" {
  expect fall_choices([
    "A 3 80% fall spring",
    "B 3 80% fall spring",
    "AfterA 3 80% fall spring needs A",
    "AfterB 3 80% spring needs B",
  ]) == "B A AfterA"
}

test "a course that's over a term's limit isn't open then" {
  expect fall_choices(["A 7 80% fall spring", "B 6 80% fall"]) == "B"
}

test "prerequisites in one byte share it" {
  expect mask([0, 17, 7]) == [MaskByte { index: 0, bits: 0x81 }, MaskByte { index: 2, bits: 0x02 }]
}
