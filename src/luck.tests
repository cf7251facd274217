fn exam(code: Str, pass_rate: PassRate) -> Exam {
  Exam.of(Course { code, credits: 3, pass_rate, taught: [0], needs: [] })
}

const first_block = Students.in_a_run(0, lanes)

test "a row matches drawing one attempt at a time" (seed: u64, first: u16, rate: PassRate) {
  row = exam("CS1", rate).failures(seed, Students.in_a_run(first, lanes))
  for lane in 0..lanes {
    var attempt: u8 = 1
    while attempt < 255
        and Int(draw(seed, "CS1", attempt, u32(first + lane))) * 10_000 >= (rate.units << 32) {
      attempt += 1
    }

    expect row.at(lane) == attempt - 1
  }
}

test "a student's results don't depend on who else is in the block" (seed: u64, rate: PassRate) {
  count = each(1, few, few + 1)
  among_all = exam("CS1", rate).failures(seed, first_block)
  among_few = exam("CS1", rate).failures(seed, Students.in_a_run(7, count))
  for lane in 0..lanes {
    expect among_few.at(lane) == if lane < count { among_all.at(7 + lane) } else { 0 }
  }
}

test "a higher pass rate never costs a student an attempt" (seed: u64, a: PassRate, b: PassRate) {
  harder = exam("CS1", min(a, b)).failures(seed, first_block)
  easier = exam("CS1", max(a, b)).failures(seed, first_block)
  for lane in 0..lanes { expect easier.at(lane) <= harder.at(lane) }
}

test "the highest and lowest pass rates" {
  expect exam("CS1", 100).failures(1, first_block) == Counts {}
  hardest = exam("CS1", 0.01).failures(1, first_block)
  expect hardest.over(max_failures - 1).count() > lanes * 240 / 256
  expect hardest.over(max_failures).is_empty()
}

// Of 40,000 students, 10,000 should have both draws in the lower half, give or take 87.
fn are_independent(first: fn(u32) -> u32, second: fn(u32) -> u32) -> Bool {
  var both_low = 0
  for student in 0..40_000 {
    both_low += Int(first(u32(student)) < 1 << 31 and second(u32(student)) < 1 << 31)
  }

  9_700 < both_low < 10_300
}

test "one draw says nothing about another seed, course, attempt or student" {
  expect are_independent(n => draw(0, "CS1", 1, n), n => draw(1, "CS1", 1, n))
  expect are_independent(n => draw(0, "CS1", 1, n), n => draw(0, "CS2", 1, n))
  expect are_independent(n => draw(0, "CS1", 1, n), n => draw(0, "CS1", 2, n))
  expect are_independent(n => draw(0, "CS1", 1, n), n => draw(0, "CS1", 1, n + 1))
}

// The plain simulation shares the draws, so it wouldn't notice if they repeated.
test "every bit of the seed, the attempt and the student counts" {
  usual = draw(0, "CS1", 0, 0)
  for bit in 0..64 { expect draw(u64(1) << bit, "CS1", 0, 0) != usual }
  for bit in 0..8 { expect draw(0, "CS1", u8(1) << bit, 0) != usual }
  for bit in 0..32 { expect draw(0, "CS1", 0, u32(1) << bit) != usual }
}
