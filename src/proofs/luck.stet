// Lemmas about counting failures, and the terms that only they and the helpers use.
part of luck

proof fn passing_ends_the_failures(exam: Exam, course: u64, student: u32, attempts: u8, later: u8) {
  require attempts <= later
  claim if exam.failures_within(course, student, attempts) < attempts {
    exam.failures_within(course, student, later) == exam.failures_within(course, student, attempts)
  }

  if attempts < later {
    passing_ends_the_failures(exam, course, student, attempts, later - 1)
  }
}

spec fn are_distinct_lanes(own_lanes: [u16]) -> Bool {
  every k, lane in own_lanes {
    lane < lanes and every earlier in 0..k { own_lanes[earlier] != lane }
  }
}

spec fn is_chosen(lane: Int, chosen: u64, own_lanes: [u16], end: Int) -> Bool {
  any k in 0..min(end, own_lanes.size) { own_lanes[k] == lane and has_bit(chosen, k) }
}

spec fn differ_only_in(own_lanes: [u16], before: Counts, after: Counts) -> Bool {
  every lane in 0..lanes {
    after.number(lane) == before.number(lane) or any own in own_lanes { own == lane }
  }
}

proof fn flipping_counts_up(before: Counts, after: Counts, lane: Int, number: u8) {
  require before.number(lane) == number - 1
  require every at in 0..8 {
    after.digits[at].holds(lane)
      == (before.digits[at].holds(lane) != (at <= number.trailing_zeros()))
  }

  claim after.number(lane) == number

  prove every at in 0..8 {
    has_bit(number, at) == (has_bit(u8(number - 1), at) != (at <= number.trailing_zeros()))
  } by bits

  prove every at in 0..8 { after.digits[at].holds(lane) == has_bit(number, at) } by {
    row.has_its_digits(before, lane, at)
  }
}
