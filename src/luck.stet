// Decides who passes which exam. A draw depends only on the seed, the student, the course's code
// and which attempt it is. So a student has the same luck in every version of a degree, whenever
// they come to take the course.
part proofs/luck

import fnv
import masks
import splitmix
import ./degree { Course, Degree, PassRate }
import ./row { Counts, Row, lanes, vectors }

// The most failures that are counted. A simulation can't run for more terms than this.
pub const max_failures = 254

// All that a course's results depend on.
pub data Exam { code_hash: u64, highest_pass: u32 }

pub fn Exam.of(course: Course) -> Exam {
  Exam { code_hash: fnv.hash_64(course.code), highest_pass: highest_pass(course.pass_rate) }
}

pub fn exams_of(degree: Degree) -> List<Exam> {
  claim result.size == degree.courses.size,
    every at, exam in result { exam == Exam.of(degree.courses[at]) }

  degree.courses.map(course => Exam.of(course))
}

pub fn Exam.with_rate(self, rate: PassRate) -> Exam {
  Exam { ..self, highest_pass: highest_pass(rate) }
}

// Whether it has the same draws, and passes all that the other does.
pub fn Exam.is_as_easy_as(self, other: Exam) -> Bool {
  @code_hash == other.code_hash and @highest_pass >= other.highest_pass
}

fn highest_pass(rate: PassRate) -> u32 {
  // A draw passes just when, as a fraction of all draws, it's below the pass rate.
  claim every drawn: u32 {
    (drawn <= result) == (drawn * 10_000 < rate.units * 0x1_0000_0000)
  }

  u32((rate.units * 0x1_0000_0000 - 1) / 10_000)
}

// A student's draw for an attempt at a course, counting from 1. Low draws pass.
pub fn draw(seed: u64, code: Str, attempt: u8, student: u32) -> u32 {
  keyed_draw(attempt_key(course_key(seed, fnv.hash_64(code)), attempt), student)
}

// How often a student fails: all of their draws before the first that passes.
pub spec fn Exam.failures_of(self, seed: u64, student: u32) -> u8 {
  opaque
  u8(@failures_within(course_key(seed, @code_hash), student, max_failures))
}

// All of a student's luck, as src/rules.stet takes it.
pub spec fn luck_of(exams: [Exam], seed: u64, student: Int) -> [u8] {
  opaque

  claim result.size == exams.size
  claim every course, failures in result {
    failures == exams[course].failures_of(seed, u32(max(student, 0) % 0x1_0000_0000))
  }

  exams.map(exam => exam.failures_of(seed, u32(max(student, 0) % 0x1_0000_0000)))
}

spec fn Exam.is_failed(self, course: u64, student: u32, attempt: u8) -> Bool {
  opaque
  keyed_draw(attempt_key(course, attempt), student) > @highest_pass
}

spec fn Exam.failures_within(self, course: u64, student: u32, attempts: u8) -> Int {
  claim 0 <= result <= attempts

  if attempts == 0 { return 0 }
  earlier = @failures_within(course, student, attempts - 1)
  if earlier == attempts - 1 and @is_failed(course, student, attempts) { attempts } else { earlier }
}

// Rule 5: both exams have the same draws, so raising a pass rate never costs a student an attempt.
pub proof fn an_easier_exam_is_failed_no_more(usual: Exam, easier: Exam, seed: u64, student: u32) {
  require easier.is_as_easy_as(usual)
  claim easier.failures_of(seed, student) <= usual.failures_of(seed, student)

  course = course_key(seed, usual.code_hash)
  prove every attempts in 0..max_failures + 1 {
    easier.failures_within(course, student, u8(attempts))
      <= usual.failures_within(course, student, u8(attempts))
  }
}

// The students in a block: the lanes that have one, and each one's number.
pub data Students { present: Row, numbers: [u32; lanes] }

pub fn Students.in_a_run(first: u32, count: Size) -> Students {
  require count <= lanes
  claim every lane in 0..count {
    result.present.holds(lane) and result.numbers[lane] == first + lane
  }

  var numbers = [u32(0); lanes]
  for lane in 0..count { numbers[lane] = first + u32(lane) }
  Students { present: Row.first(count), numbers }
}

// When this few are still failing, picking them out is quicker than drawing for every lane.
const few = lanes / 12

// How often each student will fail. `max_failures` stands for that many or more.
pub simd fn Exam.failures(self, seed: u64, students: Students) -> Counts {
  claim every lane in 0..lanes {
    if students.present.holds(lane) {
      result.number(lane) == @failures_of(seed, students.numbers[lane])
    }
  } by {
    unfold @failures_of(seed, students.numbers[lane])
  }

  course = course_key(seed, @code_hash)
  var failures = Counts {}, failing = students.present
  if @highest_pass == u32.max_value() {
    prove every number in students.numbers {
      @failures_within(course, number, max_failures) == 0
    } by {
      passing_ends_the_failures(self, course, number, 1, max_failures)
    }

    return failures
  }

  var attempts: u8 = 0
  while attempts < max_failures and failing.count() > few {
    invariant every lane in 0..lanes {
      so_far = @failures_within(course, students.numbers[lane], attempts)
      failing.holds(lane) == (students.present.holds(lane) and so_far == attempts)
        and (not students.present.holds(lane) or failures.number(lane) == so_far)
    }

    attempts += 1
    @drop_those_who_pass(course, attempts, students.numbers, edit failing)
    failures.raise(failing, attempts)
  }

  prove every number in students.numbers {
    so_far = @failures_within(course, number, attempts)
    so_far == attempts or so_far == @failures_within(course, number, max_failures)
  } by {
    passing_ends_the_failures(self, course, number, attempts, max_failures)
  }

  if attempts < max_failures {
    @add_later_failures(course, attempts, failing, students.numbers, edit failures)
  }

  failures
}

inline fn Exam.drop_those_who_pass(
  self,
  course: u64,
  attempt: u8,
  all_numbers: [u32; lanes],
  edit failing: Row,
) {
  claim every lane in 0..lanes {
    failing.holds(lane)
      == ((old failing).holds(lane) and @is_failed(course, all_numbers[lane], attempt))
  }

  key = attempt_key(course, attempt)
  for word in 0..8 * vectors {
    invariant every lane in 0..lanes {
      failing.holds(lane)
        == ((old failing).holds(lane)
          and (lane >= 64 * word or @is_failed(course, all_numbers[lane], attempt)))
    }

    var failed: u64 = 0
    for part in 0..4 {
      invariant every k in 0..64 {
        has_bit(failed, k)
          == (k < 16 * part and @is_failed(course, all_numbers[64 * word + k], attempt))
      }

      var numbers = [u32(0); 16]
      for k in 0..16 { numbers[k] = all_numbers[64 * word + 16 * part + k] }
      sixteen = @failed_by(key, numbers)

      failed |= u64(sixteen) << (16 * part)
    }

    failing.keep_in_word(word, failed)
  }
}

const every_lane = lane_numbers()

fn lane_numbers() -> [u16; lanes] {
  claim every lane in 0..lanes { result[lane] == lane }

  var numbers = [u16(0); lanes]
  for lane in 0..lanes { numbers[lane] = u16(lane) }
  numbers
}

// Follows the few who have failed all of their attempts so far, sixteen at a time.
inline fn Exam.add_later_failures(
  self,
  course: u64,
  attempts: u8,
  failing: Row,
  all_numbers: [u32; lanes],
  edit failures: Counts,
) {
  proved require attempts <= max_failures
  proved require every lane in 0..lanes {
    if failing.holds(lane) {
      failures.number(lane) == attempts
        and @failures_within(course, all_numbers[lane], attempts) == attempts
    }
  }

  claim every lane in 0..lanes {
    failures.number(lane)
      == if failing.holds(lane) {
        @failures_within(course, all_numbers[lane], max_failures)
      } else {
        (old failures).number(lane)
      }
  }

  var picked_lanes = [u16(0); few + 16], picked_numbers = [u32(0); few + 16]
  count = failing.pick(every_lane, edit picked_lanes)
  proof row.ranks_are_in_order(failing, lanes)
  prove every lane in 0..lanes { every_lane[lane] == lane }
  prove every at in 0..count {
    at < few + 16
      and picked_lanes[at] < lanes
      and failing.holds(picked_lanes[at])
      and failing.rank(picked_lanes[at]) == at
  }

  for at in 0..count { picked_numbers[at] = all_numbers[picked_lanes[at]] }
  for chunk in 0..count.ceil_div(16) {
    invariant every lane in 0..lanes {
      is_done = failing.holds(lane) and failing.rank(lane) < 16 * chunk
      failures.number(lane)
        == if is_done {
          @failures_within(course, all_numbers[lane], max_failures)
        } else {
          (old failures).number(lane)
        }
    }

    start = 16 * chunk
    var numbers = [u32(0); 16]
    for k in 0..16 { numbers[k] = picked_numbers[start + k] }
    own_lanes = picked_lanes[start..min(start + 16, count)]
    prove every k, lane in own_lanes {
      failing.holds(lane) and failing.rank(lane) == start + k and numbers[k] == all_numbers[lane]
    }

    @follow_sixteen(course, attempts, own_lanes, numbers, edit failures)
  }
}

inline fn Exam.follow_sixteen(
  self,
  course: u64,
  attempts: u8,
  own_lanes: [u16],
  numbers: [u32; 16],
  edit failures: Counts,
) {
  proved require attempts <= max_failures, own_lanes.size <= 16, are_distinct_lanes(own_lanes)
  proved require every k, lane in own_lanes {
    failures.number(lane) == attempts and @failures_within(course, numbers[k], attempts) == attempts
  }

  claim every k, lane in own_lanes {
    failures.number(lane) == @failures_within(course, numbers[k], max_failures)
  }

  claim differ_only_in(own_lanes, old failures, failures)

  var left = (u64(1) << own_lanes.size) - 1, attempt = attempts
  while left != 0 and attempt < max_failures {
    invariant every k, lane in own_lanes {
      failures.number(lane) == @failures_within(course, numbers[k], attempt)
    }

    invariant every k in 0..64 {
      has_bit(left, k)
        == (k < own_lanes.size and @failures_within(course, numbers[k], attempt) == attempt)
    }

    attempt += 1
    failed = @failed_by(attempt_key(course, attempt), numbers)
    prove every k in 0..16 {
      has_bit(failed, k) == @is_failed(course, numbers[k], attempt)
    }

    left &= u64(failed)
    if left != 0 { count_up_to(attempt, left, own_lanes, edit failures) }
  }

  prove every k, lane in own_lanes {
    failures.number(lane) == @failures_within(course, numbers[k], max_failures)
  } by {
    passing_ends_the_failures(self, course, numbers[k], attempt, max_failures)
  }
}

// `chosen` has a bit for each of these lanes whose count goes up by one.
inline fn count_up_to(number: u8, chosen: u64, own_lanes: [u16], edit counts: Counts) {
  proved require number > 0, are_distinct_lanes(own_lanes)
  proved require every k, lane in own_lanes {
    not has_bit(chosen, k) or counts.number(lane) == number - 1
  }

  claim every k, lane in own_lanes {
    counts.number(lane) == (old counts).number(lane) + Int(has_bit(chosen, k))
  }

  claim differ_only_in(own_lanes, old counts, counts)

  // That flips the number's lowest 1 and the digits below it.
  flipped = number.trailing_zeros() + 1
  for place in 0..flipped {
    invariant every at in 0..8 {
      every lane in 0..lanes {
        counts.digits[at].holds(lane)
          == ((old counts).digits[at].holds(lane)
            != (at < place and is_chosen(lane, chosen, own_lanes, 64)))
      }
    }

    flip_chosen(chosen, own_lanes, edit counts.digits[place])
  }

  prove every lane in 0..lanes {
    counts.number(lane) == (old counts).number(lane) + Int(is_chosen(lane, chosen, own_lanes, 64))
  } by {
    if is_chosen(lane, chosen, own_lanes, 64) {
      flipping_counts_up(old counts, counts, lane, number)
    }
  }
}

inline fn flip_chosen(chosen: u64, own_lanes: [u16], edit digit: Row) {
  proved require are_distinct_lanes(own_lanes)
  claim every lane in 0..lanes {
    digit.holds(lane) == ((old digit).holds(lane) != is_chosen(lane, chosen, own_lanes, 64))
  }

  var left = chosen
  spec var next = 0
  while left != 0 {
    invariant 0 <= next <= 64,
      every k in 0..64 { has_bit(left, k) == (k >= next and has_bit(chosen, k)) }
    invariant every lane in 0..lanes {
      digit.holds(lane) == ((old digit).holds(lane) != is_chosen(lane, chosen, own_lanes, next))
    }

    spec next = masks.first_set_bit(left) + 1
    digit.flip(own_lanes[masks.first_set_bit(left)])
    left = masks.clear_first_set_bit(left)
  }
}

inline fn Exam.failed_by(self, key: u64, students: [u32; 16]) -> u16 {
  claim every k in 0..16 {
    has_bit(result, k) == (keyed_draw(key, students[k]) > @highest_pass)
  }

  masks.bitmask_x16(k => keyed_draw(key, students[k]) > @highest_pass)
}

fn course_key(seed: u64, code_hash: u64) -> u64 { splitmix.mix(splitmix.mix(seed) ^ code_hash) }
fn attempt_key(course: u64, attempt: u8) -> u64 { splitmix.mix(course +% u64(attempt)) }

// This works in 32 bits, since AVX2 can't multiply wider lanes.
inline fn keyed_draw(key: u64, student: u32) -> u32 {
  scramble(scramble(student ^ u32.wrap(key)) +% u32(key >> 32))
}

// Chris Wellons's lowbias32.
inline fn scramble(n: u32) -> u32 {
  once = (n ^ (n >> 16)) *% 0x7feb_352d
  twice = (once ^ (once >> 15)) *% 0x846c_a68b
  twice ^ (twice >> 16)
}
