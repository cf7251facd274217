// Decides who passes which exam. A draw depends only on the seed, the student, the course's code
// and which attempt it is. So a student has the same luck in every version of a degree, whenever
// they come to take the course.
import fnv
import masks
import splitmix
import ./degree { Course, PassRate }
import ./row { Counts, Row, lanes, vectors }

// The most failures that are counted. A simulation can't run for more terms than this.
pub const max_failures = 254

// All that a course's results depend on.
pub data Exam { code_hash: u64, highest_pass: u32 }

pub fn Exam.of(course: Course) -> Exam {
  Exam { code_hash: fnv.hash_64(course.code), highest_pass: highest_pass(course.pass_rate) }
}

pub fn Exam.with_rate(self, rate: PassRate) -> Exam {
  Exam { ..self, highest_pass: highest_pass(rate) }
}

fn highest_pass(rate: PassRate) -> u32 {
  // A draw passes just when, as a fraction of all draws, it's below the pass rate.
  claim every drawn: u32 {
    (drawn <= result) == (drawn * 10_000 < rate.units * 0x1_0000_0000)
  }

  u32((rate.units * 0x1_0000_0000 - 1) / 10_000)
}

// A student's draw for an attempt at a course, counting from 1. Low draws pass.
pub fn draw(seed: u64, code: Str, attempt: u8, student: u32) -> u32 {
  keyed_draw(attempt_key(course_key(seed, fnv.hash_64(code)), attempt), student)
}

// The students in a block: the lanes that have one, and each one's number.
pub data Students { present: Row, numbers: [u32; lanes] }

pub fn Students.in_a_run(first: u32, count: Size) -> Students {
  require count <= lanes

  var numbers = [u32(0); lanes]
  for lane in 0..count { numbers[lane] = first + u32(lane) }
  Students { present: Row.first(count), numbers }
}

// When this few are still failing, picking them out is quicker than drawing for every lane.
const few = lanes / 12

// How often each student will fail. `max_failures` stands for that many or more.
pub simd fn Exam.failures(self, seed: u64, students: Students) -> Counts {
  var failures = Counts {}, failing = students.present
  if @highest_pass == u32.max_value() { return failures }

  course = course_key(seed, @code_hash)
  for attempt in 1..=max_failures {
    if failing.count() <= few {
      @add_later_failures(course, u8(attempt), failing, students.numbers, edit failures)
      break
    }

    key = attempt_key(course, u8(attempt))
    for word in 0..8 * vectors {
      var failed: u64 = 0
      for part in 0..4 {
        var numbers = [u32(0); 16]
        for k in 0..16 { numbers[k] = students.numbers[64 * word + 16 * part + k] }
        failed |= u64(@failed_by(key, numbers)) << (16 * part)
      }

      failing.bits[word >> 3][word & 7] &= failed
    }

    failures.raise(failing, u8(attempt))
  }

  failures
}

const every_lane = lane_numbers()

fn lane_numbers() -> [u16; lanes] {
  var numbers = [u16(0); lanes]
  for lane in 0..lanes { numbers[lane] = u16(lane) }
  numbers
}

// Follows the few who have failed every attempt before `next_attempt`, sixteen at a time.
inline fn Exam.add_later_failures(
  self,
  course: u64,
  next_attempt: u8,
  failing: Row,
  all_numbers: [u32; lanes],
  edit failures: Counts,
) {
  var picked_lanes = [u16(0); few + row.pick_margin], picked_numbers = [u32(0); few + 16]
  count = failing.pick(every_lane, edit picked_lanes)
  for at in 0..count { picked_numbers[at] = all_numbers[picked_lanes[at]] }
  for start in 0..count by 16 {
    var numbers = [u32(0); 16], left = (u64(1) << min(count - start, 16)) - 1
    for k in 0..16 { numbers[k] = picked_numbers[start + k] }
    for attempt in Int(next_attempt)..=max_failures {
      left &= u64(@failed_by(attempt_key(course, u8(attempt)), numbers))
      if left == 0 { break }

      // Counting up to `attempt` flips its lowest 1 and the digits below that.
      for place in 0..=attempt.trailing_zeros() {
        row.each_bit(left, k => failures.digits[place].flip(picked_lanes[start + k]))
      }
    }
  }
}

inline fn Exam.failed_by(self, key: u64, students: [u32; 16]) -> u16 {
  masks.bitmask_x16(k => keyed_draw(key, students[k]) > @highest_pass)
}

fn course_key(seed: u64, code_hash: u64) -> u64 { splitmix.mix(splitmix.mix(seed) ^ code_hash) }
fn attempt_key(course: u64, attempt: u8) -> u64 { splitmix.mix(course +% u64(attempt)) }

// This works in 32 bits, since AVX2 can't multiply wider lanes.
inline fn keyed_draw(key: u64, student: u32) -> u32 {
  scramble(scramble(student ^ u32.wrap(key)) +% u32(key >> 32))
}

// Chris Wellons's lowbias32.
inline fn scramble(n: u32) -> u32 {
  once = (n ^ (n >> 16)) *% 0x7feb_352d
  twice = (once ^ (once >> 15)) *% 0x846c_a68b
  twice ^ (twice >> 16)
}
