// Decides who passes which exam. A draw depends only on the seed, the student, the course's code
// and which attempt it is. So a student has the same luck in every version of a degree, whenever
// they come to take the course.
import fnv
import splitmix
import ./degree { Course, PassRate }
import ./row { Counts, lanes }

// The most failures that are counted. A simulation can't run for more terms than this.
pub const max_failures = 254

// All that a course's results depend on.
pub data Exam { code_hash: u64, highest_pass: u32 }

pub fn Exam.of(course: Course) -> Exam {
  Exam { code_hash: fnv.hash_64(course.code), highest_pass: highest_pass(course.pass_rate) }
}

fn highest_pass(rate: PassRate) -> u32 {
  // A draw passes just when, as a fraction of all draws, it's below the pass rate.
  claim every drawn: u32 {
    (drawn <= result) == (drawn * 10_000 < rate.units * 0x1_0000_0000)
  }

  u32((rate.units * 0x1_0000_0000 - 1) / 10_000)
}

// A student's draw for an attempt at a course, counting from 1. Low draws pass.
pub fn draw(seed: u64, code: Str, attempt: u8, student: u32) -> u32 {
  keyed_draw(attempt_key(seed, fnv.hash_64(code), attempt), student)
}

// How often each student from `first_student` on will fail. `max_failures` stands for that many or
// more.
pub simd fn Exam.failures(self, seed: u64, first_student: u32) -> Counts {
  var failures = [u8(0); lanes], is_failing = [u8(1); lanes]
  for attempt in 1..=max_failures {
    key = attempt_key(seed, @code_hash, u8(attempt))
    var is_anyone_failing: u8 = 0
    for k in 0..lanes {
      is_failing[k] &= u8(keyed_draw(key, first_student +% u32(k)) > @highest_pass)
      failures[k] +%= is_failing[k]
      is_anyone_failing |= is_failing[k]
    }

    if is_anyone_failing == 0 { break }
  }

  Counts.of(failures)
}

fn attempt_key(seed: u64, code_hash: u64, attempt: u8) -> u64 {
  splitmix.mix(splitmix.mix(splitmix.mix(seed) ^ code_hash) +% u64(attempt))
}

// This works in 32 bits, since AVX2 can't multiply wider lanes.
inline fn keyed_draw(key: u64, student: u32) -> u32 {
  scramble(scramble(student ^ u32.wrap(key)) +% u32(key >> 32))
}

// Chris Wellons's lowbias32.
inline fn scramble(n: u32) -> u32 {
  once = (n ^ (n >> 16)) *% 0x7feb_352d
  twice = (once ^ (once >> 15)) *% 0x846c_a68b
  twice ^ (twice >> 16)
}
