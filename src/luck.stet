// Decides who passes which exam. A draw depends only on the seed, the student, the course's code
// and which attempt it is. So a student has the same luck in every version of a degree, whenever
// they come to take the course.
import fnv
import splitmix
import ./degree { Course, PassRate }

// How many students are simulated side by side. A Row fills four AVX-512 registers, and 256 was
// faster than 64, 128 or 512.
pub const lanes = 256

// One byte for each student.
pub type Row = [u8; lanes]

// The most attempts that a Row can count. A simulation has to stop before this many terms.
pub const max_attempts = 255

// All that a course's results depend on.
pub data Exam { code_hash: u64, highest_pass: u32 }

pub fn Exam.of(course: Course) -> Exam {
  Exam { code_hash: fnv.hash_64(course.code), highest_pass: highest_pass(course.pass_rate) }
}

fn highest_pass(rate: PassRate) -> u32 {
  // A draw passes just when, as a fraction of all draws, it's below the pass rate.
  claim every drawn: u32 {
    (drawn <= result) == (drawn * 10_000 < rate.units * 0x1_0000_0000)
  }

  u32((rate.units * 0x1_0000_0000 - 1) / 10_000)
}

// A student's draw for an attempt at a course, counting from 1. Low draws pass.
pub fn draw(seed: u64, code: Str, attempt: u8, student: u32) -> u32 {
  keyed_draw(attempt_key(seed, fnv.hash_64(code), attempt), student)
}

// The attempt at which each student from `first_student` on will pass. `max_attempts` stands for
// that one or any later one.
pub simd fn Exam.attempts_needed(self, seed: u64, first_student: u32) -> Row {
  var attempts = [u8(1); lanes], is_failing = [u8(1); lanes]
  for attempt in 1..max_attempts {
    key = attempt_key(seed, @code_hash, u8(attempt))
    var is_anyone_failing: u8 = 0
    for k in 0..lanes {
      is_failing[k] &= u8(keyed_draw(key, first_student +% u32(k)) > @highest_pass)
      attempts[k] +%= is_failing[k]
      is_anyone_failing |= is_failing[k]
    }

    if is_anyone_failing == 0 { break }
  }

  attempts
}

fn attempt_key(seed: u64, code_hash: u64, attempt: u8) -> u64 {
  splitmix.mix(splitmix.mix(splitmix.mix(seed) ^ code_hash) +% u64(attempt))
}

// This works in 32 bits, since AVX2 can't multiply wider lanes.
inline fn keyed_draw(key: u64, student: u32) -> u32 {
  scramble(scramble(student ^ u32.wrap(key)) +% u32(key >> 32))
}

// Chris Wellons's lowbias32.
inline fn scramble(n: u32) -> u32 {
  once = (n ^ (n >> 16)) *% 0x7feb_352d
  twice = (once ^ (once >> 15)) *% 0x846c_a68b
  twice ^ (twice >> 16)
}
