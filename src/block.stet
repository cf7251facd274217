// Sends a block of students through a degree, one in each SIMD lane.
import ./luck { Exam, Row, lanes }
import ./plan { MaskByte, Offering, Plan, Timetable }

// How many terms a student is followed for. One more than this stands for not having graduated.
pub type Horizon = Int where 1 <= it < luck.max_attempts

// The same students can be sent through any number of versions of one degree.
pub type Block {
  seed: u64,
  first_student: u32,

  // For each course, as in the plan that the block was made for. Most changes to a degree leave its
  // exams alone, so these results are drawn just once.
  usual_exams: List<Exam>,
  usual_attempts: List<Row>,

  // For each course, the attempts until each student passes it.
  attempts_left: List<Row>,

  // Each student's mask of passed courses, with a row for each byte. The bits beyond the last
  // course are set, so a graduate's mask is all ones.
  passed: List<Row>,

  // The same with this term's results, which don't count as prerequisites until it has ended.
  passed_by_term_end: List<Row>,

  // These two masks let a term skip the courses that no student in the block can take.
  passed_by_anyone: List<u8>,
  passed_by_everyone: List<u8>,
}

pub fn Block.new(usual: Plan, seed: u64, first_student: u32) -> Block {
  mask_size = usual.exams.size.ceil_div(8)
  usual_attempts = usual.exams.map(exam => exam.attempts_needed(seed, first_student))
  Block {
    seed,
    first_student,
    usual_exams: usual.exams,
    usual_attempts,
    attempts_left: usual_attempts,
    passed: List.filled(mask_size, [u8(0); lanes]),
    passed_by_term_end: List.filled(mask_size, [u8(0); lanes]),
    passed_by_anyone: List.filled(mask_size, u8(0)),
    passed_by_everyone: List.filled(mask_size, u8(0)),
  }
}

// The term in which each student passes their last course, counting from 1.
pub simd fn Block.graduation_terms(edit self, plan: Plan, horizon: Horizon) -> Row {
  @start(plan)
  var terms = [u8(1); lanes], season: Size = 0
  for _ in 0..horizon {
    @take_courses(plan.timetables[season])
    passed_all = @end_term()
    if @passed_by_everyone.all(byte => byte == 0xff) { break }
    for k in 0..lanes { terms[k] +%= u8(passed_all[k] != 0xff) }
    season = if season + 1 == plan.timetables.size { 0 } else { season + 1 }
  }

  terms
}

pub data Attempt { course: Size, is_passed: Bool }

// The courses that one student takes in each term. It watches the same steps that
// `graduation_terms` takes, so the tests can check the rules on what the lanes really do.
pub fn Block.transcript(
  edit self,
  plan: Plan,
  horizon: Horizon,
  lane: Size,
) -> List<List<Attempt>> {
  require lane < lanes

  term_count = min(Int(@graduation_terms(plan, horizon)[lane]), horizon)
  @start(plan)
  var terms = List<List<Attempt>>()
  for term in 0..term_count {
    left_before = @attempts_left.map(row => row[lane])
    @take_courses(plan.timetables[term % plan.timetables.size])
    _ = @end_term()

    var load = List<Attempt>()
    for course, row in @attempts_left {
      if row[lane] == left_before[course] { continue }
      own = MaskByte.of(course)
      load.push(Attempt { course, is_passed: (@passed[own.index][lane] & own.bits) != 0 })
    }

    terms.push(load)
  }

  terms
}

inline fn Block.start(edit self, plan: Plan) {
  require plan.exams.size == @usual_exams.size

  for course, exam in plan.exams {
    @attempts_left[course] = if exam == @usual_exams[course] {
      @usual_attempts[course]
    } else {
      exam.attempts_needed(@seed, @first_student)
    }
  }

  for index in 0..@passed.size {
    padding = u8.wrap(0xff << min(plan.exams.size - 8 * index, 8))
    @passed[index] = [padding; lanes]
    @passed_by_term_end[index] = [padding; lanes]
    @passed_by_anyone[index] = padding
    @passed_by_everyone[index] = padding
  }
}

// Each student goes down the timetable, and takes every course that they may and have room for.
inline fn Block.take_courses(edit self, timetable: Timetable) {
  var room = [timetable.credit_limit; lanes]
  for offering in timetable.offerings {
    own = MaskByte.of(offering.course)
    if (own.bits & @passed_by_everyone[own.index]) != 0 { continue }
    if offering.needs.any(need => (need.bits & ~@passed_by_anyone[need.index]) != 0) { continue }

    enroll(
      offering.credits,
      own.bits,
      obstacles(offering, @passed),
      edit room,
      edit @attempts_left[offering.course],
      edit @passed_by_term_end[own.index],
    )
  }
}

// Is zero for each student who has passed the course's prerequisites, and not the course itself.
inline fn obstacles(offering: Offering, passed: [Row]) -> Row {
  own = MaskByte.of(offering.course)
  var found = passed[own.index]
  for k in 0..lanes { found[k] &= own.bits }
  for need in offering.needs {
    row = passed[need.index]
    for k in 0..lanes { found[k] |= need.bits & ~row[k] }
  }

  found
}

// The subtractions never wrap, since a student who has no attempts left has passed the course.
inline fn enroll(
  credits: u8,
  course_bit: u8,
  blocked: Row,
  edit room: Row,
  edit attempts_left: Row,
  edit passed: Row,
) {
  for k in 0..lanes {
    is_taken = (blocked[k] == 0) & (room[k] >= credits)
    room[k] = if is_taken { room[k] -% credits } else { room[k] }
    left = if is_taken { attempts_left[k] -% 1 } else { attempts_left[k] }
    attempts_left[k] = left
    passed[k] |= if left == 0 { course_bit } else { 0 }
  }
}

// Makes the term's results count. The result is 0xff for each student who has passed everything.
inline fn Block.end_term(edit self) -> Row {
  var passed_all = [u8(0xff); lanes]
  for index in 0..@passed.size {
    row = @passed_by_term_end[index]
    var by_anyone: u8 = 0, by_everyone: u8 = 0xff
    for k in 0..lanes {
      passed_all[k] &= row[k]
      by_anyone |= row[k]
      by_everyone &= row[k]
    }

    @passed[index] = row
    @passed_by_anyone[index] = by_anyone
    @passed_by_everyone[index] = by_everyone
  }

  passed_all
}
