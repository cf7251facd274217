// Sends a block of students through a degree, one in each one-bit SIMD lane.
import ./luck
import ./plan {
  Offering, Page, Plan, Timetable, low_failures, page_size, rows_per_course, to_pass,
  to_pass_before,
}
import ./row { Counts, Lane, Row, Vector, VectorIndex, Word, nobody, spread, vector, vectors }

// How many terms a student is followed for. One more than this stands for not having graduated.
pub type Horizon = Int where 1 <= it <= luck.max_failures

pub type Block {
  pub readonly term: Size = 0,  // How many have ended.
  course_count: Size,
  rows: List<Row>,  // As src/plan.stet lays them out.
  long_waits: List<LongWait> = [],

  // The last term in which each student took a course, counting from 1.
  last_terms: Counts = Counts {},

  progress: List<Progress> = [],  // For each page of the plan.
}

// The offerings that someone may still have to pass, and those that the last of them just did.
type Progress { pending: u64 = u64.max_value(), finished: u64 = 0 }

// The high digits, for the rare course that someone in the block fails eight times or more.
type LongWait { course: Size, eights: [Row; 5], students: Row }

pub fn Block.new(course_count: Size) -> Block {
  Block {
    course_count,
    rows: List.filled(rows_per_course * course_count + plan.spare_rows, nobody),
  }
}

inline fn Block.rows_of(self, course: Size) -> edit [Row] {
  @rows[rows_per_course * course..][..rows_per_course]
}

// Begins again with students in these lanes. Every course's failures have to be set afterward.
pub simd fn Block.restart(edit self, students: Row) {
  @term = 0
  for course in 0..@course_count { @rows_of(course)[to_pass].set(students) }
  @long_waits.clear()
  @last_terms = Counts {}
}

// Says how often each student will fail a course that nobody has taken yet, in `width` digits.
pub inline fn Block.set_failures(edit self, course: Size, width: Size, digit: fn(Word) -> Row) {
  edit own = @rows_of(course)
  for place in 0..3 {
    if place < width {
      own[low_failures + place].set(digit(place))
    } else {
      own[low_failures + place].set(nobody)
    }
  }

  if width <= 3 { return }
  var students = nobody
  for place in 3..width { students = students.either(digit(place)) }
  if students.both(own[to_pass]).is_empty() { return }

  var eights = [nobody; 5]
  for place in 3..width { eights[place - 3] = digit(place) }
  @long_waits.push(LongWait { course, eights, students })
}

// The same, for a course whose failures may have been set already.
pub simd fn Block.replace_failures(edit self, course: Size, failures: Counts) {
  @long_waits.retain(wait => wait.course != course)
  @set_failures(course, 8, place => failures.digits[place].loaded())
}

// Those who are going to fail a course that nobody has taken yet.
pub inline fn Block.will_fail(self, course: Size) -> Row {
  digits = @rows_of(course)[low_failures..]
  var students = digits[0].either(digits[1]).either(digits[2])
  for wait in @long_waits {
    if wait.course == course { students = students.either(wait.students) }
  }

  students
}

// Takes up where another block of the same size has got to.
pub simd fn Block.copy_from(edit self, other: Block) {
  @term = other.term
  @long_waits.clear()
  @long_waits.extend(other.long_waits)
  @last_terms = other.last_terms
  for course in 0..@course_count {
    edit ours = @rows_of(course)
    theirs = other.rows_of(course)
    for at in 0..rows_per_course {
      if at != to_pass_before { ours[at].set(theirs[at]) }
    }
  }
}

// Runs the remaining terms, and returns the one in which each student passes their last course,
// counting from 1. An empty lane has 0.
pub simd fn Block.graduation_terms(edit self, plan: Plan, horizon: Horizon) -> Counts {
  if @run_until(horizon, plan) { return @last_terms }

  var unfinished = nobody, terms = @last_terms
  for course in 0..@course_count { unfinished = unfinished.either(@rows_of(course)[to_pass]) }
  terms.raise(unfinished, u8(horizon + 1))
  terms
}

pub data Attempt { course: Size, is_passed: Bool }

// The courses that one student takes in each term. It watches the same steps that
// `graduation_terms` takes, so the tests can check the rules on what the lanes really do.
pub fn Block.transcript(
  edit self,
  plan: Plan,
  horizon: Horizon,
  lane: Lane,
) -> List<List<Attempt>> {
  var terms = List<List<Attempt>>(), passes = 0
  for term in 1..=horizon {
    if passes == @course_count { break }

    // Each attempt flips the lowest digit.
    before = List.filled_by(@course_count, course => @rows_of(course)[low_failures].has(lane))
    _ = @run_until(term, plan)

    var load = List<Attempt>()
    for course in 0..@course_count {
      rows = @rows_of(course)
      if rows[low_failures].has(lane) == before[course] { continue }
      load.push(Attempt { course, is_passed: not rows[to_pass].has(lane) })
    }

    passes += load.count(attempt => attempt.is_passed)
    terms.push(load)
  }

  terms
}

// Runs the remaining terms. For each course, and each of the three rows that it needs, returns the
// students who at some point were kept from taking it by that row alone.
pub fn Block.held_back(edit self, plan: Plan, horizon: Horizon) -> List<[Row; 3]> {
  var found = List.filled(@course_count, [nobody; 3])
  _ = @run_watched(horizon, plan, (course, with_room, lacking) => {
    edit rows = found[course]
    for need in 0..3 {
      others = lacking[(need + 1) % 3].either(lacking[(need + 2) % 3])
      rows[need] = rows[need].either(with_room.without(others).both(lacking[need]))
    }
  })

  found
}

// Runs until `end` terms have ended, or returns true as soon as it sees that everyone has
// graduated.
pub fn Block.run_until(edit self, end: Size, plan: Plan) -> Bool {
  @run_watched(end, plan, (_, _, _) => {})
}

// At each offering, `watch` gets the course, those who want it and have room for it, and those who
// lack each prerequisite.
inline fn Block.run_watched(
  edit self,
  end: Size,
  plan: Plan,
  watch: fn(Size, Row, [Row; 3]),
) -> Bool {
  // Each digit of the credits and their limits costs instructions, so unused ones are left out.
  if plan.most_credits < 2 and plan.highest_limit < 8 {
    @run<1, 3>(end, plan, watch)
  } else if plan.most_credits < 8 and plan.highest_limit < 32 {
    @run<3, 5>(end, plan, watch)
  } else if plan.most_credits < 16 and plan.highest_limit < 64 {
    @run<4, 6>(end, plan, watch)
  } else {
    @run<8, 8>(end, plan, watch)
  }
}

simd fn Block.run<credit_digits, room_digits>(
  edit self,
  end: Size,
  plan: Plan,
  watch: fn(Size, Row, [Row; 3]),
) -> Bool {
  @progress.clear()
  @progress.grow_to(plan.pages.size, Progress {})
  for wait in @long_waits { forget_term(edit @rows[rows_per_course * wait.course..]) }
  if plan.looks_early {
    for course in 0..@course_count { forget_term(edit @rows_of(course)) }
  }

  var courses_left = @course_count, season = @term % plan.timetables.size
  while @term < end and courses_left > 0 {
    timetable = plan.timetables[season]
    busy = @take_courses<credit_digits, room_digits>(timetable, plan.pages, watch)
    for edit wait in @long_waits {
      wait.borrow_eights(edit @rows[rows_per_course * wait.course..][..rows_per_course])
    }

    courses_left -= @end_term(timetable, plan)
    @last_terms.raise(busy, u8(@term))
    season = if season + 1 == plan.timetables.size { 0 } else { season + 1 }
  }

  courses_left == 0
}

// Each number of credits, with a word of ones or zeros for each digit.
const credit_words: [[u64; 8]; 256] = spread_all()

fn spread_all() -> [[u64; 8]; 256] {
  var words = [[u64(0); 8]; 256]
  for credits in 0..256 { words[credits] = vector(place => spread(u8(credits), place)) }
  words
}

// Each student goes down the timetable, and takes every course that they may and have room for.
// Returns those who took any.
inline fn Block.take_courses<credit_digits, room_digits>(
  edit self,
  timetable: Timetable,
  pages: [Page],
  watch: fn(Size, Row, [Row; 3]),
) -> Row {
  var room = [[[u64(0); 8]; room_digits]; vectors], busy = [[u64(0); 8]; vectors]
  for v in 0..vectors {
    for place in 0..room_digits {
      room[v][place] = [credit_words[timetable.credit_limit][place]; 8]
    }
  }

  edit rows = @rows[..]
  for at in timetable.first_page..timetable.end_page {
    page = pages[at]
    open = @progress[at].pending & page.reachable(u8(@term))
    for join in page.joins {
      if (open & join.offering) == 0 { continue }
      var lacking = nobody
      for need in join.needs { lacking = lacking.either(rows[need]) }
      rows[join.row].set(lacking)
    }

    offerings = page.offerings[..]
    var finished: u64 = 0
    row.each_bit(open, slot => {
      offering = offerings[slot]
      var lacking = [nobody; 3], with_room = nobody, left = nobody
      for need in 0..3 { lacking[need] = rows[offering.needs[need]].loaded() }
      lacking_any = lacking[0].either(lacking[1]).either(lacking[2])

      var credits = [[u64(0); 8]; credit_digits]
      for place in 0..credit_digits { credits[place] = [credit_words[offering.credits][place]; 8] }

      first_row = Int(offering.first_row)
      edit own = rows[first_row..first_row + rows_per_course]
      for v in 0..vectors {
        wanting = own[to_pass].bits[v]
        eligible = vector(k => wanting[k] & ~lacking_any.bits[v][k])
        (taking, fits) = take_room<credit_digits, room_digits>(eligible, credits, edit room[v])
        with_room.bits[v] = vector(k => wanting[k] & fits[k])
        busy[v] = vector(k => busy[v][k] | taking[k])
        passing = sit_exam(taking, v, edit own[low_failures..])
        left.bits[v] = vector(k => wanting[k] ^ passing[k])
        own[to_pass_before].bits[v] = wanting
        own[to_pass].bits[v] = left.bits[v]
      }

      finished |= u64(left.is_empty()) << slot
      watch(offering.course(), with_room, lacking)
    })

    @progress[at].finished = finished
  }

  Row { bits: busy }
}

// Subtracts the credits from the room of the eligible students who have enough. Returns them, and
// everyone who had enough.
inline fn take_room<credit_digits, room_digits>(
  eligible: Vector,
  credits: [Vector; credit_digits],
  edit room: [Vector; room_digits],
) -> (Vector, Vector) {
  before = room
  var flips = credits
  var borrow = vector(k => credits[0][k] & ~before[0][k])
  for place in 1..credit_digits {
    flip = vector(k => credits[place][k] ^ borrow[k])
    borrow = vector(k => (flip[k] & ~before[place][k]) | (~flip[k] & credits[place][k]))
    flips[place] = flip
  }

  var fits = vector(k => ~borrow[k])
  for place in credit_digits..room_digits { fits = vector(k => fits[k] | before[place][k]) }
  taking = vector(k => eligible[k] & fits[k])

  for place in 0..credit_digits {
    room[place] = vector(k => before[place][k] ^ (taking[k] & flips[place][k]))
  }

  borrow = vector(k => taking[k] & borrow[k])
  for place in credit_digits..room_digits {
    room[place] = vector(k => before[place][k] ^ borrow[k])
    borrow = vector(k => room[place][k] & ~before[place][k])
  }

  (taking, fits)
}

// Takes one from the failures of those who sit the exam, and returns those who had none left.
inline fn sit_exam(taking: Vector, v: VectorIndex, edit failures: [Row]) -> Vector {
  // A digit borrows from the next if it goes from 0 to 1.
  (ones, twos, fours) = (failures[0].bits[v], failures[1].bits[v], failures[2].bits[v])
  new_twos = vector(k => twos[k] ^ (taking[k] & ~ones[k]))
  new_fours = vector(k => fours[k] ^ (new_twos[k] & ~twos[k]))
  failures[0].bits[v] = vector(k => ones[k] ^ taking[k])
  failures[1].bits[v] = new_twos
  failures[2].bits[v] = new_fours
  vector(k => new_fours[k] & ~fours[k])
}

// Leaves a course's rows saying that nobody has passed it in this term.
inline fn forget_term(edit own: [Row]) { own[to_pass_before].set(own[to_pass].loaded()) }

// A student whose low digits ran out in this term hasn't passed, if there are eights to borrow.
inline fn LongWait.borrow_eights(edit self, edit own: [Row]) {
  var borrow = own[to_pass_before].without(own[to_pass]).both(@students)
  if borrow.is_empty() { return }

  own[to_pass].set(own[to_pass].either(borrow))
  @students = nobody
  for edit digit in @eights {
    digit = digit.xor(borrow)
    borrow = borrow.both(digit)
    @students = @students.either(digit)
  }
}

// Drops the offerings of the courses that everyone has now passed, and returns how many those are.
inline fn Block.end_term(edit self, timetable: Timetable, plan: Plan) -> Int {
  year = plan.timetables.size
  var count = 0
  for at in timetable.first_page..timetable.end_page {
    row.each_bit(@progress[at].finished, slot => {
      offering = plan.pages[at].offerings[slot]
      edit own = @rows[offering.first_row..][..rows_per_course]
      if not own[to_pass].is_empty() { return }  // A long wait has put someone back.

      count += 1
      forget_term(edit own)
      for place in plan.places[offering.course() * year..][..year] {
        @progress[place / page_size].pending &= ~(u64(1) << (place % page_size))
      }
    })
  }

  @term += 1
  count
}
