// Sends a block of students through a degree, one in each one-bit SIMD lane.
import ./luck
import ./plan { Offering, Page, Plan, Timetable, page_size }
import ./row { Counts, Lane, Row, Vector, nobody, spread, vector, vectors }

// How many terms a student is followed for. One more than this stands for not having graduated.
pub type Horizon = Int where 1 <= it <= luck.max_failures

pub type Block {
  pub readonly term: Size = 0,  // How many have ended.

  // For each course, the mask of students who haven't passed it. The spare rows that a plan's
  // prerequisites may name come after those.
  to_pass: List<Row>,
  classes: List<Class>,
  long_waits: List<LongWait> = [],

  // The last term in which each student took a course, counting from 1.
  last_terms: Counts = Counts {},

  // For each page of the plan, the offerings that someone may still have to pass.
  pending: List<u64> = [],
}

type Class {
  // `to_pass` with this term's results, which don't count as prerequisites until it has ended.
  to_pass_next: Row = nobody,

  // The low digits of how many more times each student will fail. Borrowing from beyond is a pass.
  failures: [Row; 3] = [nobody; 3],
}

// The high digits, for the rare course that someone in the block fails eight times or more.
type LongWait { course: Size, eights: [Row; 5], students: Row }

pub fn Block.new(course_count: Size) -> Block {
  Block {
    to_pass: List.filled(course_count + plan.spare_rows, nobody),
    classes: List.filled(course_count, Class {}),
  }
}

// Begins again with students in these lanes. Every course's failures have to be set afterward.
pub fn Block.restart(edit self, students: Row) {
  @term = 0
  @to_pass[..@classes.size].fill(students)
  @long_waits.clear()
  @last_terms = Counts {}
}

// Says how often each student will fail a course that nobody has taken yet.
pub inline fn Block.set_failures(edit self, course: Size, failures: Counts) {
  for place in 0..3 { @classes[course].failures[place] = failures.digits[place] }
  @long_waits.retain(wait => wait.course != course)
  students = failures.over(7)
  if students.is_empty() { return }

  var eights = [nobody; 5]
  for place in 0..5 { eights[place] = failures.digits[3 + place] }
  @long_waits.push(LongWait { course, eights, students })
}

// Those who are going to fail a course that nobody has taken yet.
pub inline fn Block.will_fail(self, course: Size) -> Row {
  digits = @classes[course].failures
  var students = digits[0].either(digits[1]).either(digits[2])
  for wait in @long_waits {
    if wait.course == course { students = students.either(wait.students) }
  }

  students
}

// Takes up where another block of the same size has got to.
pub simd fn Block.copy_from(edit self, other: Block) {
  @term = other.term
  @long_waits.clear()
  @long_waits.extend(other.long_waits)
  @last_terms = other.last_terms
  for course, class in other.classes {
    for v in 0..vectors {
      @to_pass[course].bits[v] = vector(k => other.to_pass[course].bits[v][k])
      for place in 0..3 {
        @classes[course].failures[place].bits[v] = vector(k => class.failures[place].bits[v][k])
      }
    }
  }
}

// Runs the remaining terms, and returns the one in which each student passes their last course,
// counting from 1. An empty lane has 0.
pub simd fn Block.graduation_terms(edit self, plan: Plan, horizon: Horizon) -> Counts {
  if @run_until(horizon, plan) { return @last_terms }

  var unfinished = nobody, terms = @last_terms
  for students in @to_pass[..@classes.size] { unfinished = unfinished.either(students) }
  terms.raise(unfinished, u8(horizon + 1))
  terms
}

pub data Attempt { course: Size, is_passed: Bool }

// The courses that one student takes in each term. It watches the same steps that
// `graduation_terms` takes, so the tests can check the rules on what the lanes really do.
pub fn Block.transcript(
  edit self,
  plan: Plan,
  horizon: Horizon,
  lane: Lane,
) -> List<List<Attempt>> {
  var terms = List<List<Attempt>>()
  for term in 1..=horizon {
    if not @to_pass[..@classes.size].any(students => students.has(lane)) { break }

    // Each attempt flips the lowest digit.
    before = @classes.map(class => class.failures[0].has(lane))
    _ = @run_until(term, plan)

    var load = List<Attempt>()
    for course, class in @classes {
      if class.failures[0].has(lane) == before[course] { continue }
      load.push(Attempt { course, is_passed: not @to_pass[course].has(lane) })
    }

    terms.push(load)
  }

  terms
}

// Runs the remaining terms. For each course, and each of the three rows that it needs, returns the
// students who at some point were kept from taking it by that row alone.
pub fn Block.held_back(edit self, plan: Plan, horizon: Horizon) -> List<[Row; 3]> {
  var found = List.filled(@classes.size, [nobody; 3])
  _ = @run_watched(horizon, plan, (course, with_room, lacking) => {
    edit rows = found[course]
    for need in 0..3 {
      others = lacking[(need + 1) % 3].either(lacking[(need + 2) % 3])
      rows[need] = rows[need].either(with_room.without(others).both(lacking[need]))
    }
  })

  found
}

// Runs until `end` terms have ended, or returns true as soon as it sees that everyone has
// graduated.
pub fn Block.run_until(edit self, end: Size, plan: Plan) -> Bool {
  @run_watched(end, plan, (_, _, _) => {})
}

// At each offering, `watch` gets the course, those who want it and have room for it, and those who
// lack each prerequisite.
inline fn Block.run_watched(
  edit self,
  end: Size,
  plan: Plan,
  watch: fn(Size, Row, [Row; 3]),
) -> Bool {
  // Each digit of the credits and their limits costs instructions, so unused ones are left out.
  if plan.most_credits < 2 and plan.highest_limit < 8 {
    @run<1, 3>(end, plan, watch)
  } else if plan.most_credits < 8 and plan.highest_limit < 32 {
    @run<3, 5>(end, plan, watch)
  } else if plan.most_credits < 16 and plan.highest_limit < 64 {
    @run<4, 6>(end, plan, watch)
  } else {
    @run<8, 8>(end, plan, watch)
  }
}

simd fn Block.run<credit_digits, room_digits>(
  edit self,
  end: Size,
  plan: Plan,
  watch: fn(Size, Row, [Row; 3]),
) -> Bool {
  @pending.clear()
  @pending.grow_to(plan.pages.size, u64.max_value())
  for wait in @long_waits { @classes[wait.course].to_pass_next = @to_pass[wait.course] }

  var courses_left = @classes.size, season = @term % plan.timetables.size
  while @term < end and courses_left > 0 {
    timetable = plan.timetables[season]
    busy = @take_courses<credit_digits, room_digits>(timetable, plan.pages, watch)
    for edit wait in @long_waits {
      wait.hold_back(@to_pass[wait.course], edit @classes[wait.course].to_pass_next)
    }

    courses_left -= @end_term(timetable, plan.pages)
    @last_terms.raise(busy, u8(@term))
    season = if season + 1 == plan.timetables.size { 0 } else { season + 1 }
  }

  courses_left == 0
}

inline fn for_each_offering(page: Page, chosen: u64, visit: fn(Offering)) {
  offerings = page.offerings[..]
  row.each_bit(chosen, slot => visit(offerings[slot]))
}

// Each number of credits, with a word of ones or zeros for each digit.
const credit_words: [[u64; 8]; 256] = spread_all()

fn spread_all() -> [[u64; 8]; 256] {
  var words = [[u64(0); 8]; 256]
  for credits in 0..256 { words[credits] = vector(place => spread(u8(credits), place)) }
  words
}

// Each student goes down the timetable, and takes every course that they may and have room for.
// Returns those who took any.
inline fn Block.take_courses<credit_digits, room_digits>(
  edit self,
  timetable: Timetable,
  pages: [Page],
  watch: fn(Size, Row, [Row; 3]),
) -> Row {
  var room = [[[u64(0); 8]; room_digits]; vectors], busy = [[u64(0); 8]; vectors]
  for v in 0..vectors {
    for place in 0..room_digits {
      room[v][place] = [credit_words[timetable.credit_limit][place]; 8]
    }
  }

  edit to_pass = @to_pass[..]
  edit classes = @classes[..]
  for at in timetable.first_page..timetable.end_page {
    page = pages[at]
    open = @pending[at] & page.reachable(u8(@term))
    for join in page.joins {
      if (open & join.offering) == 0 { continue }
      var lacking = nobody
      for need in join.needs { lacking = lacking.either(to_pass[need]) }
      to_pass[join.row] = lacking
    }

    for_each_offering(page, open, offering => {
      course = Int(offering.course)
      var lacking = [nobody; 3], with_room = nobody
      for need in 0..3 { lacking[need] = to_pass[offering.needs[need]].loaded() }
      lacking_any = lacking[0].either(lacking[1]).either(lacking[2])

      var credits = [[u64(0); 8]; credit_digits]
      for place in 0..credit_digits { credits[place] = [credit_words[offering.credits][place]; 8] }

      edit class = classes[course]
      for v in 0..vectors {
        wanting = to_pass[course].bits[v]
        eligible = vector(k => wanting[k] & ~lacking_any.bits[v][k])
        (taking, fits) = take_room<credit_digits, room_digits>(eligible, credits, edit room[v])
        with_room.bits[v] = vector(k => wanting[k] & fits[k])
        busy[v] = vector(k => busy[v][k] | taking[k])

        // A digit borrows from the next if it goes from 0 to 1.
        (ones, twos, fours) =
          (class.failures[0].bits[v], class.failures[1].bits[v], class.failures[2].bits[v])
        new_twos = vector(k => twos[k] ^ (taking[k] & ~ones[k]))
        new_fours = vector(k => fours[k] ^ (new_twos[k] & ~twos[k]))
        class.failures[0].bits[v] = vector(k => ones[k] ^ taking[k])
        class.failures[1].bits[v] = new_twos
        class.failures[2].bits[v] = new_fours
        class.to_pass_next.bits[v] = vector(k => wanting[k] ^ (new_fours[k] & ~fours[k]))
      }

      watch(course, with_room, lacking)
    })
  }

  Row { bits: busy }
}

// Subtracts the credits from the room of the eligible students who have enough. Returns them, and
// everyone who had enough.
inline fn take_room<credit_digits, room_digits>(
  eligible: Vector,
  credits: [Vector; credit_digits],
  edit room: [Vector; room_digits],
) -> (Vector, Vector) {
  before = room
  var flips = credits
  var borrow = vector(k => credits[0][k] & ~before[0][k])
  for place in 1..credit_digits {
    flip = vector(k => credits[place][k] ^ borrow[k])
    borrow = vector(k => (flip[k] & ~before[place][k]) | (~flip[k] & credits[place][k]))
    flips[place] = flip
  }

  var fits = vector(k => ~borrow[k])
  for place in credit_digits..room_digits { fits = vector(k => fits[k] | before[place][k]) }
  taking = vector(k => eligible[k] & fits[k])

  for place in 0..credit_digits {
    room[place] = vector(k => before[place][k] ^ (taking[k] & flips[place][k]))
  }

  borrow = vector(k => taking[k] & borrow[k])
  for place in credit_digits..room_digits {
    room[place] = vector(k => before[place][k] ^ borrow[k])
    borrow = vector(k => room[place][k] & ~before[place][k])
  }

  (taking, fits)
}

// A student whose low digits have run out hasn't passed if there are eights left to borrow.
inline fn LongWait.hold_back(edit self, to_pass: Row, edit to_pass_next: Row) {
  var borrow = to_pass.without(to_pass_next).both(@students)
  if borrow.is_empty() { return }

  to_pass_next = to_pass_next.either(borrow)
  @students = nobody
  for edit digit in @eights {
    digit = digit.xor(borrow)
    borrow = borrow.both(digit)
    @students = @students.either(digit)
  }
}

// Makes the term's results count. Returns how many courses it found that everyone has now passed.
inline fn Block.end_term(edit self, timetable: Timetable, pages: [Page]) -> Int {
  var finished = 0
  edit to_pass = @to_pass[..]
  classes = @classes[..]
  for at in timetable.first_page..timetable.end_page {
    page = pages[at]
    for_each_offering(page, @pending[at] & page.reachable(u8(@term)), offering => {
      course = Int(offering.course)
      left = Row.of_words((v, k) => classes[course].to_pass_next.bits[v][k])
      for v in 0..vectors { to_pass[course].bits[v] = left.bits[v] }
      if left.is_empty() {
        finished += 1
        close(offering, pages, edit @pending)
      }
    })
  }

  @term += 1
  finished
}

// Drops all of a course's offerings, of which a page has one at most.
inline fn close(offering: Offering, pages: [Page], edit pending: [u64]) {
  var next = offering.next
  for _ in 0..pages.size {
    (page, slot) = (Int(next) / page_size, Int(next) % page_size)
    pending[page] &= ~(u64(1) << slot)
    next = pages[page].offerings[slot].next
    if next == offering.next { return }
  }
}
