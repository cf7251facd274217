// Sends a block of students through a degree, one in each one-bit SIMD lane.
part proofs/block, proofs/pending, proofs/run, proofs/term

import masks
import ./luck
import ./outline { Outline }
import ./plan {
  Join, are_need_rows, are_places, are_places_of, each_choice_has_one_turn, are_pages,
  page_has_its_courses, is_join, is_page, join_row, lacking_row, need_row, needs_at, turn_of,
  Offering, Page, Plan, Timetable, low_failures, page_size, rows_per_course, to_pass,
  to_pass_before,
}
import ./row {
  Counts, Lane, Row, Vector, VectorIndex, Word, is_on, lanes, nobody, spread, vector, vectors,
}
import ./rules { Record, graduation_term, has_graduated, is_held_back, record, takes }
import ./shortcuts

// How many terms a student is followed for. One more than this stands for not having graduated.
pub type Horizon = Int where 1 <= it <= luck.max_failures

// Whom claims follow: the student in a lane, and how often they fail each course.
pub data Student { lane: Lane, failures: List<u8> }

pub type Block {
  pub readonly term: Size = 0,  // How many have ended.
  pub readonly course_count: Size,
  rows: List<Row>,  // As src/plan.stet lays them out.
  long_waits: List<LongWait> = [],

  // The last term in which each student took a course, counting from 1.
  last_terms: Counts = Counts {},

  // For each page of the plan, the offerings that someone may still have to pass, and those that
  // the last of them just did.
  pending: List<u64> = [],
  finished: List<u64> = [],
  is_dropped: ProofOnly<List<Bool>> = proof_only([]),  // The courses that aren't pending.
}
  claim @rows.size == rows_per_course * @course_count + plan.spare_rows
  claim @rows[rows_per_course * @course_count] == nobody
  claim are_distinct(@long_waits), every wait in @long_waits { wait.course < @course_count }

// The student's lane says just what the plain simulation does, after the terms that have ended.
pub spec fn Block.follows(self, outline: Outline, student: Student) -> Bool {
  opaque
  (lane, failures) = (student.lane, student.failures)
  last_term = @last_terms.number(lane)
  @course_count == outline.degree.courses.size
    and failures.size == @course_count
    and (every course in 0..@course_count {
      @has_record_of(course, lane, record(outline, failures, @term))
    })
    and last_term <= @term
    and (not has_graduated(outline, failures, @term)
      or last_term == graduation_term(outline, failures, @term))
}

spec fn Block.has_record_of(self, course: Size, lane: Int, plain: Record) -> Bool {
  if plain.has_passed(course) { return not @has_to_pass(course, lane) }
  course < plain.failures.size
    and @has_to_pass(course, lane)
    and @failures_left(course, lane) == plain.failures[course] - plain.attempts.count_of(course)
}

pub spec fn Block.has_to_pass(self, course: Size, lane: Int) -> Bool {
  @standing(course, lane).to_pass
}

pub spec fn Block.failures_left(self, course: Size, lane: Int) -> Int {
  @standing(course, lane).low_failures + 8 * eights_of(@long_waits, course, lane)
}

// The high digits, for the rare course that someone in the block fails eight times or more.
type LongWait { course: Size, eights: [Row; 5], students: Row }
  claim every lane in 0..lanes { @students.holds(lane) == (eights_in(@eights, lane) > 0) }

// For each of the three rows that a course needs, the students whom it alone has kept out.
pub type HeldBack = [Row; 3]

pub fn Block.new(course_count: Size) -> Block {
  claim result.course_count == course_count

  Block {
    course_count,
    rows: List.filled(rows_per_course * course_count + plan.spare_rows, nobody),
  }
}

inline fn Block.rows_of(self, course: Size) -> edit [Row] {
  @rows[rows_per_course * course..][..rows_per_course]
}

// Begins again with students in these lanes. Every course's failures have to be set afterward.
pub simd fn Block.restart(edit self, students: Row) {
  claim @is_starting(students), @has_set_only(0)

  @term = 0
  for course in 0..@course_count {
    invariant @rows.size == (old @rows).size, @rows[rows_per_course * @course_count] == nobody
    invariant every done in 0..course { @rows[rows_per_course * done + to_pass] == students }

    @rows_of(course)[to_pass].set(students)
  }

  @long_waits.clear()
  @last_terms = Counts {}
}

pub spec fn Block.is_starting(self, students: Row) -> Bool {
  @term == 0 and @last_terms == Counts {} and every course in 0..@course_count {
    every lane in 0..lanes { @has_to_pass(course, lane) == students.holds(lane) }
  }
}

// Since the restart, no failures have been set that a later course's would have to replace.
pub spec fn Block.has_set_only(self, courses: Int) -> Bool {
  every wait in @long_waits { wait.course < courses }
}

pub spec fn Block.is_unset(self, course: Int) -> Bool {
  every wait in @long_waits { wait.course != course }
}

// Says how often each student will fail a course that nobody has taken yet, in `width` digits.
pub inline fn Block.set_failures(edit self, course: Size, width: Size, digit: fn(Word) -> Row) {
  require course < @course_count
  proved require @is_unset(course)
  claim if (old self).has_set_only(course) { @has_set_only(course + 1) }
  claim @is_like(old self, course)
  claim every lane in 0..lanes {
    every number: u8 {
      if @has_to_pass(course, lane) and every place in 0..8 {
        has_bit(number, place) == (place < width and digit(place).holds(lane))
      } {
        @failures_left(course, lane) == number
      }
    }
  } by {
    row.bits_add_up(number)
    row.nobody_is_empty()
    finding_eights(old @long_waits, course, lane)
  }

  var low = [nobody; 3]
  for place in 0..3 {
    if place < width { low[place] = digit(place) }
  }

  @set_low_failures(course, low)
  prove every place in 0..3 {
    every lane in 0..lanes {
      low[place].holds(lane) == (place < width and digit(place).holds(lane))
    }
  } by {
    row.nobody_is_empty()
  }

  if width <= 3 { return }
  var eights = [nobody; 5]
  for place in 3..width {
    invariant every at in 0..5 {
      every lane in 0..lanes {
        eights[at].holds(lane) == (at + 3 < place and digit(at + 3).holds(lane))
      }
    }

    eights[place - 3] = digit(place)
  }

  @add_long_wait(course, eights)
}

inline fn Block.set_low_failures(edit self, course: Size, digits: [Row; 3]) {
  proved require course < @course_count
  claim @is_like(old self, course)
  claim every lane in 0..lanes {
    @standing(course, lane).low_failures
      == Int(digits[0].holds(lane))
        + 2 * Int(digits[1].holds(lane))
        + 4 * Int(digits[2].holds(lane))
  }

  edit own = @rows_of(course)
  for place in 0..3 { own[low_failures + place].set(digits[place]) }
}

inline fn Block.add_long_wait(edit self, course: Size, eights: [Row; 5]) {
  proved require course < @course_count, @is_unset(course)
  claim every wait in @long_waits { wait.course == course or (old @long_waits).has(wait) }
  claim every lane in 0..lanes {
    every other in 0..@course_count {
      now = eights_of(@long_waits, other, lane)
      if other != course {
        now == eights_of(old @long_waits, other, lane)
      } else if @has_to_pass(course, lane) {
        now == eights_in(eights, lane)
      }
    }
  } by {
    finding_eights(old @long_waits, other, lane)
  }

  proof row.nobody_is_empty()
  var students = nobody
  for place in 0..5 { students = students.either(eights[place]) }
  if students.both(@rows_of(course)[to_pass]).is_empty() { return }
  @long_waits.push(LongWait { course, eights, students })
}

// The same, for a course whose failures may have been set already.
pub simd fn Block.replace_failures(edit self, course: Size, failures: Counts) {
  claim @is_like(old self, course)
  claim every lane in 0..lanes {
    if @has_to_pass(course, lane) { @failures_left(course, lane) == failures.number(lane) }
  } by {
    prove every place in 0..8 {
      has_bit(u8(failures.number(lane)), place) == failures.digits[place].holds(lane)
    } by {
      row.has_its_digits(failures, lane, place)
    }
  }

  @long_waits.retain(wait => wait.course != course)
  prove every lane in 0..lanes {
    every other in 0..@course_count {
      if other != course {
        eights_of(@long_waits, other, lane) == eights_of(old @long_waits, other, lane)
      }
    }
  }

  @set_failures(course, 8, place => failures.digits[place].loaded())
}

// Those who are going to fail a course that nobody has taken yet.
pub inline fn Block.will_fail(self, course: Size) -> Row {
  require course < @course_count
  claim every lane in 0..lanes { result.holds(lane) == (@failures_left(course, lane) > 0) } by {
    finding_eights(@long_waits, course, lane)
  }

  digits = @rows_of(course)[low_failures..]
  var students = digits[0].either(digits[1]).either(digits[2])
  for at, wait in @long_waits {
    invariant every lane in 0..lanes {
      students.holds(lane)
        == (@standing(course, lane).low_failures > 0 or any done in 0..at {
          @long_waits[done].course == course and @long_waits[done].students.holds(lane)
        })
    }

    if wait.course == course { students = students.either(wait.students) }
  }

  students
}

// Takes up where another block of the same size has got to.
pub simd fn Block.copy_from(edit self, other: Block) {
  require other.course_count == @course_count
  claim @term == other.term
  claim every outline: Outline {
    every student: Student {
      if other.follows(outline, student) { @follows(outline, student) }
    }
  } by {
    like_blocks_follow_alike(other, self)
  }

  @term = other.term
  @long_waits.clear()
  @long_waits.extend(other.long_waits)
  @last_terms = other.last_terms
  for course in 0..@course_count {
    invariant every at in 0..rows_per_course * course {
      at % rows_per_course == to_pass_before or @rows[at] == other.rows[at]
    }

    edit ours = @rows_of(course)
    theirs = other.rows_of(course)
    for at in 0..rows_per_course {
      if at != to_pass_before { ours[at].set(theirs[at]) }
    }
  }
}

// Runs the remaining terms, and returns the one in which each student passes their last course,
// counting from 1. An empty lane has 0.
pub simd fn Block.graduation_terms(edit self, plan: Plan, horizon: Horizon) -> Counts {
  require @term <= horizon
  spec outline = plan.source.outline
  claim every student: Student {
    if (old self).follows(outline, student) {
      result.number(student.lane) == graduation_term(outline, student.failures, horizon)
    }
  }

  if @run_until(horizon, plan) {
    prove every student: Student {
      if (old self).follows(outline, student) {
        @last_terms.number(student.lane) == graduation_term(outline, student.failures, horizon)
      }
    } by {
      rules.graduating_is_final(outline, student.failures, @term, horizon)
    }

    return @last_terms
  }

  var unfinished = nobody, terms = @last_terms
  for course in 0..@course_count {
    invariant every lane in 0..lanes {
      unfinished.holds(lane) == any done in 0..course { @has_to_pass(done, lane) }
    }

    unfinished = unfinished.either(@rows_of(course)[to_pass])
  }

  terms.raise(unfinished, u8(horizon + 1))
  prove every student: Student {
    if @follows(outline, student) {
      terms.number(student.lane) == graduation_term(outline, student.failures, horizon)
    }
  }

  terms
}

pub data Attempt { course: Size, is_passed: Bool }

// The courses that one student takes in each term. It watches the same steps that
// `graduation_terms` takes, so its claim and the tests are about what the lanes really do.
pub fn Block.transcript(
  edit self,
  plan: Plan,
  horizon: Horizon,
  lane: Lane,
) -> List<List<Attempt>> {
  require @term == 0
  spec outline = plan.source.outline
  claim every failures: List<u8> {
    if (old self).follows(outline, Student { lane, failures }) {
      result.size == min(graduation_term(outline, failures, horizon), horizon)
        and are_loads(result, outline, failures)
    }
  }

  var terms = List<List<Attempt>>(), marks = @marks(lane)
  while @term < horizon and marks.any(mark => mark is not :passed) {
    invariant terms.size == @term, @term <= horizon, @are_marks(marks, lane)
    invariant every failures: List<u8> {
      if (old self).follows(outline, Student { lane, failures }) {
        @follows(outline, Student { lane, failures })
          and are_loads(terms, outline, failures)
          and (@term == 0 or not has_graduated(outline, failures, @term - 1))
      }
    }

    spec start = self
    _ = @run_until(@term + 1, plan)
    before = replace(edit marks, @marks(lane))
    load = attempts_between(before, marks)
    prove every failures: List<u8> {
      if start.follows(outline, Student { lane, failures }) {
        is_load(load, outline, failures, start.term)
          and not has_graduated(outline, failures, start.term)
      }
    } by {
      marks_show_the_load(start, self, before, marks, load, outline, Student { lane, failures })
      passing_all_is_graduating(start, outline, Student { lane, failures })
    }

    terms.push(load)
  }

  prove every failures: List<u8> {
    if (old self).follows(outline, Student { lane, failures }) {
      @term == min(graduation_term(outline, failures, horizon), horizon)
    }
  } by {
    passing_all_is_graduating(self, outline, Student { lane, failures })
    rules.graduates_on_passing_all(outline, failures, horizon, max(@term - 1, 0))
  }

  terms
}

pub spec fn are_loads(terms: [List<Attempt>], outline: Outline, failures: [u8]) -> Bool {
  every term, load in terms { is_load(load, outline, failures, term) }
}

// Lists the plain simulation's courses for that term, once each, with their results.
pub spec fn is_load(load: [Attempt], outline: Outline, failures: [u8], term: Int) -> Bool {
  opaque
  plain = rules.load(outline, failures, term)
  are_in_order(load)
    and (every course in plain {
      any attempt in load { attempt.course == course }
    })
    and every attempt in load {
      plain.has(attempt.course)
        and attempt.is_passed == record(outline, failures, term + 1).has_passed(attempt.course)
    }
}

spec fn are_in_order(load: [Attempt]) -> Bool {
  every at in 1..load.size { load[at - 1].course < load[at].course }
}

// Each attempt changes a course's mark, since it flips the lowest digit of the failures left.
type Mark = passed | even | odd

fn Block.marks(self, lane: Lane) -> List<Mark> {
  claim @are_marks(result, lane)

  List.filled_by(@course_count, course => {
    rows = @rows_of(course)
    if not rows[to_pass].has(lane) {
      Mark.passed
    } else if rows[low_failures].has(lane) {
      :odd
    } else {
      :even
    }
  })
}

fn attempts_between(before: [Mark], after: [Mark]) -> List<Attempt> {
  claim are_changes(result, before, after, after.size)

  var load = List<Attempt>()
  for course, mark in after {
    if mark != before[course] { load.push(Attempt { course, is_passed: mark is :passed }) }
  }

  load
}

// Runs the remaining terms. For each course, and each of the three rows that it needs, returns the
// students who at some point were kept from taking it by that row alone.
pub fn Block.held_back(edit self, plan: Plan, horizon: Horizon) -> List<HeldBack> {
  claim every student: Student {
    if (old self).follows(plan.source.outline, student) {
      notes_holds(result, plan, student, old @term, horizon)
    }
  }

  var found = List.filled(@course_count, [nobody; 3])
  _ = @run_with_fewest_digits<1>(horizon, plan, edit found)
  prove every student: Student {
    if (old self).follows(plan.source.outline, student) {
      notes_holds(found, plan, student, old @term, horizon)
    }
  } by {
    if @term < horizon {
      rules.graduates_are_not_held_back(plan.source.outline, student.failures, @term)
    }
  }

  found
}

// Has the student for each time in these terms that they're held back from a course that's looked
// at.
pub spec fn notes_holds(
  held: [HeldBack],
  plan: Plan,
  student: Student,
  from: Int,
  to: Int,
) -> Bool {
  opaque
  every term in from..to {
    every course in 0..plan.course_count {
      every position: Size {
        if plan.source.looks_from[course] <= term
            and is_held_back(plan.source.outline, student.failures, term, course, position) {
          is_held(held, course, need_row(position), student.lane)
        }
      }
    }
  }
}

// The students have been taken on to term `end`, or else until `is_done`, when they've graduated.
pub spec fn Block.has_run(self, start: Block, end: Size, plan: Plan, is_done: Bool) -> Bool {
  min(start.term + 1, end) <= @term
    and start.term <= @term <= max(start.term, end)
    and (is_done or @term >= end)
    and every student: Student {
      if start.follows(plan.source.outline, student) {
        @follows(plan.source.outline, student)
          and (not is_done or has_graduated(plan.source.outline, student.failures, @term))
      }
    }
}

// Runs until `end` terms have ended, or returns true as soon as it sees that everyone has
// graduated.
pub fn Block.run_until(edit self, end: Size, plan: Plan) -> Bool {
  claim @has_run(old self, end, plan, result)

  var unused = List<HeldBack>()
  @run_with_fewest_digits<0>(end, plan, edit unused)
}

// If `watches` is 1, it also adds to `held`, for each course.
inline fn Block.run_with_fewest_digits<watches>(
  edit self,
  end: Size,
  plan: Plan,
  edit held: [HeldBack],
) -> Bool {
  claim @has_run(old self, end, plan, result)
  claim watches == 0 or every student: Student {
    if (old self).follows(plan.source.outline, student) {
      notes_holds(held, plan, student, old @term, @term)
    }
  }

  // Each digit of the credits and their limits costs instructions, so unused ones are left out.
  if plan.most_credits < 2 and plan.highest_limit < 8 {
    @run<1, 3, watches>(end, plan, edit held)
  } else if plan.most_credits < 8 and plan.highest_limit < 32 {
    @run<3, 5, watches>(end, plan, edit held)
  } else if plan.most_credits < 16 and plan.highest_limit < 64 {
    @run<4, 6, watches>(end, plan, edit held)
  } else {
    @run<8, 8, watches>(end, plan, edit held)
  }
}

simd fn Block.run<credit_digits, room_digits, watches>(
  edit self,
  end: Size,
  plan: Plan,
  edit held: [HeldBack],
) -> Bool {
  require plan.course_count == @course_count
  proved require plan.most_credits < 1 << credit_digits, plan.highest_limit < 1 << room_digits
  claim @has_run(old self, end, plan, result)
  claim watches == 0 or every student: Student {
    if (old self).follows(plan.source.outline, student) {
      notes_holds(held, plan, student, old @term, @term)
    }
  }

  spec outline = plan.source.outline
  @begin_run(plan)
  var courses_left = @course_count, season = @term % plan.timetables.size
  while @term < end and courses_left > 0 {
    invariant old @term <= @term <= max(old @term, end), season == rules.season_of(outline, @term)
    invariant courses_left == @is_dropped.count_of(false), courses_left > 0 or @term > old @term
    invariant every student: Student {
      if (old self).follows(outline, student) {
        @follows(outline, student)
          and @is_between_terms(plan, student.lane)
          and (watches == 0 or notes_holds(held, plan, student, old @term, @term))
      }
    }

    spec held_before = held
    courses_left -= @run_term<credit_digits, room_digits, watches>(season, plan, edit held)
    prove watches == 0 or every student: Student {
      if (old self).follows(outline, student) { notes_holds(held, plan, student, old @term, @term) }
    }

    season = if season + 1 == plan.timetables.size { 0 } else { season + 1 }
  }

  prove every student: Student {
    if courses_left == 0 and (old self).follows(outline, student) {
      has_graduated(outline, student.failures, @term)
    }
  } by {
    dropping_all_is_graduating(self, plan, student)
  }

  courses_left == 0
}

inline fn Block.begin_run(edit self, plan: Plan) {
  proved require plan.course_count == @course_count
  claim @is_dropped.size == @course_count, @is_dropped.count_of(false) == @course_count
  claim are_pending(@pending, @is_dropped, plan)
  claim every lane in 0..lanes { @is_between_terms(plan, lane) }
  claim every student: Student {
    if (old self).follows(plan.source.outline, student) { @follows(plan.source.outline, student) }
  }

  @pending.clear()
  @pending.grow_to(plan.pages.size, u64.max_value())
  @finished.grow_to(plan.pages.size, 0)
  @is_dropped = proof_only(range_list(0, @course_count).map(_ => false))
  proof all_begin_pending(@pending, @is_dropped, plan)
  for at in 0..@long_waits.size {
    invariant @is_like(old self, -1),
      every done in 0..at { @is_forgotten(@long_waits[done].course) }

    @forget_term(@long_waits[at].course)
  }

  if plan.looks_early {
    for course in 0..@course_count {
      invariant @is_like(old self, -1), every done in 0..course { @is_forgotten(done) }

      @forget_term(course)
    }
  }

  proof like_blocks_follow_alike(old self, self)
  prove every course in 0..@course_count {
    every lane in 0..lanes {
      not (@standing(course, lane).has_run_out() and eights_of(@long_waits, course, lane) > 0)
    }
  } by {
    finding_eights(@long_waits, course, lane)
  }
}

// Returns how many courses the last of the students have passed.
inline fn Block.run_term<credit_digits, room_digits, watches>(
  edit self,
  season: Size,
  plan: Plan,
  edit held: [HeldBack],
) -> Int {
  spec outline = plan.source.outline
  proved require plan.course_count == @course_count, season == rules.season_of(outline, @term)
  proved require plan.most_credits < 1 << credit_digits, plan.highest_limit < 1 << room_digits
  proved require @is_dropped.size == @course_count, are_pending(@pending, @is_dropped, plan)
  claim @term == old @term + 1, only_grows(old held, held)
  claim @is_dropped.size == @course_count, are_pending(@pending, @is_dropped, plan)
  claim result == (old @is_dropped).count_of(false) - @is_dropped.count_of(false)
  claim every student: Student {
    if (old self).follows(outline, student) and (old self).is_between_terms(plan, student.lane) {
      @follows(outline, student)
        and @is_between_terms(plan, student.lane)
        and (watches == 0 or notes_holds(held, plan, student, old @term, @term))
    }
  }

  term = Term {
    plan: proof_only(plan),
    number: @term,
    rows: proof_only(@rows),
    is_dropped: proof_only(@is_dropped),
  }

  prove every student: Student {
    if @follows(outline, student) and @is_between_terms(plan, student.lane) { term.suits(student) }
  } by {
    a_follower_suits_the_term(self, term, student)
  }

  busy = @take_courses<credit_digits, room_digits, watches>(season, plan, edit held, term)
  spec offered = self
  @settle_long_waits()
  spec borrowed = self
  count = @drop_finished(season, plan)
  @term += 1
  @last_terms.raise(busy, u8(@term))

  prove every student: Student {
    if (old self).follows(outline, student) and (old self).is_between_terms(plan, student.lane) {
      @follows(outline, student) and @is_between_terms(plan, student.lane)
    }
  } by {
    a_term_ends(term, student, old self, offered, borrowed, self)
  }

  count
}

inline fn Block.settle_long_waits(edit self) {
  claim every course in 0..@course_count {
    every lane in 0..lanes {
      has_borrowed(
        (old self).standing(course, lane),
        eights_of(old @long_waits, course, lane),
        @standing(course, lane),
        eights_of(@long_waits, course, lane),
      )
    }
  } by {
    finding_eights(old @long_waits, course, lane)
    finding_eights(@long_waits, course, lane)
  }

  for at in 0..@long_waits.size {
    invariant every index, wait in @long_waits {
      wait.course == (old @long_waits)[index].course
        and (index < at or wait == (old @long_waits)[index])
    }

    invariant every done in 0..at {
      every lane in 0..lanes {
        (was, now) = ((old @long_waits)[done], @long_waits[done])
        has_borrowed(
          (old self).standing(was.course, lane),
          eights_in(was.eights, lane),
          @standing(was.course, lane),
          eights_in(now.eights, lane),
        )
      }
    }

    invariant every course in 0..@course_count {
      every lane in 0..lanes {
        @standing(course, lane) == (old self).standing(course, lane)
          or any done in 0..at { (old @long_waits)[done].course == course }
      }
    }

    first_row = rows_per_course * @long_waits[at].course
    @long_waits[at].borrow_eights(edit @rows[first_row..first_row + rows_per_course])
  }
}

// Each number of credits, with a word of ones or zeros for each digit.
const credit_words: [[u64; 8]; 256] = spread_all()

fn spread_all() -> [[u64; 8]; 256] {
  var words = [[u64(0); 8]; 256]
  for credits in 0..256 { words[credits] = vector(place => spread(u8(credits), place)) }
  words
}

// Each student goes down the timetable, and takes every course that they may and have room for.
// Returns those who took any.
inline fn Block.take_courses<credit_digits, room_digits, watches>(
  edit self,
  season: Size,
  plan: Plan,
  edit held: [HeldBack],
  term: Term,
) -> Row {
  proved require term.plan == plan,
    term.number == @term,
    term.rows == @rows,
    plan.course_count == @course_count
  proved require season == rules.season_of(term.outline(), @term),
    are_pending(@pending, term.is_dropped, plan)
  proved require plan.most_credits < 1 << credit_digits, plan.highest_limit < 1 << room_digits
  spec timetable = plan.timetables[season]
  claim only_grows(old held, held)
  claim are_within(@finished, @pending, timetable.first_page, timetable.end_page)
  claim every student: Student {
    if term.suits(student) {
      term.has_rows_at(term.choices().size, student, @rows)
        and busy_is_right(term, student, result)
        and (watches == 0 or term.has_held_at(term.choices().size, student, held))
    }
  }

  Timetable { credit_limit, first_page, end_page } = plan.timetables[season]
  var room = [[[u64(0); 8]; room_digits]; vectors], busy = nobody
  for v in 0..vectors { room[v] = in_every_lane<room_digits>(credit_limit) }
  proof row.nobody_is_empty()
  prove every student: Student {
    if term.suits(student) {
      term.has_rows_at(0, student, @rows)
        and term.has_held_at(0, student, held)
        and term.has_load_at(0, student, room_in(room, student.lane), busy.holds(student.lane))
    }
  } by {
    a_term_begins(term, student, room_in(room, student.lane), held)
  }

  for at in first_page..end_page {
    invariant term.is_at(
      min(page_size * (at - first_page), term.choices().size),
      @rows,
      room,
      busy,
      held,
      watches,
    )
    invariant only_grows(old held, held), keeps_empty_row(term.rows, @rows, term)
    invariant are_within(@finished, @pending, first_page, at)

    spec start = page_size * (at - first_page)
    page = plan.pages[at]
    open = @pending[at] & page.reachable(u8(@term))
    proof { unfold are_pages(plan.pages, plan.timetables, plan.source) }
    prove is_page(page, plan.source, term.choices(), start)
    prove term.are_open(open, start) by {
      unfold is_page(page, plan.source, term.choices(), start)
      pending_on_a_page(@pending, term.is_dropped, plan, season, at)
    }

    make_joins(page, open, edit @rows, term, proof_only(start))
    @finished[at] = offer_page<credit_digits, room_digits, watches>(
      page,
      open,
      edit @rows,
      edit room,
      edit busy,
      edit held,
      term,
      proof_only(start),
    )
  }

  prove every student: Student {
    if term.suits(student) { busy_is_right(term, student, busy) }
  } by {
    unfold term.has_load_at(
      term.choices().size,
      student,
      room_in(room, student.lane),
      busy.holds(student.lane),
    )
    unfold rules.load_before(term.outline(), student.failures, term.number, term.choices().size)
  }

  busy
}

inline fn make_joins(page: Page, open: u64, edit rows: [Row], term: Term, start: ProofOnly<Int>) {
  proved require is_page(page, term.plan.source, term.choices(), start), term.are_open(open, start)
  proved require every student: Student {
    if term.suits(student) { term.has_rows_at(start, student, rows) }
  }

  claim keeps_empty_row(old rows, rows, term)
  claim every student: Student {
    if term.suits(student) {
      term.has_rows_at(start, student, rows) and term.has_joins(open, start, student, rows)
    }
  }

  proof {
    unfold is_page(page, term.plan.source, term.choices(), start)
  }

  for at, join in page.joins {
    invariant keeps_empty_row(old rows, rows, term)
    invariant every student: Student {
      if term.suits(student) { term.has_rows_at(start, student, rows) }
    }

    invariant every student: Student {
      every done in 0..at {
        if term.suits(student) {
          term.has_join(
            page.joins[done].row - join_row(term.plan.course_count, 0),
            open,
            start,
            student,
            rows,
          )
        }
      }
    }

    proof {
      unfold is_join(join, term.outline().degree.courses, term.choices(), start)
    }

    spec slot = join.row - join_row(term.plan.course_count, 0)
    proof one_bit_tests(open, slot)
    if (open & join.offering) == 0 { continue }

    spec before = rows
    lacking = either_of(rows, join.needs)
    rows[join.row].set(lacking)
    prove every student: Student {
      if term.suits(student) {
        term.has_rows_at(start, student, rows) and term.has_join(slot, open, start, student, rows)
      }
    } by {
      joins_leave_the_courses(term, start, student, before, rows)
      a_join_is_right(term, student, before, start, join)
    }
  }
}

inline fn either_of(rows: [Row], needs: [u32]) -> Row {
  claim every lane in 0..lanes { result.holds(lane) == lacks_any(rows, needs, lane) }

  var lacking = nobody
  for need in needs { lacking = lacking.either(rows[need]) }

  lacking
}

// Makes a page's open offerings, and returns those that nobody has left to pass.
inline fn offer_page<credit_digits, room_digits, watches>(
  page: Page,
  open: u64,
  edit rows: [Row],
  edit room: [[Vector; room_digits]; vectors],
  edit busy: Row,
  edit held: [HeldBack],
  term: Term,
  start: ProofOnly<Int>,
) -> u64 {
  proved require is_page(page, term.plan.source, term.choices(), start), term.are_open(open, start)
  proved require term.plan.most_credits < 1 << credit_digits,
    term.is_at(start, rows, room, busy, held, watches)
  proved require every student: Student {
    if term.suits(student) { term.has_joins(open, start, student, rows) }
  }

  claim term.is_at(min(start + page_size, term.choices().size), rows, room, busy, held, watches)
  claim only_grows(old held, held), keeps_empty_row(old rows, rows, term), is_within(result, open)

  proof page_has_its_courses(page, term.plan.source, term.choices(), start)
  offerings = page.offerings[..]
  var finished: u64 = 0, left = open
  spec var next = 0
  while left != 0 {
    invariant 0 <= next <= offerings.size,
      every k in 0..64 { has_bit(left, k) == (k >= next and has_bit(open, k)) }
    invariant term.is_at(start + next, rows, room, busy, held, watches)
    invariant every student: Student {
      if term.suits(student) { term.has_joins(open, start, student, rows) }
    }

    invariant only_grows(old held, held),
      keeps_empty_row(old rows, rows, term),
      is_within(finished, open)

    slot = masks.first_set_bit(left)
    offering = offerings[slot]
    prove every turn in start + next..start + slot {
      not has_bit(left, turn - start) and not term.looks_at(term.choices()[turn])
    }

    proof all_skip(term, start + next, start + slot, rows, room, busy, held, watches)

    spec was = (rows, room, busy, held)
    is_finished = offer<credit_digits, room_digits, watches>(
      offering,
      edit rows,
      edit room,
      edit busy,
      edit held,
    )
    prove every student: Student {
      if term.suits(student) {
        term.has_rows_at(start + slot + 1, student, rows)
          and term.has_load_at(
            start + slot + 1,
            student,
            room_in(room, student.lane),
            busy.holds(student.lane),
          )
          and (watches == 0 or term.has_held_at(start + slot + 1, student, held))
      }
    } by {
      an_offering_is_right(
        term,
        student,
        was.0,
        room_in(was.1, student.lane),
        was.2.holds(student.lane),
        page,
        start,
        slot,
        open,
      )
      rows_move_on(term, start + slot, student, was.0, rows)
      if watches == 1 { held_moves_on(term, start + slot, student, was.3, held) }
    }

    proof adding_a_bit(finished, open, slot, is_finished)
    finished |= u64(is_finished) << slot
    left = masks.clear_first_set_bit(left)
    spec next = slot + 1
  }

  prove every turn in start + next..start + offerings.size {
    not has_bit(left, turn - start) and not term.looks_at(term.choices()[turn])
  }

  proof all_skip(term, start + next, start + offerings.size, rows, room, busy, held, watches)
  finished
}

inline fn in_every_lane<digits>(credits: u8) -> [Vector; digits] {
  claim if credits < 1 << digits {
    every at in 0..512 { number_in(result, at) == credits }
  }

  var found = [[u64(0); 8]; digits]
  for place in 0..digits { found[place] = [credit_words[credits][place]; 8] }
  proof credit_words_are_right(credits)

  prove every at in 0..512 { number_in(found, at) == credits % (1 << digits) } by {
    digits_add_up(found, credits, digits, at)
  }

  found
}

// Offers one course to every student. Returns true if nobody has it left to pass.
inline fn offer<credit_digits, room_digits, watches>(
  offering: Offering,
  edit rows: [Row],
  edit room: [[Vector; room_digits]; vectors],
  edit busy: Row,
  edit held: [HeldBack],
) -> Bool {
  spec first = Int(offering.first_row)
  proved require offering.credits < 1 << credit_digits
  claim differ_only_from(first, old rows, rows), only_grows(old held, held)
  claim every lane in 0..lanes {
    had = room_in(old room, lane)
    is_taken = is_taking(offering, old rows, had, lane)
    standing(rows, first, lane) == standing(old rows, first, lane).after_offer(is_taken)
      and room_in(room, lane) == (if is_taken { had - offering.credits } else { had })
      and busy.holds(lane) == ((old busy).holds(lane) or is_taken)
  }

  claim watches == 0 or every lane in 0..lanes {
    every need in 0..3 {
      if is_kept_out(offering, old rows, room_in(old room, lane), lane, need) {
        is_held(held, first / rows_per_course, need, lane)
      }
    }
  }

  var lacking = [nobody; 3]
  for need in 0..3 { lacking[need] = rows[offering.needs[need]].loaded() }
  lacking_any = lacking[0].either(lacking[1]).either(lacking[2])
  credits = in_every_lane<credit_digits>(offering.credits)

  first_row = Int(offering.first_row)
  (with_room, left) = take_course<credit_digits, room_digits>(
    lacking_any,
    credits,
    edit rows[first_row..first_row + rows_per_course],
    edit room,
    edit busy,
  )
  if watches == 1 {
    note_held_back(offering.course(), with_room, lacking, edit held)
  }

  left.is_empty()
}

// Those who want a course, lack nothing and have room take it. Returns those who wanted it and had
// room, and those who still have to pass it.
inline fn take_course<credit_digits, room_digits>(
  lacking: Row,
  credits: [Vector; credit_digits],
  edit own: [Row],
  edit room: [[Vector; room_digits]; vectors],
  edit busy: Row,
) -> (Row, Row) {
  require own.size == rows_per_course
  claim every lane in 0..lanes {
    (was, had, cost) =
      (standing(old own, 0, lane), room_in(old room, lane), number_in(credits, lane % 512))
    is_taking = was.to_pass and cost <= had and not lacking.holds(lane)
    result.0.holds(lane) == (was.to_pass and cost <= had)
      and standing(own, 0, lane) == was.after_offer(is_taking)
      and room_in(room, lane) == had - (if is_taking { cost } else { 0 })
      and busy.holds(lane) == ((old busy).holds(lane) or is_taking)
  }

  var with_room = nobody, left = nobody
  for v in 0..vectors {
    invariant every later in v..vectors {
      room[later] == (old room)[later]
        and busy.bits[later] == (old busy).bits[later]
        and every at in 0..rows_per_course { own[at].bits[later] == (old own)[at].bits[later] }
    }

    invariant every done in 0..v {
      every at in 0..512 {
        (was, had, cost) =
          (standing_in(old own, done, at), number_in((old room)[done], at), number_in(credits, at))
        is_taking = was.to_pass and cost <= had and not is_on(lacking.bits[done], at)
        is_on(with_room.bits[done], at) == (was.to_pass and cost <= had)
          and standing_in(own, done, at) == was.after_offer(is_taking)
          and number_in(room[done], at) == had - (if is_taking { cost } else { 0 })
          and is_on(busy.bits[done], at) == (is_on((old busy).bits[done], at) or is_taking)
      }
    }

    wanting = own[to_pass].bits[v]
    eligible = vector(k => wanting[k] & ~lacking.bits[v][k])
    (taking, fits) = take_room<credit_digits, room_digits>(eligible, credits, edit room[v])
    with_room.bits[v] = vector(k => wanting[k] & fits[k])
    busy.bits[v] = vector(k => busy.bits[v][k] | taking[k])
    passing = sit_exam(taking, v, edit own)
    left.bits[v] = vector(k => wanting[k] ^ passing[k])
    own[to_pass_before].bits[v] = wanting
    own[to_pass].bits[v] = left.bits[v]
  }

  proof {
    standings_agree(old own)
    standings_agree(own)
  }

  (with_room, left)
}

inline fn note_held_back(course: Size, with_room: Row, lacking: [Row; 3], edit held: [HeldBack]) {
  claim only_grows(old held, held)
  claim every lane in 0..lanes {
    every need in 0..3 {
      if with_room.holds(lane)
          and every other in 0..3 { lacking[other].holds(lane) == (other == need) } {
        is_held(held, course, need, lane)
      }
    }
  }

  edit rows = held[course]
  for need in 0..3 {
    others = lacking[(need + 1) % 3].either(lacking[(need + 2) % 3])
    rows[need] = rows[need].either(with_room.without(others).both(lacking[need]))
  }
}

// Subtracts the credits from the room of the eligible students who have enough. Returns them, and
// everyone who had enough.
inline fn take_room<credit_digits, room_digits>(
  eligible: Vector,
  credits: [Vector; credit_digits],
  edit room: [Vector; room_digits],
) -> (Vector, Vector) {
  claim every at in 0..512 {
    (had, cost) = (number_in(old room, at), number_in(credits, at))
    is_on(result.1, at) == (cost <= had)
      and is_on(result.0, at) == (is_on(eligible, at) and cost <= had)
      and number_in(room, at) == if is_on(result.0, at) { had - cost } else { had }
  }

  before = room
  var flips = credits
  var borrow = vector(k => credits[0][k] & ~before[0][k])
  for place in 1..credit_digits {
    invariant every at in 0..512 { is_on(borrow, at) == borrows(before, credits, place, at) }
    invariant every done in 0..place {
      every at in 0..512 {
        is_on(flips[done], at) == is_flipped(before, credits, done, at)
      }
    }

    flip = vector(k => credits[place][k] ^ borrow[k])
    borrow = vector(k => (flip[k] & ~before[place][k]) | (~flip[k] & credits[place][k]))
    flips[place] = flip
  }

  var fits = vector(k => ~borrow[k])
  for place in credit_digits..room_digits {
    invariant every at in 0..512 { is_on(fits, at) != borrows(before, credits, place, at) }

    fits = vector(k => fits[k] | before[place][k])
  }

  taking = vector(k => eligible[k] & fits[k])

  for place in 0..credit_digits {
    invariant every done in 0..place { is_difference(room[done], before, credits, done, taking) }

    room[place] = vector(k => before[place][k] ^ (taking[k] & flips[place][k]))
  }

  borrow = vector(k => taking[k] & borrow[k])
  for place in credit_digits..room_digits {
    invariant every done in 0..place { is_difference(room[done], before, credits, done, taking) }
    invariant every at in 0..512 {
      is_on(borrow, at) == (is_on(taking, at) and borrows(before, credits, place, at))
    }

    room[place] = vector(k => before[place][k] ^ borrow[k])
    borrow = vector(k => room[place][k] & ~before[place][k])
  }

  prove every at in 0..512 {
    (had, cost) = (number_in(before, at), number_in(credits, at))
    is_on(fits, at) == (cost <= had)
      and number_in(room, at) == if is_on(taking, at) { had - cost } else { had }
  } by {
    borrowing_subtracts(before, credits, room, is_on(taking, at), at)
  }

  (taking, fits)
}

// Takes one from the failures of those who sit the exam, and returns those who had none left.
inline fn sit_exam(taking: Vector, v: VectorIndex, edit own: [Row]) -> Vector {
  require own.size == rows_per_course
  claim every at in 0..rows_per_course {
    every other in 0..vectors {
      (at >= low_failures and other == v) or own[at].bits[other] == (old own)[at].bits[other]
    }
  }

  claim every at in 0..512 {
    had = low_digits(old own, v, at)
    is_on(result, at) == (is_on(taking, at) and had == 0)
      and low_digits(own, v, at)
        == if not is_on(taking, at) { had } else if had == 0 { 7 } else { had - 1 }
  }

  // A digit borrows from the next if it goes from 0 to 1.
  edit failures = own[low_failures..]
  (ones, twos, fours) = (failures[0].bits[v], failures[1].bits[v], failures[2].bits[v])
  new_twos = vector(k => twos[k] ^ (taking[k] & ~ones[k]))
  new_fours = vector(k => fours[k] ^ (new_twos[k] & ~twos[k]))
  failures[0].bits[v] = vector(k => ones[k] ^ taking[k])
  failures[1].bits[v] = new_twos
  failures[2].bits[v] = new_fours
  vector(k => new_fours[k] & ~fours[k])
}

// Leaves a course's rows saying that nobody has passed it in this term.
inline fn Block.forget_term(edit self, course: Size) {
  require course < @course_count
  claim has_forgotten(course, old @rows, @rows, @course_count)

  edit own = @rows_of(course)
  own[to_pass_before].set(own[to_pass].loaded())
}

// A student whose low digits ran out in this term hasn't passed, if there are eights to borrow.
inline fn LongWait.borrow_eights(edit self, edit own: [Row]) {
  require own.size == rows_per_course
  claim @course == old @course
  claim every lane in 0..lanes {
    has_borrowed(
      standing(old own, 0, lane),
      eights_in(old @eights, lane),
      standing(own, 0, lane),
      eights_in(@eights, lane),
    )
  }

  borrow = own[to_pass_before].without(own[to_pass]).both(@students)
  if borrow.is_empty() { return }

  own[to_pass].set(own[to_pass].either(borrow))
  @students = count_down(borrow, edit @eights)
}

// Takes one from these students' numbers, and returns everyone who has any left.
inline fn count_down(students: Row, edit digits: [Row; 5]) -> Row {
  proved require every lane in 0..lanes {
    if students.holds(lane) { eights_in(digits, lane) > 0 }
  }

  claim every lane in 0..lanes {
    eights_in(digits, lane) == eights_in(old digits, lane) - Int(students.holds(lane))
      and result.holds(lane) == (eights_in(digits, lane) > 0)
  }

  var borrow = students, with_any = nobody
  for place in 0..5 {
    digits[place] = digits[place].xor(borrow)
    borrow = borrow.both(digits[place])
    with_any = with_any.either(digits[place])
  }

  with_any
}

// Drops the offerings of the courses that everyone has now passed, and returns how many those are.
inline fn Block.drop_finished(edit self, season: Size, plan: Plan) -> Int {
  proved require season < plan.timetables.size, plan.course_count == @course_count
  proved require @is_dropped.size == @course_count, are_pending(@pending, @is_dropped, plan)
  proved require are_within(
    @finished,
    @pending,
    plan.timetables[season].first_page,
    plan.timetables[season].end_page,
  )
  claim are_pending(@pending, @is_dropped, plan),
    drops_only_passed(old @rows, @rows, old @is_dropped, @is_dropped)
  claim result == (old @is_dropped).count_of(false) - @is_dropped.count_of(false)

  timetable = plan.timetables[season]
  spec choices = plan.source.outline.choices[season]
  proof { each_choice_has_one_turn(plan.source.outline, season) }

  var count = 0
  for at in timetable.first_page..timetable.end_page {
    spec start = page_size * (at - timetable.first_page)

    proof page_has_its_courses(plan.pages[at], plan.source, choices, start)
    var left = @finished[at]
    spec var next = 0
    while left != 0 {
      invariant 0 <= next <= page_size,
        every k in 0..64 {
          has_bit(left, k) == (k >= next and has_bit(@finished[at], k))
        }

      invariant has_dropped(old self, self, count, plan, choices, start + next)

      slot = masks.first_set_bit(left)
      course = plan.pages[at].offerings[slot].course()
      prove course == choices[start + slot], not @is_dropped[course]

      // A long wait may have put someone back.
      if @rows_of(course)[to_pass].is_empty() {
        @drop_course(course, plan)
        count += 1
      }

      left = masks.clear_first_set_bit(left)
      spec next = slot + 1
    }
  }

  count
}

inline fn Block.drop_course(edit self, course: Size, plan: Plan) {
  proved require course < @is_dropped.size,
    @is_dropped.size == plan.course_count,
    plan.course_count == @course_count
  proved require are_pending(@pending, @is_dropped, plan)
  claim @is_dropped == (old @is_dropped).with_item_at(course, true),
    are_pending(@pending, @is_dropped, plan)
  claim has_forgotten(course, old @rows, @rows, @course_count)

  @forget_term(course)
  year = plan.timetables.size
  places = plan.places[course * year..course * year + year]
  clear_places(places, edit @pending)
  proof {
    dropping_clears_its_places(old @pending, @pending, @is_dropped, plan, course, places)
  }

  @is_dropped = proof_only(@is_dropped.with_item_at(course, true))
}

inline fn clear_places(places: [u32], edit pending: [u64]) {
  claim are_cleared(places, old pending, pending)

  for place in places {
    edit word = pending[place / page_size]
    word &= ~(u64(1) << (place % page_size))
  }
}

// What one course's rows say about one student.
spec data Standing { to_pass: Bool, to_pass_before: Bool, low_failures: Int }
