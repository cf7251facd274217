// Sends a block of students through a degree, one in each one-bit SIMD lane.
part block_offering, block_term, block_transcript
part proofs/block, proofs/pending, proofs/run, proofs/term

import masks
import ./degree { Choice }
import ./luck
import ./outline { Outline }
import ./plan {
  Join, Offering, Page, Plan, Timetable, are_choice_rows, are_need_rows, are_pages, are_places,
  are_places_of, is_join, is_joined, is_page, join_row, lacking_row, low_failures, need_row,
  needs_at, needs_one_of_at, page_has_its_courses, page_size, rows_per_course, to_pass,
  to_pass_before,
}
import ./quota { Quota }
import ./row {
  Counts, Lane, Row, Vector, VectorIndex, Word, everyone, is_on, lanes, nobody, spread, vector,
  vectors,
}
import ./rules {
  Record, each_course_has_one_turn, graduation_term, has_graduated, is_held_back, record, takes,
  turn_of,
}
import ./shortcuts

// How many terms a student is followed for. One more than this stands for not having graduated.
pub type Horizon = Int where 1 <= it <= luck.max_failures

// Whom claims follow: the student in a lane, and how often they fail each course.
pub data Student { lane: Lane, failures: List<u8> }

pub type Block {
  pub readonly term: Size = 0,  // How many have ended.
  pub readonly course_count: Size,
  rows: List<Row>,  // As src/plan.stet lays them out.
  long_waits: List<LongWait> = [],

  // The last term in which each student took a course, counting from 1.
  last_terms: Counts = Counts {},

  // For each page of the plan, the offerings that someone may still have to pass, and those that
  // the last of them just did.
  pending: List<u64> = [],
  finished: List<u64> = [],
  is_dropped: ProofOnly<List<Bool>> = proof_only([]),  // The courses that aren't pending.
}
  claim @rows.size == rows_per_course * @course_count + plan.spare_rows
  claim @rows[rows_per_course * @course_count] == nobody
  claim are_distinct(@long_waits), every wait in @long_waits { wait.course < @course_count }

// The student's lane says just what the plain simulation does, after the terms that have ended.
pub spec fn Block.follows(self, outline: Outline, student: Student) -> Bool {
  opaque
  (lane, failures) = (student.lane, student.failures)
  last_term = @last_terms.number(lane)
  @course_count == outline.degree.courses.size
    and failures.size == @course_count
    and (every course in 0..@course_count {
      @has_record_of(course, lane, record(outline, failures, @term))
    })
    and last_term <= @term
    and (not has_graduated(outline, failures, @term)
      or last_term == graduation_term(outline, failures, @term))
}

spec fn Block.has_record_of(self, course: Size, lane: Int, plain: Record) -> Bool {
  if plain.has_passed(course) { return not @has_to_pass(course, lane) }
  course < plain.failures.size
    and @has_to_pass(course, lane)
    and @failures_left(course, lane) == plain.failures[course] - plain.attempts.count_of(course)
}

pub spec fn Block.has_to_pass(self, course: Size, lane: Int) -> Bool {
  @standing(course, lane).to_pass
}

pub spec fn Block.failures_left(self, course: Size, lane: Int) -> Int {
  @standing(course, lane).low_failures + 8 * eights_of(@long_waits, course, lane)
}

// The high digits, for the rare course that someone in the block fails eight times or more.
type LongWait { course: Size, eights: [Row; 5], students: Row }
  claim every lane in 0..lanes { @students.holds(lane) == (eights_in(@eights, lane) > 0) }

// For each of the three rows that a course needs, the students whom it alone has kept out.
pub type HeldBack = [Row; 3]

pub fn Block.new(course_count: Size) -> Block {
  claim result.course_count == course_count

  Block {
    course_count,
    rows: List.filled(rows_per_course * course_count + plan.spare_rows, nobody),
  }
}

inline fn Block.rows_of(self, course: Size) -> edit [Row] {
  @rows[rows_per_course * course..][..rows_per_course]
}

// Begins again with students in these lanes, who have passed just the courses that they bring.
// Every course's failures have to be set afterward.
pub simd fn Block.restart(edit self, students: Row, is_brought: [Bool]) {
  require is_brought.size == @course_count
  claim @is_starting(students, is_brought), @has_set_only(0)

  @term = 0
  for course in 0..@course_count {
    @rows_of(course)[to_pass].set(if is_brought[course] { nobody } else { students })
  }

  @long_waits.clear()
  @last_terms = Counts {}
}

pub spec fn Block.is_starting(self, students: Row, is_brought: [Bool]) -> Bool {
  @term == 0
    and @last_terms == Counts {}
    and is_brought.size == @course_count
    and every course in 0..@course_count {
      every lane in 0..lanes {
        @has_to_pass(course, lane) == (students.holds(lane) and not is_brought[course])
      }
    }
}

// Since the restart, no failures have been set that a later course's would have to replace.
pub spec fn Block.has_set_only(self, courses: Int) -> Bool {
  every wait in @long_waits { wait.course < courses }
}

pub spec fn Block.is_unset(self, course: Int) -> Bool {
  every wait in @long_waits { wait.course != course }
}

// Says how often each student will fail a course that nobody has taken yet, in `width` digits.
pub inline fn Block.set_failures(edit self, course: Size, width: Size, digit: fn(Word) -> Row) {
  require course < @course_count
  proved require @is_unset(course)
  claim if (old self).has_set_only(course) { @has_set_only(course + 1) }
  claim @is_like(old self, course)
  claim every lane in 0..lanes {
    every number: u8 {
      if @has_to_pass(course, lane) and every place in 0..8 {
        has_bit(number, place) == (place < width and digit(place).holds(lane))
      } {
        @failures_left(course, lane) == number
      }
    }
  } by {
    row.bits_add_up(number)
    row.nobody_is_empty()
    finding_eights(old @long_waits, course, lane)
  }

  var low = [nobody; 3]
  for place in 0..3 {
    if place < width { low[place] = digit(place) }
  }

  @set_low_failures(course, low)
  prove every place in 0..3 {
    every lane in 0..lanes {
      low[place].holds(lane) == (place < width and digit(place).holds(lane))
    }
  } by {
    row.nobody_is_empty()
  }

  if width <= 3 { return }
  var eights = [nobody; 5]
  for place in 3..width {
    invariant every at in 0..5 {
      every lane in 0..lanes {
        eights[at].holds(lane) == (at + 3 < place and digit(at + 3).holds(lane))
      }
    }

    eights[place - 3] = digit(place)
  }

  @add_long_wait(course, eights)
}

inline fn Block.set_low_failures(edit self, course: Size, digits: [Row; 3]) {
  proved require course < @course_count
  claim @is_like(old self, course)
  claim every lane in 0..lanes {
    @standing(course, lane).low_failures
      == Int(digits[0].holds(lane))
        + 2 * Int(digits[1].holds(lane))
        + 4 * Int(digits[2].holds(lane))
  }

  edit own = @rows_of(course)
  for place in 0..3 { own[low_failures + place].set(digits[place]) }
}

inline fn Block.add_long_wait(edit self, course: Size, eights: [Row; 5]) {
  proved require course < @course_count, @is_unset(course)
  claim every wait in @long_waits { wait.course == course or (old @long_waits).has(wait) }
  claim every lane in 0..lanes {
    every other in 0..@course_count {
      now = eights_of(@long_waits, other, lane)
      if other != course {
        now == eights_of(old @long_waits, other, lane)
      } else if @has_to_pass(course, lane) {
        now == eights_in(eights, lane)
      }
    }
  } by {
    finding_eights(old @long_waits, other, lane)
  }

  proof row.nobody_is_empty()
  var students = nobody
  for place in 0..5 { students = students.either(eights[place]) }
  if students.both(@rows_of(course)[to_pass]).is_empty() { return }
  @long_waits.push(LongWait { course, eights, students })
}

// The same, for a course whose failures may have been set already.
pub simd fn Block.replace_failures(edit self, course: Size, failures: Counts) {
  claim @is_like(old self, course)
  claim every lane in 0..lanes {
    if @has_to_pass(course, lane) { @failures_left(course, lane) == failures.number(lane) }
  } by {
    prove every place in 0..8 {
      has_bit(u8(failures.number(lane)), place) == failures.digits[place].holds(lane)
    } by {
      row.has_its_digits(failures, lane, place)
    }
  }

  @long_waits.retain(wait => wait.course != course)
  prove every lane in 0..lanes {
    every other in 0..@course_count {
      if other != course {
        eights_of(@long_waits, other, lane) == eights_of(old @long_waits, other, lane)
      }
    }
  }

  @set_failures(course, 8, place => failures.digits[place].loaded())
}

// Those who are going to fail a course that nobody has taken yet.
pub inline fn Block.will_fail(self, course: Size) -> Row {
  require course < @course_count
  claim every lane in 0..lanes { result.holds(lane) == (@failures_left(course, lane) > 0) } by {
    finding_eights(@long_waits, course, lane)
  }

  digits = @rows_of(course)[low_failures..]
  var students = digits[0].either(digits[1]).either(digits[2])
  for at, wait in @long_waits {
    invariant every lane in 0..lanes {
      students.holds(lane)
        == (@standing(course, lane).low_failures > 0 or any done in 0..at {
          @long_waits[done].course == course and @long_waits[done].students.holds(lane)
        })
    }

    if wait.course == course { students = students.either(wait.students) }
  }

  students
}

// Takes up where another block of the same size has got to.
pub simd fn Block.copy_from(edit self, other: Block) {
  require other.course_count == @course_count
  claim @term == other.term
  claim every outline: Outline {
    every student: Student {
      if other.follows(outline, student) { @follows(outline, student) }
    }
  } by {
    like_blocks_follow_alike(other, self)
  }

  @term = other.term
  @long_waits.clear()
  @long_waits.extend(other.long_waits)
  @last_terms = other.last_terms
  for course in 0..@course_count {
    invariant every at in 0..rows_per_course * course {
      at % rows_per_course == to_pass_before or @rows[at] == other.rows[at]
    }

    edit ours = @rows_of(course)
    theirs = other.rows_of(course)
    for at in 0..rows_per_course {
      if at != to_pass_before { ours[at].set(theirs[at]) }
    }
  }
}

// Runs the remaining terms, and returns the one in which each student passes their last course,
// counting from 1. An empty lane has 0.
pub simd fn Block.graduation_terms(edit self, plan: Plan, horizon: Horizon) -> Counts {
  require @term <= horizon
  spec outline = plan.source.outline
  claim every student: Student {
    if (old self).follows(outline, student) {
      result.number(student.lane) == graduation_term(outline, student.failures, horizon)
    }
  }

  if @run_until(horizon, plan) {
    prove every student: Student {
      if (old self).follows(outline, student) {
        @last_terms.number(student.lane) == graduation_term(outline, student.failures, horizon)
      }
    } by {
      rules.graduating_is_final(outline, student.failures, @term, horizon)
    }

    return @last_terms
  }

  var terms = @last_terms
  terms.raise(@unfinished(plan), u8(horizon + 1))

  terms
}

// Those who haven't graduated.
simd fn Block.unfinished(self, plan: Plan) -> Row {
  spec outline = plan.source.outline
  claim every student: Student {
    if @follows(outline, student) {
      result.holds(student.lane) != has_graduated(outline, student.failures, @term)
    }
  }

  var students = nobody
  for course, group in plan.course_groups {
    invariant every lane in 0..lanes {
      students.holds(lane) == any done in 0..course {
        plan.course_groups[done] is none and @has_to_pass(done, lane)
      }
    }

    if group is none { students = students.either(@rows_of(course)[to_pass]) }
  }

  spec lacking_required = students
  quotas = @quotas(plan)
  for at, own in quotas {
    invariant every lane in 0..lanes {
      students.holds(lane)
        == (lacking_required.holds(lane) or any done in 0..at { quotas[done].left(lane) > 0 })
    }

    students = students.either(own.students)
  }

  prove every student: Student {
    if @follows(outline, student) { @shows_passes(outline, student) }
  }

  students
}

// For each group, how many more of its electives each student has to pass.
inline fn Block.quotas(self, plan: Plan) -> List<Quota> {
  spec outline = plan.source.outline
  claim result.size == plan.group_counts.size
  claim every student: Student {
    if @shows_passes(outline, student) { @are_quotas(result, plan.course_count, outline, student) }
  }

  proof row.everyone_is_full()
  var quotas = plan.group_counts.map(count => Quota.new(count))
  for course, group in plan.course_groups {
    invariant every student: Student {
      if @shows_passes(outline, student) { @are_quotas(quotas, course, outline, student) }
    }

    if group is some(own) {
      quotas[own].use_one(everyone.without(@rows_of(course)[to_pass]))
    }
  }

  quotas
}

// Runs the remaining terms. For each course, and each of the three rows that it needs, returns the
// students who at some point were kept from taking it by that row alone.
pub fn Block.held_back(edit self, plan: Plan, horizon: Horizon) -> List<HeldBack> {
  claim every student: Student {
    if (old self).follows(plan.source.outline, student) {
      notes_holds(result, plan, student, old @term, horizon)
    }
  }

  var found = List.filled(@course_count, [nobody; 3])
  _ = @run_with_fewest_digits<1>(horizon, plan, edit found)
  prove every student: Student {
    if (old self).follows(plan.source.outline, student) {
      notes_holds(found, plan, student, old @term, horizon)
    }
  } by {
    if @term < horizon {
      rules.graduates_are_not_held_back(plan.source.outline, student.failures, @term)
    }
  }

  found
}

// Has the student for each time in these terms that they're held back from a course that's looked
// at.
pub spec fn notes_holds(
  held: [HeldBack],
  plan: Plan,
  student: Student,
  from: Int,
  to: Int,
) -> Bool {
  opaque
  every term in from..to {
    every course in 0..plan.course_count {
      every position: Size {
        if plan.source.looks_from[course] <= term
            and is_held_back(plan.source.outline, student.failures, term, course, position) {
          is_held(held, course, need_row(position), student.lane)
        }
      }
    }
  }
}

// The students have been taken on to term `end`, or else until `is_done`, when they've graduated.
pub spec fn Block.has_run(self, start: Block, end: Size, plan: Plan, is_done: Bool) -> Bool {
  min(start.term + 1, end) <= @term
    and start.term <= @term <= max(start.term, end)
    and (is_done or @term >= end)
    and every student: Student {
      if start.follows(plan.source.outline, student) {
        @follows(plan.source.outline, student)
          and (not is_done or has_graduated(plan.source.outline, student.failures, @term))
      }
    }
}

// Runs until `end` terms have ended, or returns true as soon as it sees that everyone has
// graduated.
pub fn Block.run_until(edit self, end: Size, plan: Plan) -> Bool {
  claim @has_run(old self, end, plan, result)

  var unused = List<HeldBack>()
  @run_with_fewest_digits<0>(end, plan, edit unused)
}

// If `watches` is 1, it also adds to `held`, for each course.
inline fn Block.run_with_fewest_digits<watches>(
  edit self,
  end: Size,
  plan: Plan,
  edit held: [HeldBack],
) -> Bool {
  claim @has_run(old self, end, plan, result)
  claim watches == 0 or every student: Student {
    if (old self).follows(plan.source.outline, student) {
      notes_holds(held, plan, student, old @term, @term)
    }
  }

  // Each digit of the credits and their limits costs instructions, so unused ones are left out. So
  // is the test for an elective, in a degree that has none.
  if not plan.group_counts.is_empty() {
    if plan.most_credits < 8 and plan.highest_limit < 32 {
      @run<3, 5, watches, 1>(end, plan, edit held)
    } else {
      @run<8, 8, watches, 1>(end, plan, edit held)
    }
  } else if plan.most_credits < 2 and plan.highest_limit < 8 {
    @run<1, 3, watches, 0>(end, plan, edit held)
  } else if plan.most_credits < 8 and plan.highest_limit < 32 {
    @run<3, 5, watches, 0>(end, plan, edit held)
  } else if plan.most_credits < 16 and plan.highest_limit < 64 {
    @run<4, 6, watches, 0>(end, plan, edit held)
  } else {
    @run<8, 8, watches, 0>(end, plan, edit held)
  }
}

simd fn Block.run<credit_digits, room_digits, watches, has_groups>(
  edit self,
  end: Size,
  plan: Plan,
  edit held: [HeldBack],
) -> Bool {
  require plan.course_count == @course_count
  proved require plan.most_credits < 1 << credit_digits, plan.highest_limit < 1 << room_digits
  proved require has_groups == 1 or plan.group_counts.size == 0
  claim @has_run(old self, end, plan, result)
  claim watches == 0 or every student: Student {
    if (old self).follows(plan.source.outline, student) {
      notes_holds(held, plan, student, old @term, @term)
    }
  }

  spec outline = plan.source.outline
  @begin_run(plan)
  var courses_left = @course_count, season = @term % plan.timetables.size
  var is_done = false
  while @term < end and not is_done {
    invariant old @term <= @term <= max(old @term, end), season == rules.season_of(outline, @term)
    invariant courses_left == @is_dropped.count_of(false), not is_done or @term > old @term

    // A run only stops early once its students have graduated.
    invariant every student: Student {
      if is_done and (old self).follows(outline, student) {
        has_graduated(outline, student.failures, @term)
      }
    }

    invariant every student: Student {
      if (old self).follows(outline, student) {
        @follows(outline, student)
          and @is_between_terms(plan, student.lane)
          and (watches == 0 or notes_holds(held, plan, student, old @term, @term))
      }
    }

    spec held_before = held
    courses_left -= @run_term<credit_digits, room_digits, watches, has_groups>(
      season,
      plan,
      edit held,
    )
    prove watches == 0 or every student: Student {
      if (old self).follows(outline, student) { notes_holds(held, plan, student, old @term, @term) }
    }

    prove every student: Student {
      if courses_left == 0 and (old self).follows(outline, student) {
        has_graduated(outline, student.failures, @term)
      }
    } by {
      dropping_all_is_graduating(self, plan, student)
    }

    // An elective is seldom passed by everyone, so it may be left when they've all graduated.
    is_done = courses_left == 0
      or (has_groups == 1 and courses_left <= plan.elective_count and @unfinished(plan).is_empty())
    season = if season + 1 == plan.timetables.size { 0 } else { season + 1 }
  }

  is_done
}

// Neither `restart` nor `copy_from` sets a course's `to_pass_before` row. So until the course is
// offered, that row is stale: it's an earlier run's, or is empty, as if everyone had passed.
// Setting them all would slow every trial, so this does it only where one might be read too soon.
inline fn Block.begin_run(edit self, plan: Plan) {
  proved require plan.course_count == @course_count
  claim @is_dropped.size == @course_count, @is_dropped.count_of(false) == @course_count
  claim are_pending(@pending, @is_dropped, plan)
  claim every lane in 0..lanes { @is_between_terms(plan, lane) }
  claim every student: Student {
    if (old self).follows(plan.source.outline, student) { @follows(plan.source.outline, student) }
  }

  @pending.clear()
  @pending.grow_to(plan.pages.size, u64.max_value())
  @finished.grow_to(plan.pages.size, 0)
  @is_dropped = proof_only(range_list(0, @course_count).map(_ => false))
  proof all_begin_pending(@pending, @is_dropped, plan)

  // A long wait reads that row of its course after every term, even if the course wasn't offered.
  for at in 0..@long_waits.size {
    invariant @is_like(old self, -1),
      every done in 0..at { @is_forgotten(@long_waits[done].course) }

    @forget_term(@long_waits[at].course)
  }

  // An offering reads that row of each prerequisite that's ahead of it in the lineup. Say that Z
  // needs A or B, and B is ahead of Z but is skipped as out of reach. Then B's stale row could let
  // students into Z who have passed neither.
  if plan.reads_unreached {
    for course in 0..@course_count {
      invariant @is_like(old self, -1), every done in 0..course { @is_forgotten(done) }

      @forget_term(course)
    }
  }

  proof like_blocks_follow_alike(old self, self)
  prove every course in 0..@course_count {
    every lane in 0..lanes {
      not (@standing(course, lane).has_run_out() and eights_of(@long_waits, course, lane) > 0)
    }
  } by {
    finding_eights(@long_waits, course, lane)
  }
}

// Returns how many courses the last of the students have passed.
inline fn Block.run_term<credit_digits, room_digits, watches, has_groups>(
  edit self,
  season: Size,
  plan: Plan,
  edit held: [HeldBack],
) -> Int {
  spec outline = plan.source.outline
  proved require plan.course_count == @course_count, season == rules.season_of(outline, @term)
  proved require plan.most_credits < 1 << credit_digits, plan.highest_limit < 1 << room_digits
  proved require has_groups == 1 or plan.group_counts.size == 0
  proved require @is_dropped.size == @course_count, are_pending(@pending, @is_dropped, plan)
  claim @term == old @term + 1, only_grows(old held, held)
  claim @is_dropped.size == @course_count, are_pending(@pending, @is_dropped, plan)
  claim result == (old @is_dropped).count_of(false) - @is_dropped.count_of(false)
  claim every student: Student {
    if (old self).follows(outline, student) and (old self).is_between_terms(plan, student.lane) {
      @follows(outline, student)
        and @is_between_terms(plan, student.lane)
        and (watches == 0 or notes_holds(held, plan, student, old @term, @term))
    }
  }

  term = Term {
    plan: proof_only(plan),
    number: @term,
    rows: proof_only(@rows),
    is_dropped: proof_only(@is_dropped),
  }

  prove every student: Student {
    if @follows(outline, student) and @is_between_terms(plan, student.lane) { term.suits(student) }
  } by {
    a_follower_suits_the_term(self, term, student)
  }

  busy =
    @take_courses<credit_digits, room_digits, watches, has_groups>(season, plan, edit held, term)
  spec offered = self
  @settle_long_waits()
  spec borrowed = self
  count = @drop_finished(season, plan)
  @term += 1
  @last_terms.raise(busy, u8(@term))

  prove every student: Student {
    if (old self).follows(outline, student) and (old self).is_between_terms(plan, student.lane) {
      @follows(outline, student) and @is_between_terms(plan, student.lane)
    }
  } by {
    a_term_ends(term, student, old self, offered, borrowed, self)
  }

  count
}

inline fn Block.settle_long_waits(edit self) {
  claim every course in 0..@course_count {
    every lane in 0..lanes {
      has_borrowed(
        (old self).standing(course, lane),
        eights_of(old @long_waits, course, lane),
        @standing(course, lane),
        eights_of(@long_waits, course, lane),
      )
    }
  } by {
    finding_eights(old @long_waits, course, lane)
    finding_eights(@long_waits, course, lane)
  }

  for at in 0..@long_waits.size {
    invariant every index, wait in @long_waits {
      wait.course == (old @long_waits)[index].course
        and (index < at or wait == (old @long_waits)[index])
    }

    invariant every done in 0..at {
      every lane in 0..lanes {
        (was, now) = ((old @long_waits)[done], @long_waits[done])
        has_borrowed(
          (old self).standing(was.course, lane),
          eights_in(was.eights, lane),
          @standing(was.course, lane),
          eights_in(now.eights, lane),
        )
      }
    }

    invariant every course in 0..@course_count {
      every lane in 0..lanes {
        @standing(course, lane) == (old self).standing(course, lane)
          or any done in 0..at { (old @long_waits)[done].course == course }
      }
    }

    first_row = rows_per_course * @long_waits[at].course
    @long_waits[at].borrow_eights(edit @rows[first_row..first_row + rows_per_course])
  }
}

// Leaves a course's rows saying that nobody has passed it in this term.
inline fn Block.forget_term(edit self, course: Size) {
  require course < @course_count
  claim has_forgotten(course, old @rows, @rows, @course_count)

  edit own = @rows_of(course)
  own[to_pass_before].set(own[to_pass].loaded())
}

// A student whose low digits ran out in this term hasn't passed, if there are eights to borrow.
inline fn LongWait.borrow_eights(edit self, edit own: [Row]) {
  require own.size == rows_per_course
  claim @course == old @course
  claim every lane in 0..lanes {
    has_borrowed(
      standing(old own, 0, lane),
      eights_in(old @eights, lane),
      standing(own, 0, lane),
      eights_in(@eights, lane),
    )
  }

  borrow = own[to_pass_before].without(own[to_pass]).both(@students)
  if borrow.is_empty() { return }

  own[to_pass].set(own[to_pass].either(borrow))
  @students = count_down(borrow, edit @eights)
}

// Takes one from these students' numbers, and returns everyone who has any left.
inline fn count_down(students: Row, edit digits: [Row; 5]) -> Row {
  proved require every lane in 0..lanes {
    if students.holds(lane) { eights_in(digits, lane) > 0 }
  }

  claim every lane in 0..lanes {
    eights_in(digits, lane) == eights_in(old digits, lane) - Int(students.holds(lane))
      and result.holds(lane) == (eights_in(digits, lane) > 0)
  }

  var borrow = students, with_any = nobody
  for place in 0..5 {
    digits[place] = digits[place].xor(borrow)
    borrow = borrow.both(digits[place])
    with_any = with_any.either(digits[place])
  }

  with_any
}

// Drops the offerings of the courses that everyone has now passed, and returns how many those are.
inline fn Block.drop_finished(edit self, season: Size, plan: Plan) -> Int {
  proved require season < plan.timetables.size, plan.course_count == @course_count
  proved require @is_dropped.size == @course_count, are_pending(@pending, @is_dropped, plan)
  proved require are_within(
    @finished,
    @pending,
    plan.timetables[season].first_page,
    plan.timetables[season].end_page,
  )
  claim are_pending(@pending, @is_dropped, plan),
    drops_only_passed(old @rows, @rows, old @is_dropped, @is_dropped)
  claim result == (old @is_dropped).count_of(false) - @is_dropped.count_of(false)

  timetable = plan.timetables[season]
  spec lineup = plan.source.outline.lineups[season]
  proof { each_course_has_one_turn(plan.source.outline, season) }

  var count = 0
  for at in timetable.first_page..timetable.end_page {
    spec start = page_size * (at - timetable.first_page)

    proof page_has_its_courses(plan.pages[at], plan.source, lineup, start)
    var left = @finished[at]
    spec var next = 0
    while left != 0 {
      invariant 0 <= next <= page_size,
        every k in 0..64 {
          has_bit(left, k) == (k >= next and has_bit(@finished[at], k))
        }

      invariant has_dropped(old self, self, count, plan, lineup, start + next)

      slot = masks.first_set_bit(left)
      course = plan.pages[at].offerings[slot].course()
      prove course == lineup[start + slot], not @is_dropped[course]

      // A long wait may have put someone back.
      if @rows_of(course)[to_pass].is_empty() {
        @drop_course(course, plan)
        count += 1
      }

      left = masks.clear_first_set_bit(left)
      spec next = slot + 1
    }
  }

  count
}

inline fn Block.drop_course(edit self, course: Size, plan: Plan) {
  proved require course < @is_dropped.size,
    @is_dropped.size == plan.course_count,
    plan.course_count == @course_count
  proved require are_pending(@pending, @is_dropped, plan)
  claim @is_dropped == (old @is_dropped).with_item_at(course, true),
    are_pending(@pending, @is_dropped, plan)
  claim has_forgotten(course, old @rows, @rows, @course_count)

  @forget_term(course)
  year = plan.timetables.size
  places = plan.places[course * year..course * year + year]
  clear_places(places, edit @pending)
  proof {
    dropping_clears_its_places(old @pending, @pending, @is_dropped, plan, course, places)
  }

  @is_dropped = proof_only(@is_dropped.with_item_at(course, true))
}

inline fn clear_places(places: [u32], edit pending: [u64]) {
  claim are_cleared(places, old pending, pending)

  for place in places {
    edit word = pending[place / page_size]
    word &= ~(u64(1) << (place % page_size))
  }
}
