// Turns a degree into what the simulation reads: for each season, an offering of each course in its
// lineup.
part proofs/plan

import masks
import ./degree { Choice, Course }
import ./outline { Outline, out_of_reach }
import ./rules { each_course_has_one_turn, turn_of }

// Offerings come in pages, so that one word can say which of them to look at.
pub const page_size = 64

// A block has these rows for each course, one course after another.
pub const to_pass = 0         // The students who haven't passed it.
pub const to_pass_before = 1  // The same before this term's results, once it's been offered.
pub const low_failures = 2    // Three digits of how many more times each student will fail.
pub const rows_per_course = 5

// Then it has a row that stays empty, and one for each offering of a page to use for a Join.
pub const spare_rows = 1 + page_size

// `needs` are the rows of the students who lacked each prerequisite when the term began.
pub data Offering { first_row: u32, needs: [u32; 3], credits: u8, group: u32? }

// Merges a course's choices, and its third and later single prerequisites, into one row. `offering`
// is its bit in the page.
pub data Join { offering: u64, needs: List<u32>, needs_one_of: List<List<u32>>, row: u32 }

pub data Page {
  offerings: List<Offering> = [],
  joins: List<Join> = [],
  first_terms: [u8; page_size] = [out_of_reach; page_size],  // Of each offering's course.
}

// The offerings that a student could have reached by this term, counting from 0.
pub inline fn Page.reachable(self, term: u8) -> u64 {
  masks.bitmask_x64(slot => @first_terms[slot] <= term)
}

pub data Timetable { credit_limit: u8, first_page: Size, end_page: Size }

// There's a timetable for each season. Credits are counted in the largest unit that divides every
// course's, so that they have fewer digits.
pub type Plan {
  pub readonly timetables: List<Timetable>,
  pub readonly pages: List<Page>,

  // For each course and then each season, the page and slot of its offering, as one number. A
  // season without one repeats another's.
  pub readonly places: List<u32>,

  pub readonly course_groups: List<Size?>,  // For each course, its group if it's an elective.
  pub readonly group_counts: List<Size>,
  pub readonly elective_count: Size,
  pub readonly is_brought: List<Bool>,  // For each course.

  pub readonly course_count: Size,
  pub readonly most_credits: u8,
  pub readonly highest_limit: u8,

  // Whether an offering may read the rows of a prerequisite that's still out of reach, and so isn't
  // being offered. `Block.begin_run` says why those rows need setting first.
  pub readonly reads_unreached: Bool,

  pub readonly source: ProofOnly<Source>,
}
  claim @course_count == @source.outline.degree.courses.size
  claim @timetables.size == @source.outline.degree.seasons.size
  claim @reads_unreached or @source.looks_from == @source.outline.first_terms
  claim @reads_unreached or every course in @source.outline.degree.courses {
    course.needs_one_of.size == 0 and not course.is_brought
  }
  claim @is_brought == rules.on_arrival(@source.outline.degree)
  claim @course_groups.size == @course_count,
    every at, group in @course_groups { group == @source.outline.degree.courses[at].group }
  claim @group_counts.size == @source.outline.degree.groups.size,
    every at, count in @group_counts { count == @source.outline.degree.groups[at].count }
  claim every course in @source.outline.degree.courses {
    course.credits / @source.unit <= @most_credits
  }
  claim every timetable in @timetables { timetable.credit_limit <= @highest_limit }
  claim are_timetables(@timetables, @pages.size, @source.outline, @source.unit)
  claim are_pages(@pages, @timetables, @source)
  claim are_places(@places, @timetables, @source.outline)

// What a plan stands for: an outline, its unit of credit, and when each course is first looked at.
pub spec data Source { outline: Outline, unit: u8, looks_from: List<u8> }
  where unit > 0,
    looks_from.size == outline.degree.courses.size,
    every course in outline.degree.courses { course.credits % unit == 0 },
    every course, term in looks_from { term <= outline.first_terms[course] }

// Shows that there's such a thing, as a proof-only value's type has to.
pub spec fn smallest_source() -> Source {
  Source { outline: outline.smallest_outline(), unit: 1, looks_from: [0] }
}

pub fn Plan.of(outline: Outline) -> Plan {
  claim result.source.outline == outline
  claim result.reads_unreached
    == any course in outline.degree.courses { course.is_brought or course.needs_one_of.size > 0 }

  degree = outline.degree
  unit = credit_unit(degree.courses)
  spec source = Source { outline, unit, looks_from: outline.first_terms }
  var timetables = List<Timetable>(), pages = List<Page>(), all_turns = List<List<Int>>()
  for season, details in degree.seasons {
    invariant timetables.size == season, all_turns.size == season

    first_page = pages.size
    turns = turns_in(season, outline)
    spec earlier = (pages, timetables)
    for at in 0..outline.lineups[season].size.ceil_div(page_size) {
      invariant pages.size == first_page + at,
        every done in 0..first_page { pages[done] == earlier.0[done] }

      pages.push(Page.of(outline, season, page_size * at, unit, turns))
    }

    credit_limit = details.credit_limit / unit
    timetables.push(Timetable { credit_limit, first_page, end_page: pages.size })
    all_turns.push(turns)
  }

  var most_credits: u8 = 0, highest_limit: u8 = 0
  for course in degree.courses { most_credits = max(most_credits, course.credits / unit) }

  for timetable in timetables { highest_limit = max(highest_limit, timetable.credit_limit) }
  Plan {
    places: places(outline, timetables, all_turns),
    timetables,
    pages,
    course_groups: degree.courses.map(course => course.group),
    group_counts: degree.groups.map(group => group.count),
    elective_count: degree.courses.count(course => course.group is not none),
    is_brought: degree.brought_flags(),
    course_count: degree.courses.size,
    most_credits,
    highest_limit,
    reads_unreached: degree.courses.any(course => may_precede_a_prerequisite(course)),
    source: proof_only(source),
  }
}

// Most courses come into reach only after all that they name. But one course of a choice is enough,
// and a course that students bring is in reach from the start. Nobody takes one that they bring, so
// what its offering reads only matters to the proofs, which have every row that's read be right.
fn may_precede_a_prerequisite(course: Course) -> Bool {
  course.is_brought or not course.needs_one_of.is_empty()
}

// Each course's position in the season's lineup, or the lineup's end if it isn't there.
fn turns_in(season: Size, outline: Outline) -> List<Int> {
  claim are_turns(result, outline, season)

  lineup = outline.lineups[season]
  proof each_course_has_one_turn(outline, season)
  var turns = List.filled(outline.degree.courses.size, lineup.size)
  for turn, course in lineup {
    invariant every at, own in turns {
      own == if turn_of(lineup, at) < turn { turn_of(lineup, at) } else { lineup.size }
    }

    turns[course] = turn
  }

  turns
}

pub fn Offering.course(self) -> Size { @first_row / rows_per_course }

// The same plan, but looking at each course from these terms on, if that's earlier. It may then
// look at a course before its prerequisites.
pub fn Plan.looking_from(self, first_terms: [u8]) -> Plan {
  require first_terms.size == @course_count
  claim result.source.outline == @source.outline
  claim every course, term in first_terms { result.source.looks_from[course] <= term }

  spec looks_from = range_list(0, first_terms.size)
    .map(course => min(first_terms[course], @source.looks_from[course]))
  spec source = Source { ..@source, looks_from }
  var pages = copy @pages
  for at, edit page in pages { page.look_from(first_terms) }

  proof { unfold are_pages(@pages, @timetables, @source) }
  prove every season, timetable in @timetables {
    every at in timetable.first_page..timetable.end_page {
      is_page(
        pages[at],
        source,
        source.outline.lineups[season],
        page_size * (at - timetable.first_page),
      )
    }
  }

  Plan { ..self, pages, reads_unreached: true, source: proof_only(source) }
}

fn Page.look_from(edit self, first_terms: [u8]) {
  claim is_brought_forward(self, old self, first_terms)

  for slot, offering in @offerings {
    @first_terms[slot] = min(@first_terms[slot], first_terms[offering.course()])
  }
}

pub type NeedRow = Int where 0 <= it < 3

// Which of an offering's rows has the prerequisite at this position in its course's list.
pub fn need_row(position: Size) -> NeedRow { min(position, 2) }

fn credit_unit(courses: [Course]) -> u8 {
  claim result > 0, every course in courses { course.credits % result == 0 }

  var unit = 0
  for at, course in courses {
    invariant unit >= 0, every done in 0..at { divides(unit, courses[done].credits) }

    unit = unit.gcd(course.credits)
  }

  if unit == 0 { 1 } else { u8(unit) }
}

// The page of a season's lineup that begins at turn `start`.
fn Page.of(outline: Outline, season: Size, start: Size, unit: u8, turns: [Int]) -> Page {
  proved require are_turns(turns, outline, season), start < outline.lineups[season].size
  proved require unit > 0, every course in outline.degree.courses { course.credits % unit == 0 }
  claim is_page(
    result,
    Source { outline, unit, looks_from: outline.first_terms },
    outline.lineups[season],
    start,
  )

  (courses, lineup) = (outline.degree.courses[..], outline.lineups[season][..])
  count = min(page_size, lineup.size - start)
  var page = Page {}
  page.offerings.reserve(count)
  for slot in 0..count {
    invariant page.offerings.size == slot

    // Each slot so far describes its course.
    invariant every done, offering in page.offerings {
      course = lineup[start + done]
      course < courses.size
        and offering.first_row == rows_per_course * course
        and offering.credits == courses[course].credits / unit
        and offering.is_in(courses[course].group)
        and page.first_terms[done] == outline.first_terms[course]
        and are_need_rows(offering.needs, courses, lineup, start, done)
    }

    // It has a join if the course has a choice, or needs more than three others.
    invariant every done in 0..slot {
      not is_joined(courses, lineup, start + done)
        or any join in page.joins { join.row == join_row(courses.size, done) }
    }

    invariant every join in page.joins { is_join(join, courses, lineup, start) }

    at = lineup[start + slot]
    course = courses[at]
    var needs = [u32(rows_per_course * courses.size); 3]
    for index in 0..min(course.needs.size, 3) {
      needs[index] = lacking(course.needs[index], start + slot, turns)
    }

    if course.needs.size > 3 or not course.needs_one_of.is_empty() {
      // Joins are made before the page's first offering.
      joined = course.needs[min(course.needs.size, 2)..].map(need => lacking(need, start, turns))
      needs_one_of =
        course.needs_one_of.map(choice => choice.map(option => lacking(option, start, turns)))
      needs[2] = u32(rows_per_course * courses.size + 1 + slot)
      join = Join { offering: u64(1) << slot, needs: joined, needs_one_of, row: needs[2] }

      page.joins.push(join)
    }

    first_row = u32(rows_per_course * at)
    page.offerings.push(Offering {
      first_row,
      needs,
      credits: course.credits / unit,
      group: if course.group is some(own) { u32(own) } else { none },
    })

    page.first_terms[slot] = outline.first_terms[at]
  }

  page
}

// The row that, at this turn, has the students who hadn't passed a course when the term began.
fn lacking(course: Size, turn: Int, turns: [Int]) -> u32 {
  u32(rows_per_course * course + if turns[course] < turn { to_pass_before } else { to_pass })
}

fn places(outline: Outline, timetables: [Timetable], turns: [List<Int>]) -> List<u32> {
  proved require timetables.size == outline.lineups.size, turns.size == timetables.size
  proved require every season, own in turns { are_turns(own, outline, season) }
  claim are_places(result, timetables, outline)

  year = timetables.size
  var found = List<u32>()
  found.reserve(outline.degree.courses.size * year)
  for course in 0..outline.degree.courses.size {
    invariant found.size == course * year

    add_places(course, outline, timetables, turns, edit found)
  }

  found
}

inline fn add_places(
  course: Size,
  outline: Outline,
  timetables: [Timetable],
  turns: [List<Int>],
  edit found: List<u32>,
) {
  proved require timetables.size == outline.lineups.size, turns.size == timetables.size
  proved require every season, own in turns { are_turns(own, outline, season) }
  spec start = (old found).size
  claim found.size == start + timetables.size, found[..start] == old found
  claim are_places_of(course, found[start..], timetables, outline)

  var home: Size = 0
  while turns[home][course] == outline.lineups[home].size { home += 1 }
  for season in 0..timetables.size {
    invariant found.size == start + season, found[..start] == old found
    invariant every done in 0..season {
      is_place(
        found[start + done],
        course,
        if turn_of(outline.lineups[done], course) < outline.lineups[done].size {
          done
        } else {
          home
        },
        timetables,
        outline,
      )
    }

    own = if turns[season][course] < outline.lineups[season].size { season } else { home }
    found.push(u32(timetables[own].first_page * page_size + turns[own][course]))
  }
}
