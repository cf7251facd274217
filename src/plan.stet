// Turns a degree into what the simulation reads: for each season, the courses that are open, in the
// order that students choose them.
import masks
import ./degree { Course }
import ./outline { Outline, out_of_reach }

// Offerings come in pages, so that one word can say which of them to look at.
pub const page_size = 64

// A block has these rows for each course, one course after another.
pub const to_pass = 0         // The students who haven't passed it.
pub const to_pass_before = 1  // The same before this term's results, once it's been offered.
pub const low_failures = 2    // Three digits of how many more times each student will fail.
pub const rows_per_course = 5

// Then it has a row that stays empty, and one for each offering of a page to use for a Join.
pub const spare_rows = 1 + page_size

// `needs` are the rows of the students who lacked each prerequisite when the term began.
pub data Offering { first_row: u32, needs: [u32; 3], credits: u8 }

// Merges a course's third and later prerequisites into one row. `offering` is its bit in the page.
pub data Join { offering: u64, needs: List<u32>, row: u32 }

pub data Page {
  offerings: List<Offering> = [],
  joins: List<Join> = [],
  first_terms: [u8; page_size] = [out_of_reach; page_size],  // Of each offering's course.
}

// The offerings that a student could have reached by this term, counting from 0.
pub inline fn Page.reachable(self, term: u8) -> u64 {
  masks.bitmask_x64(slot => @first_terms[slot] <= term)
}

pub data Timetable { credit_limit: u8, first_page: Size, end_page: Size }

// There's a timetable for each season. Credits are counted in the largest unit that divides every
// course's, so that they have fewer digits.
pub data Plan {
  timetables: List<Timetable>,
  pages: List<Page>,

  // For each course and then each season, the page and slot of its offering, as one number. A
  // season without one repeats another's.
  places: List<u32>,

  most_credits: u8,
  highest_limit: u8,
}

pub fn Plan.of(outline: Outline) -> Plan {
  degree = outline.degree
  unit = credit_unit(degree.courses)
  var timetables = List<Timetable>(), pages = List<Page>()
  for season, details in degree.seasons {
    first_page = pages.size
    choices = outline.choices[season]
    var turns = List.filled(degree.courses.size, choices.size)
    for turn, course in choices { turns[course] = turn }
    for courses in choices.chunks(page_size) { pages.push(Page.of(courses, outline, unit, turns)) }

    credit_limit = details.credit_limit / unit
    timetables.push(Timetable { credit_limit, first_page, end_page: pages.size })
  }

  var most_credits: u8 = 0, highest_limit: u8 = 0
  for course in degree.courses { most_credits = max(most_credits, course.credits / unit) }
  for timetable in timetables { highest_limit = max(highest_limit, timetable.credit_limit) }
  Plan { places: places(outline, timetables), timetables, pages, most_credits, highest_limit }
}

pub fn Offering.course(self) -> Size { @first_row / rows_per_course }

// Has the simulation look at each course from these terms on, which mustn't be later than before.
pub fn Plan.look_from(edit self, first_terms: [u8]) {
  for edit page in @pages {
    for slot, offering in page.offerings { page.first_terms[slot] = first_terms[offering.course()] }
  }
}

pub type NeedRow = Int where 0 <= it < 3

// Which of an offering's rows has the prerequisite at this position in its course's list.
pub fn need_row(position: Size) -> NeedRow { min(position, 2) }

fn credit_unit(courses: [Course]) -> u8 {
  var unit = 0
  for course in courses { unit = unit.gcd(course.credits) }
  if unit == 0 { 1 } else { u8(unit) }
}

// `turns` has each course's position among the season's choices, or their end if it isn't one.
fn Page.of(courses: [Size], outline: Outline, unit: u8, turns: [Int]) -> Page {
  empty_row = u32(rows_per_course * outline.degree.courses.size)
  var page = Page {}
  page.offerings.reserve(courses.size)
  for slot, at in courses {
    course = outline.degree.courses[at]
    var needs = [empty_row; 3]
    for index, need in course.needs.first_items(3) {
      needs[index] = lacking(need, turns[at], turns)
    }

    if course.needs.size > 3 {
      // Joins are made before the page's first offering.
      joined = course.needs[2..].map(need => lacking(need, turns[courses[0]], turns))
      needs[2] = u32(empty_row + 1 + slot)
      page.joins.push(Join { offering: u64(1) << slot, needs: joined, row: needs[2] })
    }

    first_row = u32(rows_per_course * at)
    page.offerings.push(Offering { first_row, needs, credits: course.credits / unit })
    page.first_terms[slot] = outline.first_terms[at]
  }

  page
}

// The row that, at this turn, has the students who hadn't passed a course when the term began.
fn lacking(course: Size, turn: Int, turns: [Int]) -> u32 {
  u32(rows_per_course * course + if turns[course] < turn { to_pass_before } else { to_pass })
}

fn places(outline: Outline, timetables: [Timetable]) -> List<u32> {
  year = timetables.size
  var found = List.filled(outline.degree.courses.size * year, u32(0))
  var is_placed = List.filled(outline.degree.courses.size, false)
  for season, timetable in timetables {
    for position, course in outline.choices[season] {
      place = u32(timetable.first_page * page_size + position)
      if not is_placed[course] { found[course * year..(course + 1) * year].fill(place) }
      found[course * year + season] = place
      is_placed[course] = true
    }
  }

  found
}
