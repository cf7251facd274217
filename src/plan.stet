// Turns a degree into what the simulation reads: for each season, the courses that are open, in the
// order that students choose them.
import masks
import ./degree { Course }
import ./outline { Outline, out_of_reach }

// Offerings come in pages, so that one word can say which of them to look at.
pub const page_size = 64

// A prerequisite is a row of the students who lack it. After a row for each course, there's one
// that stays empty, and then one for each offering of a page to join its other prerequisites in.
pub const spare_rows = 1 + page_size

pub data Offering {
  course: u32,
  needs: [u32; 3],
  next: u32,  // The page and slot of the course's next offering, going round the year.
  credits: u8,
}

// For a course with more than three prerequisites. `offering` is its bit in the page.
pub data Join { offering: u64, needs: List<Size>, row: u32 }

pub data Page {
  offerings: List<Offering> = [],
  joins: List<Join> = [],
  first_terms: [u8; page_size] = [out_of_reach; page_size],  // Of each offering's course.
}

// The offerings that a student could have reached by this term, counting from 0.
pub inline fn Page.reachable(self, term: u8) -> u64 {
  masks.bitmask_x64(slot => @first_terms[slot] <= term)
}

pub data Timetable { credit_limit: u8, first_page: Size, end_page: Size }

// There's a timetable for each season. Credits are counted in the largest unit that divides every
// course's, so that they have fewer digits.
pub data Plan {
  timetables: List<Timetable>,
  pages: List<Page>,
  most_credits: u8,
  highest_limit: u8,
}

pub fn Plan.of(outline: Outline) -> Plan {
  degree = outline.degree
  unit = credit_unit(degree.courses)
  var plan = Plan { timetables: [], pages: [], most_credits: 0, highest_limit: 0 }
  for season, details in degree.seasons {
    first_page = plan.pages.size
    for courses in outline.choices[season].chunks(page_size) {
      plan.pages.push(Page.of(courses, outline, unit))
    }

    credit_limit = details.credit_limit / unit
    plan.timetables.push(Timetable { credit_limit, first_page, end_page: plan.pages.size })
    plan.highest_limit = max(plan.highest_limit, credit_limit)
  }

  for course in degree.courses {
    plan.most_credits = max(plan.most_credits, course.credits / unit)
  }

  link_offerings(edit plan.pages, degree.courses.size)
  plan
}

// Has the simulation look at each course from these terms on, which mustn't be later than before.
pub fn Plan.look_from(edit self, first_terms: [u8]) {
  for edit page in @pages {
    for slot, offering in page.offerings { page.first_terms[slot] = first_terms[offering.course] }
  }
}

pub type NeedRow = Int where 0 <= it < 3

// Which of an offering's rows has the prerequisite at this position in its course's list.
pub fn need_row(position: Size) -> NeedRow { min(position, 2) }

fn credit_unit(courses: [Course]) -> u8 {
  var unit = 0
  for course in courses { unit = unit.gcd(course.credits) }
  if unit == 0 { 1 } else { u8(unit) }
}

fn Page.of(courses: [Size], outline: Outline, unit: u8) -> Page {
  degree = outline.degree
  empty_row = u32(degree.courses.size)
  var page = Page {}
  page.offerings.reserve(courses.size)
  for slot, at in courses {
    course = degree.courses[at]
    var needs = [empty_row; 3]
    for index, need in course.needs.first_items(3) { needs[index] = u32(need) }
    if course.needs.size > 3 {
      needs[2] = u32(empty_row + 1 + slot)
      page.joins.push(Join { offering: u64(1) << slot, needs: course.needs[2..], row: needs[2] })
    }

    page.offerings.push(Offering {
      course: u32(at),
      needs,
      next: 0,
      credits: course.credits / unit,
    })

    page.first_terms[slot] = outline.first_terms[at]
  }

  page
}

// The second time round links each course's last offering to its first.
fn link_offerings(edit pages: [Page], course_count: Size) {
  var following = List.filled(course_count, u32(0))
  for _ in 0..2 {
    for page in reverse 0..pages.size {
      for slot in reverse 0..pages[page].offerings.size {
        edit offering = pages[page].offerings[slot]
        offering.next = replace(edit following[offering.course], u32(page * page_size + slot))
      }
    }
  }
}
