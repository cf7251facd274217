// Turns a degree into what the simulation reads: for each season, the courses that are open, in the
// order that students choose them.
import masks
import ./degree { Course, Degree }

// Offerings come in pages, so that one word can say which of them to look at.
pub const page_size = 64

// A prerequisite is a row of the students who lack it. After a row for each course, there's one
// that stays empty, and then one for each offering of a page to join its other prerequisites in.
pub const spare_rows = 1 + page_size

pub data Offering {
  course: u32,
  needs: [u32; 3],
  next: u32,  // The page and slot of the course's next offering, going round the year.
  credits: u8,
}

// For a course with more than three prerequisites. `offering` is its bit in the page.
pub data Join { offering: u64, needs: List<Size>, row: u32 }

pub data Page {
  offerings: List<Offering> = [],
  joins: List<Join> = [],
  first_terms: [u8; page_size] = [out_of_reach; page_size],  // Of each offering's course.
}

// Later than any term that's simulated.
const out_of_reach: u8 = 255

// The offerings that a student could have reached by this term, counting from 0.
pub inline fn Page.reachable(self, term: u8) -> u64 {
  masks.bitmask_x64(slot => @first_terms[slot] <= term)
}

pub data Timetable { credit_limit: u8, first_page: Size, end_page: Size }

// There's a timetable for each season. Credits are counted in the largest unit that divides every
// course's, so that they have fewer digits.
pub data Plan {
  timetables: List<Timetable>,
  pages: List<Page>,
  most_credits: u8,
  highest_limit: u8,
}

pub fn Plan.of(degree: Degree) -> Plan {
  chains = chain_lengths(degree)
  firsts = first_terms(degree)
  unit = credit_unit(degree.courses)
  var plan = Plan { timetables: [], pages: [], most_credits: 0, highest_limit: 0 }
  for season, details in degree.seasons {
    first_page = plan.pages.size
    for courses in choices(degree, season, chains).chunks(page_size) {
      plan.pages.push(Page.of(courses, degree, firsts, unit))
    }

    credit_limit = details.credit_limit / unit
    plan.timetables.push(Timetable { credit_limit, first_page, end_page: plan.pages.size })
    plan.highest_limit = max(plan.highest_limit, credit_limit)
  }

  for course in degree.courses {
    plan.most_credits = max(plan.most_credits, course.credits / unit)
  }

  link_offerings(edit plan.pages, degree.courses.size)
  plan
}

fn credit_unit(courses: [Course]) -> u8 {
  var unit = 0
  for course in courses { unit = unit.gcd(course.credits) }
  if unit == 0 { 1 } else { u8(unit) }
}

// The most urgent course leaves the longest chain if it's put off. Ties keep the file's order.
fn choices(degree: Degree, season: Size, chains: [List<Int>]) -> List<Size> {
  var courses = List<Size>()
  for at, course in degree.courses {
    if course.is_open(season, degree.seasons) { courses.push(at) }
  }

  if_put_off = chains[(season + 1) % degree.seasons.size]
  courses.sort_by(course => -if_put_off[course])
  courses
}

fn Page.of(courses: [Size], degree: Degree, firsts: [Int], unit: u8) -> Page {
  empty_row = u32(degree.courses.size)
  var page = Page {}
  page.offerings.reserve(courses.size)
  for slot, at in courses {
    course = degree.courses[at]
    var needs = [empty_row; 3]
    for index, need in course.needs.first_items(3) { needs[index] = u32(need) }
    if course.needs.size > 3 {
      needs[2] = u32(empty_row + 1 + slot)
      page.joins.push(Join { offering: u64(1) << slot, needs: course.needs[2..], row: needs[2] })
    }

    page.offerings.push(Offering {
      course: u32(at),
      needs,
      next: 0,
      credits: course.credits / unit,
    })

    page.first_terms[slot] = u8(min(firsts[at], out_of_reach))
  }

  page
}

// The second time round links each course's last offering to its first.
fn link_offerings(edit pages: [Page], course_count: Size) {
  var following = List.filled(course_count, u32(0))
  for _ in 0..2 {
    for page in reverse 0..pages.size {
      for slot in reverse 0..pages[page].offerings.size {
        edit offering = pages[page].offerings[slot]
        offering.next = replace(edit following[offering.course], u32(page * page_size + slot))
      }
    }
  }
}

// For each course, the term when it's taken by a student who never fails or runs out of room,
// counting from 0. Nobody takes it sooner.
fn first_terms(degree: Degree) -> List<Int> {
  var firsts = List.filled(degree.courses.size, 0)
  for at in degree.order {
    course = degree.courses[at]
    var ready = 0
    for need in course.needs { ready = max(ready, firsts[need] + 1) }
    firsts[at] = ready + terms_until_open(course, ready % degree.seasons.size, degree)
  }

  firsts
}

// For each season and course, the terms that it takes from the start of that season to finish the
// course and the longest chain of courses that follow from it. That includes waiting for each to
// be taught, but not failing or running out of room.
fn chain_lengths(degree: Degree) -> List<List<Int>> {
  season_count = degree.seasons.size
  var chains = List.filled(season_count, List.filled(degree.courses.size, 0))
  var longest_after = copy chains
  for at in reverse degree.order {
    course = degree.courses[at]
    for season in 0..season_count {
      own_terms = terms_until_open(course, season, degree) + 1
      chain = own_terms + longest_after[(season + own_terms) % season_count][at]
      chains[season][at] = chain
      for need in course.needs {
        longest_after[season][need] = max(longest_after[season][need], chain)
      }
    }
  }

  chains
}

fn terms_until_open(course: Course, season: Size, degree: Degree) -> Int {
  for wait in 0..degree.seasons.size {
    if course.is_open((season + wait) % degree.seasons.size, degree.seasons) { return wait }
  }

  panic("a degree has no course that's never open")
}
