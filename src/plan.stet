// Turns a degree into what the simulation reads: for each season, the courses that are open, in the
// order that students choose them, with their prerequisites as bit masks.
import ./degree { Course, Degree }
import ./luck { Exam }

// A set of courses is a bit mask of several bytes, with eight courses to a byte. This is one byte.
pub data MaskByte { index: Size, bits: u8 }

pub fn MaskByte.of(course: Size) -> MaskByte {
  MaskByte { index: course >> 3, bits: u8(1) << (course & 7) }
}

pub data Offering { course: Size, credits: u8, needs: List<MaskByte> }
pub data Timetable { credit_limit: u8, offerings: List<Offering> }

// There's an exam for each course, and a timetable for each season.
pub data Plan { exams: List<Exam>, timetables: List<Timetable> }

pub fn Plan.of(degree: Degree) -> Plan {
  chains = chain_lengths(degree)
  Plan {
    exams: degree.courses.map(course => Exam.of(course)),
    timetables: List.filled_by(degree.seasons.size, season => timetable(degree, season, chains)),
  }
}

fn timetable(degree: Degree, season: Size, chains: [List<Int>]) -> Timetable {
  var offerings = List<Offering>()
  for at, course in degree.courses {
    if course.is_open(season, degree.seasons) {
      offerings.push(Offering { course: at, credits: course.credits, needs: mask(course.needs) })
    }
  }

  // The most urgent course leaves the longest chain if it's put off. Ties keep the file's order.
  next_season = (season + 1) % degree.seasons.size
  offerings.sort_by(offering => -chains[offering.course][next_season])
  Timetable { credit_limit: degree.seasons[season].credit_limit, offerings }
}

// Leaves out the bytes that are zero.
fn mask(courses: [Size]) -> List<MaskByte> {
  var bytes = List<MaskByte>()
  for course in courses {
    bit = MaskByte.of(course)
    match bytes.find_where(byte => byte.index == bit.index) {
      some(at) => bytes[at].bits |= bit.bits
      none => bytes.push(bit)
    }
  }

  bytes
}

// For each course and season, the terms that it takes from the start of that season to finish the
// course and the longest chain of courses that follow from it. That includes waiting for each to
// be taught, but not failing or running out of room.
fn chain_lengths(degree: Degree) -> List<List<Int>> {
  season_count = degree.seasons.size
  var chains = List.filled(degree.courses.size, List.filled(season_count, 0))
  var longest_after = copy chains
  for at in reverse degree.order {
    course = degree.courses[at]
    for season in 0..season_count {
      own_terms = terms_until_open(course, season, degree) + 1
      chain = own_terms + longest_after[at][(season + own_terms) % season_count]
      chains[at][season] = chain
      for need in course.needs {
        longest_after[need][season] = max(longest_after[need][season], chain)
      }
    }
  }

  chains
}

fn terms_until_open(course: Course, season: Size, degree: Degree) -> Int {
  for wait in 0..degree.seasons.size {
    if course.is_open((season + wait) % degree.seasons.size, degree.seasons) { return wait }
  }

  panic("a degree has no course that's never open")
}
