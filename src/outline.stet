// What a degree's calendar and prerequisites say about all of its students, whatever their luck.
import ./degree { Course, Degree }

// Later than any term that's simulated.
pub const out_of_reach: u8 = 255

pub type Outline {
  pub readonly degree: Degree,

  // For each season, the courses that are open, in the order that students choose them.
  pub readonly choices: List<List<Size>>,

  // For each course, a term that nobody takes it before, counting from 0.
  pub readonly first_terms: List<u8>,
}
  claim @choices.size == @degree.seasons.size
  claim every season, courses in @choices { lists_open_courses(courses, @degree, season) }

// Has each course once if it's taught in that season and fits its limit, and has no others.
pub spec fn lists_open_courses(choices: [Size], degree: Degree, season: Size) -> Bool {
  season < degree.seasons.size
    and (every course in choices {
      course < degree.courses.size and choices.count_of(course) == 1
    })
    and every at, course in degree.courses {
      choices.has(at)
        == (course.taught.has(season) and course.credits <= degree.seasons[season].credit_limit)
    }
}

pub fn Outline.of(take degree: Degree) -> Outline {
  chains = chain_lengths(degree)
  Outline {
    choices: List.filled_by(degree.seasons.size, season => choices(degree, season, chains)),
    first_terms: first_terms(degree).map(term => u8(min(term, out_of_reach))),
    degree,
  }
}

// How many terms are sure to go the same way in another version of the degree, for a student who
// has the same results in both.
pub fn Outline.terms_shared_with(self, other: Outline) -> Size {
  var shared: Size = out_of_reach
  for at, course in @degree.courses {
    (ours, theirs) = (@first_terms[at], other.first_terms[at])
    if ours != theirs or course.needs != other.degree.courses[at].needs {
      shared = min(shared, min(ours, theirs))
    }
  }

  year = @degree.seasons.size
  for season in 0..year {
    // More courses are in reach each year, so a season that differs once goes on differing.
    terms = List.filled_by(max(shared - season, 0).ceil_div(year), count => season + count * year)
    alike = terms.partition_point(term => @is_alike_in(term, other))
    if terms.get(alike) is some(term) { shared = term }
  }

  shared
}

// Whether both have the same limit in that term, and the same order for the courses in our reach.
fn Outline.is_alike_in(self, term: Size, other: Outline) -> Bool {
  season = term % @degree.seasons.size
  @degree.seasons[season].credit_limit == other.degree.seasons[season].credit_limit
    and @choices[season].filter(course => @first_terms[course] <= term)
      == other.choices[season].filter(course => @first_terms[course] <= term)
}

// The most urgent course leaves the longest chain if it's put off. Ties keep the file's order.
fn choices(degree: Degree, season: Size, chains: [List<Int>]) -> List<Size> {
  require season < degree.seasons.size
  claim lists_open_courses(result, degree, season)

  var courses = List<Size>()
  for at, course in degree.courses {
    if course.is_open(season, degree.seasons) { courses.push(at) }
  }

  if_put_off = chains[(season + 1) % degree.seasons.size]
  courses.sort_by(course => -if_put_off[course])
  courses
}

// For each course, the term when it's taken by a student who never fails or runs out of room,
// counting from 0.
fn first_terms(degree: Degree) -> List<Int> {
  var firsts = List.filled(degree.courses.size, 0)
  for at in degree.order {
    course = degree.courses[at]
    var ready = 0
    for need in course.needs { ready = max(ready, firsts[need] + 1) }
    firsts[at] = ready + terms_until_open(course, ready % degree.seasons.size, degree)
  }

  firsts
}

// For each season and course, the terms that it takes from the start of that season to finish the
// course and the longest chain of courses that follow from it. That includes waiting for each to
// be taught, but not failing or running out of room.
fn chain_lengths(degree: Degree) -> List<List<Int>> {
  season_count = degree.seasons.size
  var chains = List.filled(season_count, List.filled(degree.courses.size, 0))
  var longest_after = copy chains
  for at in reverse degree.order {
    course = degree.courses[at]
    for season in 0..season_count {
      own_terms = terms_until_open(course, season, degree) + 1
      chain = own_terms + longest_after[(season + own_terms) % season_count][at]
      chains[season][at] = chain
      for need in course.needs {
        longest_after[season][need] = max(longest_after[season][need], chain)
      }
    }
  }

  chains
}

fn terms_until_open(course: Course, season: Size, degree: Degree) -> Int {
  for wait in 0..degree.seasons.size {
    if course.is_open((season + wait) % degree.seasons.size, degree.seasons) { return wait }
  }

  panic("a degree has no course that's never open")
}
