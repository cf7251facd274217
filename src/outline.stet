// What a degree's calendar and prerequisites say about all of its students, whatever their luck.
import ./degree { Choice, Course, Degree, is_in_first }
import ./rules
import ./shortcuts

// Later than any term that's simulated.
pub const out_of_reach: u8 = 255

pub type Outline {
  pub readonly degree: Degree,

  // Each season's lineup: the courses that are open in it, with the most urgent first. Students go
  // down it in turn.
  pub readonly lineups: List<List<Size>>,

  // For each course, a term that nobody takes it before, counting from 0.
  pub readonly first_terms: List<u8>,
}
  claim @lineups.size == @degree.seasons.size
  claim every season, courses in @lineups { lists_open_courses(courses, @degree, season) }
  claim @first_terms.size == @degree.courses.size
  claim every course in 0..@first_terms.size { is_safe_first_term(@first_terms, @degree, course) }

pub spec fn smallest_outline() -> Outline {
  Outline { degree: degree.smallest_degree(), lineups: [[0]], first_terms: [0] }
}

pub spec fn is_open_in(course: Course, term: Int, degree: Degree) -> Bool {
  season = max(term, 0) % degree.seasons.size
  course.taught.has(season) and course.credits <= degree.seasons[season].credit_limit
}

// A course's first term isn't before its single prerequisites', and skips no term when the course
// is open and its prerequisites could have been met. It's 0 if students bring the course.
pub spec fn is_safe_first_term(first_terms: [u8], degree: Degree, at: Size) -> Bool {
  opaque

  require at < first_terms.size, at < degree.courses.size

  course = degree.courses[at]
  if course.is_brought {
    first_terms[at] == 0
  } else {
    (every need in course.needs {
      need < first_terms.size and first_terms[need] <= first_terms[at]
    })
      and every term in 0..Int(first_terms[at]) {
        not is_open_in(course, term, degree)
          or (any need in course.needs {
            first_terms[need] >= term and not degree.courses[need].is_brought
          })
          or any choice in course.needs_one_of {
            every option in choice {
              option < first_terms.size
                and first_terms[option] >= term
                and not degree.courses[option].is_brought
            }
          }
      }
  }
}

// Has each course once if it's taught in that season and fits its limit, and has no others.
pub spec fn lists_open_courses(lineup: [Size], degree: Degree, season: Size) -> Bool {
  season < degree.seasons.size
    and (every course in lineup {
      course < degree.courses.size and lineup.count_of(course) == 1
    })
    and every at, course in degree.courses {
      lineup.has(at)
        == (course.taught.has(season) and course.credits <= degree.seasons[season].credit_limit)
    }
}

pub fn Outline.of(take degree: Degree) -> Outline {
  claim result.degree == degree

  chains = chain_lengths(degree)
  Outline {
    lineups: List.filled_by(degree.seasons.size, season => lineup(degree, season, chains)),
    first_terms: first_terms_in_reach(degree),
    degree,
  }
}

// How many terms are sure to go the same way in another version of the degree, for a student who
// has the same results in both.
pub fn Outline.terms_shared_with(self, other: Outline) -> Size {
  proved require shortcuts.are_versions(@degree, other.degree)
  claim result <= out_of_reach, shortcuts.start_alike(self, other, result)

  var shared: Size = out_of_reach
  for at, course in @degree.courses {
    (ours, theirs) = (@first_terms[at], other.first_terms[at])
    changed = other.degree.courses[at]
    if ours != theirs
        or course.needs != changed.needs
        or course.needs_one_of != changed.needs_one_of
        or @degree.count_for(at) != other.degree.count_for(at) {
      shared = min(shared, min(ours, theirs))
    }
  }

  for season in 0..@degree.seasons.size {
    invariant every term in 0..shared {
      if rules.season_of(self, term) < season { shortcuts.offer_the_same(self, other, term) }
    }

    shared = @first_unlike_term(season, shared, other)
  }

  proof shortcuts.same_offers_start_alike(self, other, shared)
  shared
}

// The first term of that season in which the two aren't alike, or `end` if none comes before it.
fn Outline.first_unlike_term(self, season: Size, end: Size, other: Outline) -> Size {
  proved require season < @degree.seasons.size, other.degree.seasons.size == @degree.seasons.size
  proved require end <= out_of_reach
  claim result <= end
  claim every term in 0..result {
    if rules.season_of(self, term) == season { shortcuts.offer_the_same(self, other, term) }
  }

  // More courses are in reach each year, so a season that differs once goes on differing.
  year = @degree.seasons.size
  terms = List.filled_by(max(end - season, 0).ceil_div(year), count => season + count * year)
  alike = terms.partition_point(term => @is_alike_in(term, other))
  first = terms.get(alike) else end
  prove every term in 0..first {
    if rules.season_of(self, term) == season { shortcuts.offer_the_same(self, other, term) }
  } by {
    prove term / year < alike
    seasons_repeat(season, alike - 1, year)
    shortcuts.earlier_years_offer_the_same(self, other, term, terms[alike - 1])
  }

  first
}

// Whether both have the same limit in that term, and the same order for the courses in our reach.
fn Outline.is_alike_in(self, term: Size, other: Outline) -> Bool {
  claim if other.degree.seasons.size == @degree.seasons.size {
    result == shortcuts.offer_the_same(self, other, term)
  }

  season = term % @degree.seasons.size
  @degree.seasons[season].credit_limit == other.degree.seasons[season].credit_limit
    and @lineups[season].filter(course => @first_terms[course] <= term)
      == other.lineups[season].filter(course => @first_terms[course] <= term)
}

// The most urgent course leaves the longest chain if it's put off. Ties keep the file's order.
fn lineup(degree: Degree, season: Size, chains: [List<Int>]) -> List<Size> {
  require season < degree.seasons.size
  claim lists_open_courses(result, degree, season)

  var courses = List<Size>()
  for at, course in degree.courses {
    if course.is_open(season, degree.seasons) { courses.push(at) }
  }

  if_put_off = chains[(season + 1) % degree.seasons.size]
  courses.sort_by(course => -if_put_off[course])
  courses
}

fn first_terms_in_reach(degree: Degree) -> List<u8> {
  claim result.size == degree.courses.size
  claim every course in 0..result.size { is_safe_first_term(result, degree, course) }

  exact = first_terms(degree)
  capped = exact.map(term => u8(term.clamp(0, out_of_reach)))

  capped
}

// It's the first term when the course is open and its prerequisites can have been met.
spec fn is_first_term(firsts: [Int], degree: Degree, at: Size) -> Bool {
  opaque

  require at < degree.courses.size, firsts.size == degree.courses.size

  course = degree.courses[at]
  if course.is_brought { return firsts[at] == -1 }
  firsts[at] >= 0
    and is_open_in(course, firsts[at], degree)
    and (every need in course.needs { firsts[need] < firsts[at] })
    and (every choice in course.needs_one_of {
      any option in choice { firsts[option] < firsts[at] }
    })
    and every term in 0..firsts[at] {
      not is_open_in(course, term, degree)
        or (any need in course.needs { firsts[need] >= term })
        or any choice in course.needs_one_of {
          every option in choice { firsts[option] >= term }
        }
    }
}

// For each course, the term when it's taken by a student who never fails or runs out of room,
// counting from 0. One that students bring was passed in term -1.
fn first_terms(degree: Degree) -> List<Int> {
  claim result.size == degree.courses.size
  claim every course in 0..result.size { is_first_term(result, degree, course) }

  var firsts = List.filled(degree.courses.size, 0)
  for done, at in degree.order {
    invariant every earlier in 0..done { is_first_term(firsts, degree, degree.order[earlier]) }

    spec before = firsts
    course = degree.courses[at]
    if course.is_brought {
      firsts[at] = -1
      continue
    }

    var ready = 0
    for index, need in course.needs {
      invariant ready >= 0, every i in 0..index { firsts[course.needs[i]] < ready }
      invariant ready == 0 or any other in course.needs { firsts[other] + 1 == ready }

      ready = max(ready, firsts[need] + 1)
    }

    spec after_needs = ready
    for index, choice in course.needs_one_of {
      invariant ready >= after_needs
      invariant every i in 0..index {
        any option in course.needs_one_of[i] { firsts[option] < ready }
      }

      invariant ready == after_needs or any other in course.needs_one_of {
        every option in other { firsts[option] + 1 >= ready }
      }

      ready = max(ready, earliest(choice, firsts) + 1)
    }

    firsts[at] = next_open_term(course, ready, degree)

    // The order isn't claimed to be free of repeats, but a repeat would change nothing.
    prove if is_in_first(done, degree.order, at) { firsts == before }
  }

  firsts
}

fn earliest(choice: Choice, firsts: [Int]) -> Int {
  claim every option in choice { option < firsts.size and result <= firsts[option] }
  claim any option in choice { option < firsts.size and result == firsts[option] }

  var first = firsts[choice[0]]
  for option in choice { first = min(first, firsts[option]) }
  first
}

fn next_open_term(course: Course, from: Size, degree: Degree) -> Int {
  claim result >= from, is_open_in(course, result, degree)
  claim every term in from..result { not is_open_in(course, term, degree) }

  year = degree.seasons.size
  wait = terms_until_open(course, from % year, degree)
  prove every term in from..from + wait + 1 {
    is_open_in(course, term, degree) == is_open_in(course, from % year + term - from, degree)
  }

  from + wait
}

proof fn seasons_repeat(term: Int, years: Int, year: Int) {
  require term >= 0, years >= 0, year > 0
  claim (term + years * year) % year == term % year
}

// For each season and course, the terms that it takes from the start of that season to finish the
// course and the longest chain of courses that follow from it. That includes waiting for each to
// be taught, but not failing or running out of room. A chain runs through every course of a choice.
// It leaves out the courses that students bring, the prerequisites that those meet, and the
// electives of any group that they fill.
fn chain_lengths(degree: Degree) -> List<List<Int>> {
  season_count = degree.seasons.size
  is_full = degree.full_on_arrival()
  var chains = List.filled(season_count, List.filled(degree.courses.size, 0))
  var longest_after = copy chains
  for at in reverse degree.order {
    course = degree.courses[at]
    if course.is_brought or (course.group is some(group) and is_full[group]) { continue }
    for season in 0..season_count {
      own_terms = terms_until_open(course, season, degree) + 1
      chain = own_terms + longest_after[(season + own_terms) % season_count][at]
      chains[season][at] = chain
      for need in course.needs {
        longest_after[season][need] = max(longest_after[season][need], chain)
      }

      for choice in course.needs_one_of {
        if choice.any(option => degree.courses[option].is_brought) { continue }
        for option in choice {
          longest_after[season][option] = max(longest_after[season][option], chain)
        }
      }
    }
  }

  chains
}

fn terms_until_open(course: Course, season: Size, degree: Degree) -> Int {
  claim result >= 0, is_open_in(course, season + result, degree)
  claim every term in season..season + result { not is_open_in(course, term, degree) }

  for wait in 0..degree.seasons.size {
    if course.is_open((season + wait) % degree.seasons.size, degree.seasons) { return wait }
  }

  panic("a degree has no course that's never open")
}
