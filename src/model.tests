// The plain simulation, which follows one student at a time. It shares nothing with the real one
// but the degree, the random draws and the fields of a Saving, and has to stay that way.
import ./degree { Course, Degree, ElectiveGroup }
import ./luck
import ./saving { Saving }

pub type Model { degree: Degree, lineups: List<List<Int>> }

pub fn Model.new(degree: Degree) -> Model {
  lineups = List.filled_by(degree.seasons.size, season => {
    List
      .filled_by(degree.courses.size, course => course)
      .sorted_by(course => (-chain_end(degree, course, season + 1), course))
  })

  Model { degree, lineups }
}

// Each prerequisite, as the courses that meet it.
pub fn prerequisites(course: Course) -> List<List<Size>> {
  var found = course.needs.map(need => List.filled(1, need))
  for choice in course.needs_one_of { found.push(choice) }
  found
}

// The first term after a course and all that follows from it, if it's started as soon as it can be.
fn chain_end(degree: Degree, course: Int, from_term: Int) -> Int {
  season = from_term % degree.seasons.size
  if not degree.courses[course].taught.has(season)
      or degree.courses[course].credits > degree.seasons[season].credit_limit {
    return chain_end(degree, course, from_term + 1)
  }

  var end = from_term + 1
  for later, details in degree.courses {
    if waits_for(details, course, degree) {
      end = max(end, chain_end(degree, later, from_term + 1))
    }
  }

  end
}

// Whether both may be taken, and `course` is in a prerequisite of `later` that isn't met on
// arrival.
fn waits_for(later: Course, course: Int, degree: Degree) -> Bool {
  is_needed = later.needs.has(course) or later.needs_one_of.any(choice => {
    choice.has(course) and choice.all(option => not degree.courses[option].is_brought)
  })

  is_needed and not is_spared(later, degree) and not is_spared(degree.courses[course], degree)
}

// Whether students bring the course, or all that they need of its group.
pub fn is_spared(course: Course, degree: Degree) -> Bool {
  if course.is_brought { return true }
  group = course.group else return false
  degree.courses.count(other => other.group == group and other.is_brought)
    >= degree.groups[group].count
}

// Is one more than the horizon if the student hasn't graduated by then.
pub fn Model.graduation_term(self, seed: u64, student: Int, horizon: Int) -> Int {
  courses = @degree.courses
  var is_passed = courses.map(course => course.is_brought)
  var attempts = List.filled(courses.size, u8(0))
  for term in 1..=horizon {
    season = (term - 1) % @degree.seasons.size
    var load = List<Int>(), credits = 0
    for at in @lineups[season] {
      course = courses[at]
      if not is_passed[at]
          and course.taught.has(season)
          and course.needs.all(need => is_passed[need])
          and course.needs_one_of.all(choice => choice.any(option => is_passed[option]))
          and not @is_filled(course.group, is_passed, load)
          and credits + course.credits <= @degree.seasons[season].credit_limit {
        load.push(at)
        credits += course.credits
      }
    }

    for at in load {
      attempts[at] += 1
      drawn = luck.draw(seed, courses[at].code, attempts[at], u32(student))
      is_passed[at] = Int(drawn) * 10_000 < (courses[at].pass_rate.units << 32)
    }

    if @has_graduated(is_passed) { return term }
  }

  horizon + 1
}

// The terms of `count` students, whose numbers start at `first`.
pub fn Model.graduation_terms(self, seed: u64, first: Int, count: Size, horizon: Int) -> List<Int> {
  List.filled_by(count, at => @graduation_term(seed, first + at, horizon))
}

fn Model.is_filled(self, group: Size?, is_passed: [Bool], load: [Int]) -> Bool {
  own = group else return false
  var found = 0
  for at, course in @degree.courses {
    if course.group == own and (is_passed[at] or load.has(at)) { found += 1 }
  }

  found >= @degree.groups[own].count
}

fn Model.has_graduated(self, is_passed: [Bool]) -> Bool {
  for at, course in @degree.courses {
    if not is_passed[at] and not @is_filled(course.group, is_passed, []) { return false }
  }

  true
}

// Takes each student's graduation term without a change, and with it.
pub fn plain_saving(before: [Int], after: [Int], horizon: Int) -> Saving {
  gains = List.filled_by(before.size, student => before[student] - after[student])
  Saving {
    students: gains.size,
    terms: gains.sum(),
    squares: gains.sum(gain => gain * gain),
    sooner: gains.count(gain => gain > 0),
    later: gains.count(gain => gain < 0),
    unfinished: after.count(term => term > horizon),
  }
}

// Whether a student could pass every required course and fill every other group, and still not meet
// this prerequisite of the course.
pub fn is_dead_end(
  options: [Size],
  course: Course,
  courses: [Course],
  groups: [ElectiveGroup],
) -> Bool {
  options.all(option => {
    group = courses[option].group else return false
    var others = 0
    for at, other in courses {
      if other.group == group and not options.has(at) { others += 1 }
    }

    course.group != group and others >= groups[group].count
  })
}
