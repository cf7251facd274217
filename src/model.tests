// The plain simulation, which follows one student at a time, and random degrees to try it on. It
// shares nothing with the real one but the degree and the random draws, and has to stay that way.
import random
import ./degree { Course, Degree, ElectiveGroup, PassRate, Season }
import ./luck

pub type Model { degree: Degree, lineups: List<List<Int>> }

pub fn Model.new(degree: Degree) -> Model {
  lineups = List.filled_by(degree.seasons.size, season => {
    List
      .filled_by(degree.courses.size, course => course)
      .sorted_by(course => (-chain_end(degree, course, season + 1), course))
  })

  Model { degree, lineups }
}

// Each prerequisite, as the courses that meet it.
pub fn prerequisites(course: Course) -> List<List<Size>> {
  var found = course.needs.map(need => List.filled(1, need))
  for choice in course.needs_one_of { found.push(choice) }
  found
}

// The first term after a course and all that follows from it, if it's started as soon as it can be.
fn chain_end(degree: Degree, course: Int, from_term: Int) -> Int {
  season = from_term % degree.seasons.size
  if not degree.courses[course].taught.has(season)
      or degree.courses[course].credits > degree.seasons[season].credit_limit {
    return chain_end(degree, course, from_term + 1)
  }

  var end = from_term + 1
  for later, details in degree.courses {
    if waits_for(details, course, degree) {
      end = max(end, chain_end(degree, later, from_term + 1))
    }
  }

  end
}

// Whether both may be taken, and `course` is in a prerequisite of `later` that isn't met on
// arrival.
fn waits_for(later: Course, course: Int, degree: Degree) -> Bool {
  is_needed = later.needs.has(course) or later.needs_one_of.any(choice => {
    choice.has(course) and choice.all(option => not degree.courses[option].is_brought)
  })

  is_needed and not is_spared(later, degree) and not is_spared(degree.courses[course], degree)
}

// Whether students bring the course, or all that they need of its group.
pub fn is_spared(course: Course, degree: Degree) -> Bool {
  if course.is_brought { return true }
  group = course.group else return false
  degree.courses.count(other => other.group == group and other.is_brought)
    >= degree.groups[group].count
}

// Is one more than the horizon if the student hasn't graduated by then.
pub fn Model.graduation_term(self, seed: u64, student: Int, horizon: Int) -> Int {
  courses = @degree.courses
  var is_passed = courses.map(course => course.is_brought)
  var attempts = List.filled(courses.size, u8(0))
  for term in 1..=horizon {
    season = (term - 1) % @degree.seasons.size
    var load = List<Int>(), credits = 0
    for at in @lineups[season] {
      course = courses[at]
      if not is_passed[at]
          and course.taught.has(season)
          and course.needs.all(need => is_passed[need])
          and course.needs_one_of.all(choice => choice.any(option => is_passed[option]))
          and not @is_filled(course.group, is_passed, load)
          and credits + course.credits <= @degree.seasons[season].credit_limit {
        load.push(at)
        credits += course.credits
      }
    }

    for at in load {
      attempts[at] += 1
      drawn = luck.draw(seed, courses[at].code, attempts[at], u32(student))
      is_passed[at] = Int(drawn) * 10_000 < (courses[at].pass_rate.units << 32)
    }

    if @has_graduated(is_passed) { return term }
  }

  horizon + 1
}

fn Model.is_filled(self, group: Size?, is_passed: [Bool], load: [Int]) -> Bool {
  own = group else return false
  var found = 0
  for at, course in @degree.courses {
    if course.group == own and (is_passed[at] or load.has(at)) { found += 1 }
  }

  found >= @degree.groups[own].count
}

fn Model.has_graduated(self, is_passed: [Bool]) -> Bool {
  for at, course in @degree.courses {
    if not is_passed[at] and not @is_filled(course.group, is_passed, []) { return false }
  }

  true
}

const pass_rates: List<PassRate> = [100, 100, 95, 80, 80, 66.67, 50, 25]

// Its courses are in any order. Some have no credits, and some don't fit every term. Half of
// the degrees may have choices, and half may have groups.
pub fn random_degree(seed: u64, extra_courses: Size = 0) -> Degree {
  var rng = random.new(seed)
  scale = if rng.below(4) == 0 { 17 } else { 1 }  // This reaches the largest limit, 255.
  seasons = List.filled_by(1 + rng.below(3), at => {
    Season { name: "T{at}", credit_limit: u8(scale * rng.below(16)) }
  })

  var levels = List.filled_by(1 + rng.below(20) + extra_courses, at => at)
  rng.shuffle(edit levels)
  sparseness = 2 + rng.below(10) + extra_courses / 4
  var courses = List<Course>()
  for at, level in levels {
    home = rng.below(seasons.size)
    var taught = List<Size>(), needs = List<Size>()
    for season in 0..seasons.size {
      if season == home or rng.below(2) == 0 { taught.push(season) }
    }

    for other, other_level in levels {
      if other_level < level and rng.below(sparseness) == 0 { needs.push(other) }
    }

    credits = min(u8(scale * rng.below(6)), seasons[home].credit_limit)
    pass_rate = pass_rates[rng.below(pass_rates.size)]
    courses.push(Course { code: "C{at}", credits, pass_rate, taught, needs })
  }

  if rng.below(2) == 0 {
    for edit course in courses { make_choices(edit course, edit rng) }
  }

  if rng.below(2) == 0 { return Degree.new(seasons, courses) }

  groups = make_groups(edit courses, edit rng)
  for at, course in copy courses {
    courses[at].needs =
      course.needs.filter(need => not is_dead_end([need], course, courses, groups))
    courses[at].needs_one_of =
      course.needs_one_of.filter(choice => not is_dead_end(choice, course, courses, groups))
  }

  Degree.new(seasons, courses, groups)
}

// A random degree whose students bring from a few of its courses to all but one that they need.
pub fn random_degree_with_credit(seed: u64, extra_courses: Size = 0) -> Degree {
  degree = random_degree(seed, extra_courses)
  var rng = random.new(~seed), brought = List<Size>()
  rarity = 1 + rng.below(5)
  for at, course in degree.courses {
    is_filled = course.group is some(group)
      and brought.count(other => degree.courses[other].group == group) == degree.groups[group].count
    if not is_filled and rng.below(rarity) == 0 { brought.push(at) }
  }

  rng.shuffle(edit brought)
  degree.with_credit(brought.first_items(degree.passes_needed() - 1))
}

// A random degree whose students bring just enough to fill its first group, which has others too.
pub fn random_degree_with_full_group(seed: u64) -> Degree {
  var rng = random.new(seed)
  loop {
    degree = random_degree(u64(rng.below(1_000_000)))
    count = degree.groups.first()?.count else continue
    var electives = List<Size>()
    for at, course in degree.courses {
      if course.group == 0 { electives.push(at) }
    }

    if count == electives.size or count == degree.passes_needed() { continue }
    rng.shuffle(edit electives)
    return degree.with_credit(electives[..count])
  }
}

// Puts some or all of the courses in up to three groups.
pub fn make_groups(edit courses: [Course], edit rng: random.Rng) -> List<ElectiveGroup> {
  var groups = List<ElectiveGroup>()
  for _ in 0..1 + rng.below(3) {
    rarity = 1 + rng.below(5)
    var size = 0
    for edit course in courses {
      if course.group is not none or rng.below(rarity) > 0 { continue }
      course.group = groups.size
      size += 1
    }

    if size > 0 {
      groups.push(ElectiveGroup { name: "G{groups.size}", count: 1 + rng.below(size) })
    }
  }

  groups
}

// Whether a student could pass every required course and fill every other group, and still not meet
// this prerequisite of the course.
pub fn is_dead_end(
  options: [Size],
  course: Course,
  courses: [Course],
  groups: [ElectiveGroup],
) -> Bool {
  options.all(option => {
    group = courses[option].group else return false
    var others = 0
    for at, other in courses {
      if other.group == group and not options.has(at) { others += 1 }
    }

    course.group != group and others >= groups[group].count
  })
}

// Joins some of a course's prerequisites into choices.
fn make_choices(edit course: Course, edit rng: random.Rng) {
  rng.shuffle(edit course.needs)
  while course.needs.size >= 2 and rng.below(3) > 0 {
    size = 2 + rng.below(min(course.needs.size - 1, 3))
    course.needs_one_of.push(course.needs.split_off(course.needs.size - size))
  }

  course.needs.sort()
  course.needs_one_of.sort()
}
