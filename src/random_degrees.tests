// Random degrees for the tests to try.
import random
import ./degree { Course, Degree, ElectiveGroup, PassRate, Season }
import ./model { is_dead_end }

const pass_rates: List<PassRate> = [100, 100, 95, 80, 80, 66.67, 50, 25]

// Its courses are in any order. Some have no credits, and some don't fit every term. Half of
// the degrees may have choices, and half may have groups.
pub fn random_degree(seed: u64, extra_courses: Size = 0) -> Degree {
  var rng = random.new(seed)
  scale = if rng.below(4) == 0 { 17 } else { 1 }  // This reaches the largest limit, 255.
  seasons = List.filled_by(1 + rng.below(3), at => {
    Season { name: "T{at}", credit_limit: u8(scale * rng.below(16)) }
  })

  var levels = List.filled_by(1 + rng.below(20) + extra_courses, at => at)
  rng.shuffle(edit levels)
  sparseness = 2 + rng.below(10) + extra_courses / 4
  var courses = List<Course>()
  for at, level in levels {
    home = rng.below(seasons.size)
    var taught = List<Size>(), needs = List<Size>()
    for season in 0..seasons.size {
      if season == home or rng.below(2) == 0 { taught.push(season) }
    }

    for other, other_level in levels {
      if other_level < level and rng.below(sparseness) == 0 { needs.push(other) }
    }

    credits = min(u8(scale * rng.below(6)), seasons[home].credit_limit)
    pass_rate = pass_rates[rng.below(pass_rates.size)]
    courses.push(Course { code: "C{at}", credits, pass_rate, taught, needs })
  }

  if rng.below(2) == 0 {
    for edit course in courses { make_choices(edit course, edit rng) }
  }

  if rng.below(2) == 0 { return Degree.new(seasons, courses) }

  groups = make_groups(edit courses, edit rng)
  for at, course in copy courses {
    courses[at].needs =
      course.needs.filter(need => not is_dead_end([need], course, courses, groups))
    courses[at].needs_one_of =
      course.needs_one_of.filter(choice => not is_dead_end(choice, course, courses, groups))
  }

  Degree.new(seasons, courses, groups)
}

// A random degree whose students bring from a few of its courses to all but one that they need.
pub fn random_degree_with_credit(seed: u64, extra_courses: Size = 0) -> Degree {
  degree = random_degree(seed, extra_courses)
  var rng = random.new(~seed), brought = List<Size>()
  rarity = 1 + rng.below(5)
  for at, course in degree.courses {
    is_filled = course.group is some(group)
      and brought.count(other => degree.courses[other].group == group) == degree.groups[group].count
    if not is_filled and rng.below(rarity) == 0 { brought.push(at) }
  }

  rng.shuffle(edit brought)
  degree.with_credit(brought.first_items(degree.passes_needed() - 1))
}

// A random degree whose students bring just enough to fill its first group, which has others too.
pub fn random_degree_with_full_group(seed: u64) -> Degree {
  var rng = random.new(seed)
  loop {
    degree = random_degree(u64(rng.below(1_000_000)))
    count = degree.groups.first()?.count else continue
    var electives = List<Size>()
    for at, course in degree.courses {
      if course.group == 0 { electives.push(at) }
    }

    if count == electives.size or count == degree.passes_needed() { continue }
    rng.shuffle(edit electives)
    return degree.with_credit(electives[..count])
  }
}

// Puts some or all of the courses in up to three groups.
pub fn make_groups(edit courses: [Course], edit rng: random.Rng) -> List<ElectiveGroup> {
  var groups = List<ElectiveGroup>()
  for _ in 0..1 + rng.below(3) {
    rarity = 1 + rng.below(5)
    var size = 0
    for edit course in courses {
      if course.group is not none or rng.below(rarity) > 0 { continue }
      course.group = groups.size
      size += 1
    }

    if size > 0 {
      groups.push(ElectiveGroup { name: "G{groups.size}", count: 1 + rng.below(size) })
    }
  }

  groups
}

// Joins some of a course's prerequisites into choices.
fn make_choices(edit course: Course, edit rng: random.Rng) {
  rng.shuffle(edit course.needs)
  while course.needs.size >= 2 and rng.below(3) > 0 {
    size = 2 + rng.below(min(course.needs.size - 1, 3))
    course.needs_one_of.push(course.needs.split_off(course.needs.size - size))
  }

  course.needs.sort()
  course.needs_one_of.sort()
}
