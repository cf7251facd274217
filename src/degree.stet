// A degree's courses and calendar. A Degree only exists if a student could finish it.
import graph { Graph }
import ./rules

pub type Percent = Decimal(2)

// A course that nobody passes would stop everyone from graduating.
pub type PassRate = Percent where 0 < it <= 100

// A part of the academic year, such as fall. A term is one season of one year.
pub data Season { name: Text, credit_limit: u8 }

// A prerequisite that any one of these courses meets. They're in the order that they were written.
pub type Choice = List<Size>
  where it.size >= 2 and every at, course in it { not it[..at].has(course) }

pub data Course {
  code: Text,
  credits: u8,
  pass_rate: PassRate,
  taught: List<Size>,  // Positions in the degree's seasons.
  needs: List<Size>,   // Positions in the degree's courses.

  // These are kept apart from `needs`, which is copied for every change and so has to stay flat.
  needs_one_of: List<Choice> = [],

  // An elective's position in the degree's groups. Other courses are required.
  group: Size? = none,

  is_brought: Bool = false,  // Every student has passed it before the first term.
}

// A student passes just `count` of the courses that are in the group.
pub data ElectiveGroup { name: Text, count: Size }

pub type Flaw =
  | no_courses
  | never_taught(code: Text)
  | never_fits(code: Text)
  | circular(codes: List<Text>)  // Each needs the next, and the last needs the first.
  | dead_end(code: Text, prerequisite: Text)
  | nothing_left
  | overfilled(group: ElectiveGroup, brought: Int)

pub fn Flaw.message(self) -> Text {
  match self {
    :no_courses => "the degree has no courses"
    :never_taught(code) => "{code} is never taught"
    :never_fits(code) => "{code} is over the credit limit of every term when it's taught"
    :circular(codes) => "circular prerequisites: {codes.join(" needs ")} needs {codes[0]}"
    :dead_end(code, prerequisite) =>
      "dead end: {code} needs {prerequisite}, which taking other electives can rule out"
    :nothing_left => "students arrive with nothing left to take"
    :overfilled(group, brought) =>
      "students bring {brought} electives of {group.name}, but may pass only {group.count}"
  }
}

pub type Degree {
  pub readonly seasons: List<Season>,  // Students start in the first.
  pub readonly courses: List<Course>,
  pub readonly groups: List<ElectiveGroup>,
  pub readonly order: List<u32>,  // The courses, each after all that its prerequisites name.
}
  // The courses can be taken one after another, so their prerequisites aren't circular.
  claim lists_all(@order, @courses), follows_prerequisites(@order, @courses)
  claim @seasons.size > 0, @courses.size > 0
  claim every course in @courses {
    every need in course.needs { need < @courses.size }
  }
  claim every course in @courses {
    every choice in course.needs_one_of {
      every option in choice { option < @courses.size }
    }
  }
  claim every course in @courses {
    if course.group is some(group) { group < @groups.size }
  }
  claim every at, group in @groups { 1 <= group.count <= group_size(@courses, at) }
  claim every course in @courses { is_ever_open(course, @seasons) }
  claim every course in @courses { has_no_dead_end(course, @courses, @groups) }
  claim leaves_something(@courses, @groups), overfills_no_group(@courses, @groups)

// Shows that those claims can all be met, which a plan's proof-only source calls for.
pub spec fn smallest_degree() -> Degree {
  Degree {
    seasons: [Season { name: "year", credit_limit: 0 }],
    courses: [Course { code: "A", credits: 0, pass_rate: 100, taught: [0], needs: [] }],
    groups: [],
    order: [0],
  }
}

pub spec fn is_ever_open(course: Course, seasons: [Season]) -> Bool {
  opaque
  any season in course.taught {
    season < seasons.size and course.credits <= seasons[season].credit_limit
  }
}

pub spec fn has_no_dead_end(course: Course, courses: [Course], groups: [ElectiveGroup]) -> Bool {
  opaque
  (every need in course.needs { stays_in_reach(course, [need], courses, groups) })
    and every choice in course.needs_one_of { stays_in_reach(course, choice, courses, groups) }
}

// The prerequisite names a required course, an elective of the course's own group, or so many of
// one group that the rest can't fill it.
pub spec fn stays_in_reach(
  course: Course,
  options: [Size],
  courses: [Course],
  groups: [ElectiveGroup],
) -> Bool {
  opaque
  any option in options {
    option < courses.size
      and if courses[option].group is some(group) {
        course.group == group
          or (group < groups.size
            and group_size(courses, group) - named_in(courses, group, options)
              < groups[group].count)
      } else {
        true
      }
  }
}

pub spec fn named_in(courses: [Course], group: Size, options: [Size]) -> Int {
  options.count(option => option < courses.size and courses[option].group == group)
}

pub spec fn group_size(courses: [Course], group: Size) -> Int {
  courses.count(course => course.group == group)
}

pub spec fn brought_in(courses: [Course], group: Size) -> Int {
  courses.count(course => course.is_brought and course.group == group)
}

// Students arrive with a required course still to pass, or a group still to fill.
pub spec fn leaves_something(courses: [Course], groups: [ElectiveGroup]) -> Bool {
  opaque
  (any course in courses { course.group is none and not course.is_brought })
    or any at, group in groups { brought_in(courses, at) < group.count }
}

pub spec fn overfills_no_group(courses: [Course], groups: [ElectiveGroup]) -> Bool {
  opaque
  every at, group in groups { brought_in(courses, at) <= group.count }
}

pub spec fn is_in_first(count: Int, order: [u32], course: Int) -> Bool {
  count <= order.size and any at in 0..count { order[at] == course }
}

spec fn lists_all(order: [u32], courses: [Course]) -> Bool {
  every course in 0..courses.size { is_in_first(order.size, order, course) }
}

spec fn follows_prerequisites(order: [u32], courses: [Course]) -> Bool {
  every at, course in order {
    course < courses.size
      and (every need in courses[course].needs { is_in_first(at, order, need) })
      and every choice in courses[course].needs_one_of {
        every option in choice { is_in_first(at, order, option) }
      }
  }
}

// Nobody takes a course in a season whose credit limit it's over.
pub fn Course.fits(self, season: Season) -> Bool { @credits <= season.credit_limit }

// Whether a student who has the prerequisites, and nothing else to do, can take it in that season.
pub fn Course.is_open(self, season: Size, seasons: [Season]) -> Bool {
  @taught.has(season) and @fits(seasons[season])
}

// Words a prerequisite as the file does.
pub fn prerequisite_text(options: [Size], courses: [Course]) -> Text {
  options.map(option => courses[option].code).join(" or ")
}

// How many electives each group has.
fn group_sizes(courses: [Course], group_count: Size) -> List<Int> {
  claim result.size == group_count,
    every group, size in result { size == group_size(courses, group) }
  claim every course in courses {
    if course.group is some(group) { group < group_count }
  }

  var sizes = List.filled(group_count, 0)
  for course in courses {
    if course.group is some(group) { sizes[group] += 1 }
  }

  sizes
}

// How many of each group's electives students bring.
fn brought_counts(courses: [Course], group_count: Size) -> List<Int> {
  claim result.size == group_count,
    every group, count in result { count == brought_in(courses, group) }

  var brought = List.filled(group_count, 0)
  for course in courses {
    if course.is_brought and course.group is some(group) { brought[group] += 1 }
  }

  brought
}

pub fn Degree.elective_count(self, group: Size) -> Int {
  group_sizes(@courses, @groups.size)[group]
}

// The count of the course's group, if it's an elective.
pub fn Degree.count_for(self, course: Size) -> Size? { @groups[try @courses[course].group].count }

pub fn Degree.brought(self) -> List<Course> { @courses.filter(course => course.is_brought) }

// For each course, whether students bring it.
pub fn Degree.brought_flags(self) -> List<Bool> {
  claim result == rules.on_arrival(self)

  @courses.map(course => course.is_brought)
}

// For each group, whether the courses that students bring fill it.
pub fn Degree.full_on_arrival(self) -> List<Bool> {
  claim result.size == @groups.size
  claim every at, group in @groups { result[at] == (brought_in(@courses, at) >= group.count) }

  brought = brought_counts(@courses, @groups.size)
  List.filled_by(@groups.size, at => brought[at] == @groups[at].count)
}

// How many courses a graduate has passed.
pub fn Degree.passes_needed(self) -> Int {
  @courses.count(course => course.group is none) + @groups.sum(group => Int(group.count))
}

// The fewest and most credits that the groups' counts allow, whatever the prerequisites say.
pub fn Degree.credit_range(self) -> (Int, Int) {
  required = @credits_in(none).sum()
  var fewest = required, most = required
  for at, group in @groups {
    credits = @credits_in(at).sorted()
    fewest += credits.first_items(group.count).sum()
    most += credits.last_items(group.count).sum()
  }

  (fewest, most)
}

fn Degree.credits_in(self, group: Size?) -> List<Int> {
  @courses.filter(course => course.group == group).map(course => Int(course.credits))
}

pub fn Degree.new(
  take seasons: List<Season>,
  take courses: List<Course>,
  take groups: List<ElectiveGroup> = [],
) -> Degree {
  require courses.all(course => course.taught.all(season => season < seasons.size))
  claim if succeeds {
    result.seasons == seasons and result.courses == courses and result.groups == groups
  }

  sizes = group_sizes(courses, groups.size)
  for at, group in groups {
    if not 1 <= group.count <= sizes[at] { panic("a count is checked as it's read") }
  }

  if courses.is_empty() { fail Flaw.no_courses }
  for course in courses {
    if course.taught.is_empty() { fail Flaw.never_taught(course.code) }
    if not course.taught.any(season => course.is_open(season, seasons)) {
      fail Flaw.never_fits(course.code)
    }
  }

  order = prerequisite_order(courses)
  for at, course in courses {
    invariant every done in 0..at { has_no_dead_end(courses[done], courses, groups) }

    for need in course.needs { refuse_dead_end(course, [need], courses, groups, sizes) }
    for choice in course.needs_one_of { refuse_dead_end(course, choice, courses, groups, sizes) }
  }

  refuse_too_much_credit(courses, groups)
  Degree { seasons, courses, groups, order }
}

// The same degree, for students who also bring these courses.
pub fn Degree.with_credit(self, brought: [Size]) -> Degree {
  claim if succeeds {
    result.seasons == @seasons
      and result.groups == @groups
      and result.courses.size == @courses.size
      and every at, course in @courses {
        result.courses[at] == Course { ..course, is_brought: course.is_brought or brought.has(at) }
      }
  }

  var courses = copy @courses
  for course in brought { courses[course].is_brought = true }

  // allow(slow-guard): the check is one pass over the courses, as building the degree is.
  Degree.new(@seasons, courses, @groups)
}

// Fails if students would graduate on arrival, or bring more of a group than anyone may pass.
fn refuse_too_much_credit(courses: [Course], groups: [ElectiveGroup]) {
  claim succeeds == (leaves_something(courses, groups) and overfills_no_group(courses, groups))

  brought = brought_counts(courses, groups.size)
  var is_any_left = courses.any(course => course.group is none and not course.is_brought)
  for at, group in groups {
    if brought[at] < group.count { is_any_left = true }
  }

  if not is_any_left { fail Flaw.nothing_left }
  for at, group in groups {
    if brought[at] > group.count { fail Flaw.overfilled(group, brought[at]) }
  }
}

// Fails if filling groups could leave a student who still needs the course unable to meet this
// prerequisite of it.
fn refuse_dead_end(
  course: Course,
  options: [Size],
  courses: [Course],
  groups: [ElectiveGroup],
  sizes: [Int],
) {
  proved require every group, size in sizes { size == group_size(courses, group) }
  proved require every option in options { option < courses.size }
  claim if succeeds { stays_in_reach(course, options, courses, groups) }

  for option in options {
    group = courses[option].group else return
    if course.group == group { return }
    unnamed = sizes[group] - options.count(other => courses[other].group == group)
    if unnamed < groups[group].count { return }
  }

  fail Flaw.dead_end(course.code, prerequisite_text(options, courses))
}

fn prerequisite_order(courses: [Course]) -> List<u32> {
  claim if succeeds { lists_all(result, courses) }
  claim if succeeds { follows_prerequisites(result, courses) }

  needs = Graph.from_edges(courses.size, prerequisite_pairs(courses))
    else panic("every prerequisite is a course")
  needs.reverse_toposort() catch cycle {
    fail Flaw.circular(cycle.nodes.map(at => courses[at].code))
  }
}

// Pairs each course with each course that it needs, alone or in a choice.
pub fn prerequisite_pairs(courses: [Course]) -> List<(Int, Int)> {
  claim every at, course in courses {
    every need in course.needs { result.has((at, need)) }
  }

  claim every at, course in courses {
    every choice in course.needs_one_of {
      every option in choice { result.has((at, option)) }
    }
  }

  var pairs = List<(Int, Int)>()
  for at, course in courses {
    add_pairs(at, course.needs, edit pairs)
    for choice in course.needs_one_of { add_pairs(at, choice, edit pairs) }
  }

  pairs
}

fn add_pairs(course: Int, needs: [Size], edit pairs: List<(Int, Int)>) {
  claim every pair in old pairs { pairs.has(pair) }
  claim every need in needs { pairs.has((course, need)) }

  for need in needs { pairs.push((course, need)) }
}
