// The changes that a department could make to a degree.
import ./degree { Choice, Course, Degree, ElectiveGroup, PassRate, Season }
import ./luck { Exam }
import ./shortcuts
import ./words { Mistake, Names }

// Courses, seasons and groups are named by their positions in the degree, which no change moves.
pub type Change =
  | offer(course: Size, season: Size)
  | cancel(course: Size, season: Size)
  | move(course: Size, season: Size)
  | allow(credits: u8, season: Size)
  | waive(need: Size, course: Size)
  | demand(need: Size, course: Size)
  | pass(rate: PassRate, course: Size)
  | choose(count: Size, group: Size)

// Rule 5: only a new pass rate alters a course's exam, and even that leaves its draws alone.
pub spec fn exam_after(changes: [Change], course: Size, usual: Exam) -> Exam {
  claim result.code_hash == usual.code_hash

  last = changes.last() else return usual
  before = exam_after(changes[..changes.size - 1], course, usual)
  if last is :pass(rate, own) and own == course { before.with_rate(rate) } else { before }
}

// Something that's true or false of a degree's timetable, limits, prerequisites or groups.
pub type Fact =
  | is_taught(course: Size, season: Size)
  | has_limit(credits: u8, season: Size)
  | is_needed(need: Size, course: Size)
  | has_choice(choice: Choice, course: Size)
  | has_count(count: Size, group: Size)

pub spec fn Fact.holds_in(
  self,
  seasons: [Season],
  courses: [Course],
  groups: [ElectiveGroup],
) -> Bool {
  match self {
    :is_taught(course, season) => course < courses.size and courses[course].taught.has(season)
    :has_limit(credits, season) => season < seasons.size and seasons[season].credit_limit == credits
    :is_needed(need, course) => course < courses.size and courses[course].needs.has(need)
    :has_choice(choice, course) =>
      course < courses.size and courses[course].needs_one_of.has(choice)
    :has_count(count, group) => group < groups.size and groups[group].count == count
  }
}

// The last change that speaks of a fact decides it. If none does, it stays as it was.
pub spec fn Fact.holds_after(self, changes: [Change], usual: Degree) -> Bool {
  last = changes.last() else return @holds_in(usual.seasons, usual.courses, usual.groups)
  match last {
    :offer(course, season) if self == :is_taught(course, season) => true
    :cancel(course, season) if self == :is_taught(course, season) => false
    :move(course, to) if self is :is_taught(own, season) and own == course => season == to
    :allow(limit, season) if self is :has_limit(credits, own) and own == season => credits == limit
    :waive(need, course) if self == :is_needed(need, course) => false
    :demand(need, course) if self == :is_needed(need, course) => true
    :waive(need, course) | :demand(need, course)
      if self is :has_choice(choice, own) and own == course and choice.has(need) => false
    :choose(to, group) if self is :has_count(count, own) and own == group => count == to
    else => @holds_after(changes[..changes.size - 1], usual)
  }
}

// Fails if nobody could finish the changed degree.
pub fn apply(changes: [Change], degree: Degree) -> Degree {
  claim if succeeds { shortcuts.are_versions(degree, result) }
  claim if succeeds {
    every fact: Fact {
      fact.holds_in(result.seasons, result.courses, result.groups)
        == fact.holds_after(changes, degree)
    }
  }

  claim if succeeds {
    every at, course in result.courses {
      Exam.of(course) == exam_after(changes, at, Exam.of(degree.courses[at]))
    }
  }

  claim if succeeds and changes is [:waive(need, course)] {
    shortcuts.only_waives(degree, result, need, course)
  }

  var seasons = copy degree.seasons, courses = copy degree.courses, groups = copy degree.groups
  for done, change in changes {
    // The exams and the facts are as the changes so far have left them.
    invariant every at, course in courses {
      Exam.of(course) == exam_after(changes[..done], at, Exam.of(degree.courses[at]))
    }

    invariant every fact: Fact {
      fact.holds_in(seasons, courses, groups) == fact.holds_after(changes[..done], degree)
    }

    invariant done > 0
      or (seasons == degree.seasons and courses == degree.courses and groups == degree.groups)
    invariant if done == 1 and changes[0] is :waive(need, course) {
      seasons == degree.seasons
        and groups == degree.groups
        and shortcuts.lack_one_need(degree.courses, courses, need, course)
    }

    change.make(edit seasons, edit courses, edit groups)
  }

  // allow(slow-guard): the check is one pass over the courses, as building the degree is.
  Degree.new(seasons, courses, groups)
}

fn Change.make(self, edit seasons: [Season], edit courses: [Course], edit groups: [ElectiveGroup]) {
  claim every at, course in courses {
    course.credits == (old courses)[at].credits and course.group == (old courses)[at].group
  }

  claim every at, course in courses {
    course.code == (old courses)[at].code
      and course.pass_rate
        == if self is :pass(rate, own) and own == at { rate } else { (old courses)[at].pass_rate }
  }

  claim if self is :waive(need, course) {
    seasons == old seasons
      and groups == old groups
      and shortcuts.lack_one_need(old courses, courses, need, course)
  }

  match self {
    :offer(course, season) => courses[course].taught.push_unique(season)
    :cancel(course, season) => courses[course].taught.retain(other => other != season)
    :move(course, season) => courses[course].taught = [season]
    :allow(credits, season) => seasons[season].credit_limit = credits
    :waive(need, course) => {
      courses[course].needs_one_of.retain(choice => not choice.has(need))
      courses[course].needs.retain(other => other != need)
    }
    :demand(need, course) => {
      courses[course].needs_one_of.retain(choice => not choice.has(need))
      courses[course].needs.push_unique(need)
    }
    :pass(rate, course) => courses[course].pass_rate = rate
    :choose(count, group) => groups[group].count = count
  }
}

// Words a change as `parse` reads it.
pub fn Change.describe(self, degree: Degree) -> Text {
  courses = degree.courses
  seasons = degree.seasons
  match self {
    :offer(course, season) => "offer {courses[course].code} in {seasons[season].name}"
    :cancel(course, season) => "cancel {courses[course].code} in {seasons[season].name}"
    :move(course, season) => "move {courses[course].code} to {seasons[season].name}"
    :allow(credits, season) => "allow {credits} credits in {seasons[season].name}"
    :waive(need, course) => "waive {courses[need].code} for {courses[course].code}"
    :demand(need, course) => "require {courses[need].code} for {courses[course].code}"
    :pass(rate, course) => "pass {percent_text(rate)} in {courses[course].code}"
    :choose(count, group) => "choose {count} from {degree.groups[group].name}"
  }
}

pub fn describe_all(changes: [Change], degree: Degree) -> Text {
  changes.map(change => change.describe(degree)).join(", ")
}

pub fn percent_text(rate: PassRate) -> Text { "{rate.text().without_trailing_zeros()}%" }

const forms = [
  "offer COURSE in TERM",
  "cancel COURSE in TERM",
  "move COURSE to TERM",
  "allow N credits in TERM",
  "waive COURSE for COURSE",
  "require COURSE for COURSE",
  "pass N% in COURSE",
  "choose N from GROUP",
]

// Reads changes that are to be made together, with commas between them. It refuses them if nobody
// could finish the degree afterward.
pub fn parse(text: Str, degree: Degree) -> List<Change> {
  var seasons = Names.new("term")
  for season in degree.seasons { seasons.add(season.name) }
  courses = words.course_codes(degree)

  changes = text.split(',').map(sentence => parse_one(sentence, courses, seasons, degree))
  _ = apply(changes, degree) catch flaw { fail Mistake { message: flaw.message() } }
  changes
}

fn parse_one(sentence: Str, courses: Names, seasons: Names, degree: Degree) -> Change {
  match sentence.words().list() {
    ["offer", course, "in", season] => :offer(courses.find(course), seasons.find(season))
    ["cancel", course, "in", season] => :cancel(courses.find(course), seasons.find(season))
    ["move", course, "to", season] => :move(courses.find(course), seasons.find(season))
    ["allow", limit, "credits", "in", season] => :allow(words.credits(limit), seasons.find(season))
    ["waive", need, "for", course] => :waive(courses.find(need), courses.find(course))
    ["require", need, "for", course] => :demand(courses.find(need), courses.find(course))
    ["pass", rate, "in", course] => :pass(words.pass_rate(rate), courses.find(course))
    ["choose", count, "from", group] => parse_choose(count, group, degree)
    else => fail Mistake { message: "expected one of: {forms.join("; ")}" }
  }
}

fn parse_choose(count: Str, name: Str, degree: Degree) -> Change {
  var groups = Names.new("group")
  for group in degree.groups { groups.add(group.name) }

  at = groups.find(name)
  :choose(words.group_count(count, degree.elective_count(at)), at)
}

// The single changes that are worth trying on any degree. None makes it impossible to finish.
pub fn candidates(degree: Degree) -> List<Change> {
  // Any limit that could hold a student back is questioned, if there's a higher one to try.
  claim if any course in degree.courses { course.credits > 0 } {
    every at, season in degree.seasons {
      season.credit_limit == 255 or any change in result {
        change is :allow(limit, own) and own == at and limit > season.credit_limit
      }
    }
  }

  var changes = List<Change>()
  for at, course in degree.courses {
    for season, details in degree.seasons {
      if course.taught.has(season) or not course.fits(details) { continue }
      changes.push(:offer(at, season))
      if course.taught.size == 1 { changes.push(:move(at, season)) }
    }

    // A choice goes by its first written course.
    needs = course.needs + course.needs_one_of.map(choice => choice[0])
    for need in needs.sorted() { changes.push(:waive(need, at)) }
    if course.pass_rate < 100 {
      changes.push(:pass(with_half_the_failures(course.pass_rate), at))
    }
  }

  one_more_course = median_credits(degree.courses)
  for at, season in degree.seasons {
    limit = season.credit_limit.saturating_add(one_more_course)  // No term may allow over 255.
    if limit > season.credit_limit { changes.push(:allow(limit, at)) }
  }

  changes
}

fn with_half_the_failures(rate: PassRate) -> PassRate { (rate + 100).div(2, :up) }

// Leaves out the courses that have no credits, since they take no room.
fn median_credits(courses: [Course]) -> u8 {
  amounts = courses.map(course => course.credits).filter(credits => credits > 0).sorted()
  if amounts.is_empty() { 0 } else { amounts[amounts.size / 2] }
}
