// Words the results for a department to read.
import unicode
import ./block { Attempt }
import ./change { Change, percent_text }
import ./cohort { Cohort, Graduations }
import ./degree { Course, Degree, prerequisite_text }
import ./ranking { Bottleneck, Outcome }
import ./saving { Saving }

const longest_bar = 40

// What the degree's terms are called.
fn term_noun(degree: Degree) -> Str {
  if degree.seasons.size == 2 { "semester" } else { "term" }
}

fn counted(count: Int, noun: Str) -> Text {
  "{count.with_commas()} {noun}{if count == 1 { "" } else { "s" }}"
}

fn share(part: Int, whole: Int) -> Text { "{(100.0 * F64(part) / F64(whole)).to_fixed(1)}%" }

fn mean_text(saving: Saving) -> Text { saving.mean().to_fixed(3) }
fn margin_text(saving: Saving) -> Text { saving.margin()?.to_fixed(3) else "?" }

fn brought_credits(degree: Degree) -> Int { degree.brought().sum(course => Int(course.credits)) }

pub fn arrival(degree: Degree) -> Text {
  codes = degree.brought().map(course => course.code).join(", ")
  "Students arrive with {counted(brought_credits(degree), "credit")}: {codes}.\n"
}

pub fn heading(degree: Degree, cohort: Cohort) -> Text {
  courses = counted(degree.courses.size, "course")
  (fewest, most) = degree.credit_range()
  credits = if fewest == most {
    counted(most, "credit")
  } else {
    "{fewest.with_commas()} to {most.with_commas()} credits"
  }

  "{courses}, {credits}. Simulated {counted(cohort.size, "student")} with seed {cohort.seed}.\n"
    + offerings_over_the_limit(degree)
}

fn offerings_over_the_limit(degree: Degree) -> Text {
  var text = ""
  for course in degree.courses {
    for at, season in degree.seasons {
      if course.fits(season) or not course.taught.has(at) { continue }
      credits = counted(course.credits, "credit")
      text.add("{course.code} can't be taken in {season.name}: ")
      text.add("it has {credits}, and the limit is {season.credit_limit}.\n")
    }
  }

  text
}

pub fn time_to_graduate(degree: Degree, graduations: Graduations) -> Text {
  noun = term_noun(degree)
  years = graduations.mean() / F64(degree.seasons.size)
  var text = "Time to graduate\n"
  text.add("Mean {graduations.mean().to_fixed(2)} {noun}s ({years.to_fixed(2)} years), ")
  text.add("median {term_label(graduations, graduations.percentile(50))}, ")
  text.add("90th percentile {term_label(graduations, graduations.percentile(90))}.\n")
  if graduations.unfinished() > 0 {
    unfinished = counted(graduations.unfinished(), "student")
    horizon = graduations.horizon()
    text.add("{unfinished} hadn't graduated after {counted(horizon, noun)}. They count as ")
    text.add("{horizon + 1}, so the mean is too low and savings may be missed.\n")
  }

  "{text}\n{histogram(noun, graduations)}"
}

fn term_label(graduations: Graduations, term: Int) -> Text {
  if term > graduations.horizon() { "over {graduations.horizon()}" } else { "{term}" }
}

// The slowest 1% or less share the last row.
fn histogram(noun: Str, graduations: Graduations) -> Text {
  first = graduations.by_term.find_where(count => count > 0) else panic("a cohort isn't empty")
  last = graduations.percentile(99)
  var bars = List<(Text, Int)>()
  for term in first..=last {
    bars.push((term_label(graduations, term), graduations.by_term[term]))
  }

  slowest = graduations.by_term[last + 1..].sum()
  if slowest > 0 { bars.push(("over {last}", slowest)) }

  tallest = bars.map(((_, count)) => count).max() else panic("there's a bar for the first term")
  var rows: List<List<Text>> = [["{noun}s", "students", "so far"]], so_far = 0
  for (label, count) in bars {
    so_far += count
    var row: List<Text> = [label, count.with_commas(), share(so_far, graduations.students())]
    if count > 0 {
      row.push("#".repeat((longest_bar * count).ceil_div(tallest)))
    }

    rows.push(row)
  }

  unicode.format_table(rows, [:right, :right, :right])
}

pub fn bottlenecks(degree: Degree, worst: [Bottleneck]) -> Text {
  if worst.is_empty() {
    return "No one course's timetable or failures delay graduation.\n"
      + "Courses that cause the same delay hide each other, so change them together in one --try.\n"
  }

  var rows: List<List<Text>> = [["course", "taught", "pass", "timetable", "failing", "both", "+/-"]]
  for bottleneck in worst {
    course = degree.courses[bottleneck.course]
    rows.push([
      course.code,
      when_taught(course, degree),
      percent_text(course.pass_rate),
      mean_text(bottleneck.timetable),
      mean_text(bottleneck.failing),
      mean_text(bottleneck.both),
      margin_text(bottleneck.both),
    ])
  }

  columns = unicode.format_table(rows, [:left, :left, :right, :right, :right, :right, :right])
  "Courses that cost the most {term_noun(degree)}s per student\n\n{columns}"
}

pub fn best_changes(degree: Degree, outcomes: [Outcome]) -> Text {
  if outcomes.is_empty() {
    return "None of the single changes that were tried saves time.\n"
  }

  "Changes that would save the most {term_noun(degree)}s per student\n\n{savings(degree, outcomes)}"
}

pub fn proposals(degree: Degree, outcomes: [Outcome]) -> Text {
  var text =
    "Your changes, by {term_noun(degree)}s saved per student\n\n{savings(degree, outcomes)}"
  for outcome in outcomes {
    if outcome.saving.unfinished == 0 { continue }
    proposal = change.describe_all(outcome.changes, degree)
    students = counted(outcome.saving.unfinished, "student")
    text.add("With \"{proposal}\", {students} hadn't graduated when the simulation stopped.\n")
  }

  text
}

fn savings(degree: Degree, outcomes: [Outcome]) -> Text {
  var rows: List<List<Text>> = [["change", "now", "saved", "+/-", "sooner", "later"]]
  for outcome in outcomes {
    saving = outcome.saving
    rows.push([
      change.describe_all(outcome.changes, degree),
      outcome.changes.map(each_change => what_it_replaces(each_change, degree)).join(", "),
      mean_text(saving),
      margin_text(saving),
      share(saving.sooner, saving.students),
      share(saving.later, saving.students),
    ])
  }

  unicode.format_table(rows, [:left, :left, :right, :right, :right, :right])
}

fn what_it_replaces(proposed: Change, degree: Degree) -> Text {
  match proposed {
    :offer(course, _) | :cancel(course, _) | :move(course, _) =>
      when_taught(degree.courses[course], degree)
    :allow(_, season) => counted(degree.seasons[season].credit_limit, "credit")
    :waive(need, course) | :demand(need, course) => how_needed(need, degree.courses[course], degree)
    :pass(_, course) => percent_text(degree.courses[course].pass_rate)
    :choose(_, group) => "{degree.groups[group].count} of {degree.elective_count(group)}"
  }
}

fn how_needed(need: Size, course: Course, degree: Degree) -> Text {
  if course.needs.has(need) { return "needed" }
  choice = course.needs_one_of.first_where(options => options.has(need)) else return "not needed"
  prerequisite_text(choice, degree.courses)
}

fn when_taught(course: Course, degree: Degree) -> Text {
  if course.taught.size == degree.seasons.size { return "every term" }
  "{course.taught.map(season => degree.seasons[season].name).join(" and ")} only"
}

pub fn transcript(title: Str, degree: Degree, terms: [List<Attempt>]) -> Text {
  var rows: List<List<Text>> = [["year", "term", "earned", "courses"]]
  var earned = brought_credits(degree), passes = degree.brought().size
  for term, load in terms {
    var codes = List<Text>()
    for attempt in load {
      course = degree.courses[attempt.course]
      if attempt.is_passed {
        codes.push(course.code)
        earned += course.credits
        passes += 1
      } else {
        codes.push("{course.code} (failed)")
      }
    }

    rows.push([
      "{term / degree.seasons.size + 1}",
      degree.seasons[term % degree.seasons.size].name,
      "{earned}",
      if codes.is_empty() { "-" } else { codes.join(", ") },
    ])
  }

  result = if passes == degree.passes_needed() { "graduates" } else { "hasn't graduated" }
  columns = unicode.format_table(rows, [:right, :left, :right])
  "{title} {result} after {counted(terms.size, term_noun(degree))}\n\n{columns}"
}
