// Words the results for a department to read.
import unicode
import ./cohort { Cohort, Graduations }
import ./degree { Degree }

const longest_bar = 40

// What the degree's terms are called.
fn term_noun(degree: Degree) -> Str {
  if degree.seasons.size == 2 { "semester" } else { "term" }
}

fn counted(count: Int, noun: Str) -> Text {
  "{count.with_commas()} {noun}{if count == 1 { "" } else { "s" }}"
}

fn share(part: Int, whole: Int) -> Text { "{(100.0 * F64(part) / F64(whole)).to_fixed(1)}%" }

pub fn heading(degree: Degree, cohort: Cohort) -> Text {
  courses = counted(degree.courses.size, "course")
  credits = counted(degree.courses.sum(course => Int(course.credits)), "credit")
  "{courses}, {credits}. Simulated {counted(cohort.size, "student")} with seed {cohort.seed}.\n"
}

pub fn time_to_graduate(degree: Degree, graduations: Graduations) -> Text {
  noun = term_noun(degree)
  years = graduations.mean() / F64(degree.seasons.size)
  var text = "Time to graduate\n"
  text.add("Mean {graduations.mean().to_fixed(2)} {noun}s ({years.to_fixed(2)} years), ")
  text.add("median {term_label(graduations, graduations.percentile(50))}, ")
  text.add("90th percentile {term_label(graduations, graduations.percentile(90))}.\n")
  if graduations.unfinished() > 0 {
    unfinished = counted(graduations.unfinished(), "student")
    horizon = graduations.horizon()
    text.add("{unfinished} hadn't graduated after {counted(horizon, noun)}. They count as ")
    text.add("{horizon + 1}, so the mean is too low and savings may be missed.\n")
  }

  "{text}\n{histogram(noun, graduations)}"
}

fn term_label(graduations: Graduations, term: Int) -> Text {
  if term > graduations.horizon() { "over {graduations.horizon()}" } else { "{term}" }
}

// The slowest 1% or less share the last row.
fn histogram(noun: Str, graduations: Graduations) -> Text {
  first = graduations.by_term.find_where(count => count > 0) else panic("a cohort isn't empty")
  last = graduations.percentile(99)
  var bars = List<(Text, Int)>()
  for term in first..=last {
    bars.push((term_label(graduations, term), graduations.by_term[term]))
  }

  slowest = graduations.by_term[last + 1..].sum()
  if slowest > 0 { bars.push(("over {last}", slowest)) }

  tallest = bars.map(((_, count)) => count).max() else panic("there's a bar for the first term")
  var rows: List<List<Text>> = [["{noun}s", "students", "so far"]], so_far = 0
  for (label, count) in bars {
    so_far += count
    var row: List<Text> = [label, count.with_commas(), share(so_far, graduations.students())]
    if count > 0 {
      row.push("#".repeat((longest_bar * count).ceil_div(tallest)))
    }

    rows.push(row)
  }

  unicode.format_table(rows, [:right, :right, :right])
}
