// Reads a degree from its file. README.md describes the format.
import ./degree { Choice, Course, Degree, ElectiveGroup, Season }
import ./words { Mistake, Names }

pub data BadLine { number: Int, message: Text }

type Entry { line_number: Int, words: List<Text> }

const term_form = "term NAME CREDIT_LIMIT"
const course_form = "course CODE CREDITS PASS_RATE TERM... [needs CODE...]"
const group_form = "group NAME COUNT of CODE..."

const comment_advice = `"#" starts a comment, so it must begin the line or follow a space or a tab`

const comma_advice = `prerequisites with both a comma and "or" can be read two ways: write`
  + ` "A or B or C" for any one of them, or "A B or C" for A and either of the others`

pub fn parse(text: Str) -> Degree {
  entries = split_entries(text)

  // Names come first, since a line may use one that's listed further down.
  var season_names = Names.new("term"), course_codes = Names.new("course")
  var group_names = Names.new("group")
  for_each_entry(entries, line => match line {
    ["term", "needs", ..] => fail Mistake { message: "a term can't be named \"needs\"" }
    ["term", name, _] => season_names.add(name)
    ["course", "or", ..] => fail Mistake { message: "a course can't be named \"or\"" }
    ["course", code, _, _, _, ..] => course_codes.add(code)
    ["group", name, _, "of", _, ..] => group_names.add(name)
    ["term", ..] => fail Mistake { message: "expected {term_form}" }
    ["course", ..] => fail Mistake { message: "expected {course_form}" }
    ["group", ..] => fail Mistake { message: "expected {group_form}" }
    else => fail Mistake {
      message: "expected a line that starts with \"term\", \"course\" or \"group\"",
    }
  })

  var seasons = List<Season>(), courses = List<Course>()
  for_each_entry(entries, line => {
    if line is ["term", name, limit] {
      seasons.push(Season { name, credit_limit: words.credits(limit) })
    } else if line is ["course", ..] {
      courses.push(parse_course(line[1..], season_names, course_codes))
    }
  })

  var groups = List<ElectiveGroup>()
  for_each_entry(entries, line => {
    ["group", name, count, "of", ..] = line else return
    codes = line[4..]
    for code in codes {
      make_elective(edit courses[course_codes.find(code)], groups.size)
    }

    groups.push(ElectiveGroup { name, count: words.group_count(count, codes.size) })
  })

  // allow(slow-guard): the check is one pass over the courses, as building the degree is.
  Degree.new(seasons, courses, groups)
}

// Leaves out comments and blank lines.
fn split_entries(text: Str) -> List<Entry> {
  var entries = List<Entry>()
  for index, line in text.trim_prefix("\u{feff}").lines() {
    if line.char_list().any(c => is_line_break(c)) {
      fail BadLine { number: index + 1, message: "there's a line break that isn't LF or CR LF" }
    }

    (content, comment) = line.cut('#')
    if content.char_list().any(c => c != '\t' and c.is_unsafe_to_print()) {
      fail BadLine { number: index + 1, message: "there's a control character" }
    }

    if comment is not none and content != "" and content[content.size - 1] is not ' ' | '\t' {
      fail BadLine { number: index + 1, message: comment_advice }
    }

    if mixes_comma_and_or(content) { fail BadLine { number: index + 1, message: comma_advice } }

    line_words = split_words(content)
    if not line_words.is_empty() {
      entries.push(Entry { line_number: index + 1, words: line_words })
    }
  }

  entries
}

fn split_words(content: Str) -> List<Text> {
  content.replace(",", " ").words().map(word => copy word)
}

// Whether it's a course's line with both of those after its "needs".
fn mixes_comma_and_or(content: Str) -> Bool {
  (before_last_comma, some(_)) = content.cut_last(',') else return false
  line = split_words(content)
  if line is not ["course", _, _, _, ..] { return false }

  // The search starts at the terms, since the course's own code may be "needs".
  needs_at = 4 + (line[4..].find("needs") else return false)
  needs_at < split_words(before_last_comma).size and line[needs_at..].has("or")
}

// An editor may start a new line at any of these, so a comment mustn't run on past one.
fn is_line_break(c: Char) -> Bool {
  c is '\n' | '\r' | '\u{b}' | '\u{c}' | '\u{85}' | '\u{2028}' | '\u{2029}'
}

fn for_each_entry(entries: [Entry], handle: fn([Str]) fails Mistake) {
  for entry in entries {
    handle(entry.words.map(word => word[..])) catch mistake {
      fail BadLine { number: entry.line_number, message: mistake.message }
    }
  }
}

fn parse_course(fields: [Str], season_names: Names, course_codes: Names) -> Course {
  require fields.size >= 4

  lists = fields[3..]
  (taught, needed) = match lists.find("needs") {
    some(at) => (lists[..at], lists[at + 1..])
    none => (lists, lists[..0])
  }

  var course = Course {
    code: fields[0],
    credits: words.credits(fields[1]),
    pass_rate: words.pass_rate(fields[2]),
    taught: season_names.find_all(taught),
    needs: [],
  }

  for options in parse_prerequisites(needed, course_codes) {
    // allow(slow-guard): each choice is checked once, as the file is read.
    if options is [need] { course.needs.push(need) } else { course.needs_one_of.push(options) }
  }

  course
}

// Lists the courses that meet each prerequisite. The lists are in the file's order of their first
// courses, and a lone course that's repeated counts once.
fn parse_prerequisites(needed: [Str], course_codes: Names) -> List<List<Size>> {
  if not needed.is_empty() and needed.split_where(word => word == "or").any(run => run.is_empty()) {
    fail Mistake { message: "expected a course on each side of \"or\"" }
  }

  var found = List<List<Size>>()
  for at, word in needed {
    if word == "or" { continue }
    course = course_codes.find(word)
    follows_or = needed.get(at - 1) == "or"
    if (follows_or or needed.get(at + 1) == "or") and needed.count(other => other == word) > 1 {
      fail Mistake { message: "{word} is in a choice, so it can't be named again after \"needs\"" }
    }

    if follows_or { found[found.size - 1].push(course) } else { found.push([course]) }
  }

  found.sort()
  found.dedup()
  found
}

fn make_elective(edit course: Course, group: Size) {
  if course.group is not none {
    fail Mistake { message: "the course {course.code} is listed twice in groups" }
  }

  course.group = group
}
