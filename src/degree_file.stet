// Reads a degree from its file. README.md describes the format.
import ./degree { Choice, Course, Degree, ElectiveGroup, Season }
import ./words { Mistake, Names }

pub data BadLine { number: Int, message: Text }

// A line's words, without its comment.
type Entry {
  line_number: Int,
  words: List<Str> = [],
  words_before_last_comma: Size = 0,  // It's 0 if there's no comma.
}

// The parts of a course's line, as they're written.
type CourseFields {
  code: Str,
  credits: Str,
  pass_rate: Str,
  taught: [Str],
  needed: [Str],
  has_comma_after_needs: Bool,
}

type FileNames { seasons: Names, courses: Names, groups: Names }

const term_form = "term NAME CREDIT_LIMIT"
const course_form = "course CODE CREDITS PASS_RATE TERM... [needs CODE...]"
const group_form = "group NAME COUNT of CODE..."

const comment_advice = `"#" starts a comment, so it must begin the line or follow a space or a tab`

const comma_advice = `prerequisites with both a comma and "or" can be read two ways: write`
  + ` "A or B or C" for any one of them, or "A B or C" for A and either of the others`

// Each pass goes through the whole file before the next begins. So of several mistakes, the one
// that's reported is the first that the earliest pass finds.
pub fn parse(text: Str) -> Degree {
  entries = read_entries(text)
  names = read_names(entries)
  var (seasons, courses) = read_seasons_and_courses(entries, names)
  groups = read_groups(entries, names, edit courses)

  // allow(slow-guard): the check is one pass over the courses, as building the degree is.
  Degree.new(seasons, courses, groups)
}

// Fails on a line that might not mean what it seems to. Blank lines are left out.
fn read_entries(text: Str) -> List<Entry> {
  var entries = List<Entry>()
  for index, line in text.trim_prefix("\u{feff}").lines() {
    number = index + 1
    content = without_comment(line) catch mistake {
      fail BadLine { number, message: mistake.message }
    }

    entry = Entry.of(number, content)
    if entry.course_fields() is some(fields) and fields.can_be_read_two_ways() {
      fail BadLine { number, message: comma_advice }
    }

    if not entry.words.is_empty() { entries.push(entry) }
  }

  entries
}

// Fails if a reader could mistake where the line ends, what it has or where its comment starts.
fn without_comment(line: Str) -> Str {
  if line.char_list().any(c => is_line_break(c)) {
    fail Mistake { message: "there's a line break that isn't LF or CR LF" }
  }

  (content, comment) = line.cut('#')
  if content.char_list().any(c => c != '\t' and c.is_unsafe_to_print()) {
    fail Mistake { message: "there's a control character" }
  }

  if comment is not none and content != "" and content[content.size - 1] is not ' ' | '\t' {
    fail Mistake { message: comment_advice }
  }

  content
}

// An editor may start a new line at any of these, so a comment mustn't run on past one.
fn is_line_break(c: Char) -> Bool {
  c is '\n' | '\r' | '\u{b}' | '\u{c}' | '\u{85}' | '\u{2028}' | '\u{2029}'
}

// A comma separates words as a space does.
fn Entry.of(line_number: Int, content: Str) -> Entry {
  var entry = Entry { line_number }
  for between_commas in content.split(',') {
    entry.words_before_last_comma = entry.words.size
    for word in between_commas.words() { entry.words.push(word) }
  }

  entry
}

// Is none unless the line has the form of a course's.
fn Entry.course_fields(self) -> CourseFields? {
  ["course", code, credits, pass_rate, _, ..] = @words else return none

  // The search starts at the terms, since the course's own code may be "needs".
  needs_at = if @words[4..].find("needs") is some(at) { 4 + at } else { @words.size }
  CourseFields {
    code,
    credits,
    pass_rate,
    taught: @words[4..needs_at],
    needed: @words[min(needs_at + 1, @words.size)..],
    has_comma_after_needs: needs_at < @words_before_last_comma,
  }
}

fn CourseFields.can_be_read_two_ways(self) -> Bool { @has_comma_after_needs and @needed.has("or") }

// Names come before the details, since a line may use one that's listed further down. This also
// checks each line's form, which the later passes rely on.
fn read_names(entries: [Entry]) -> FileNames {
  var names = FileNames {
    seasons: Names.new("term"),
    courses: Names.new("course"),
    groups: Names.new("group"),
  }

  for_each_entry(entries, entry => match entry.words {
    ["term", "needs", ..] => fail Mistake { message: "a term can't be named \"needs\"" }
    ["term", name, _] => names.seasons.add(name)
    ["term", ..] => fail Mistake { message: "expected {term_form}" }
    ["course", "or", ..] => fail Mistake { message: "a course can't be named \"or\"" }
    ["course", ..] if entry.course_fields() is some(fields) => names.courses.add(fields.code)
    ["course", ..] => fail Mistake { message: "expected {course_form}" }
    ["group", name, _, "of", _, ..] => names.groups.add(name)
    ["group", ..] => fail Mistake { message: "expected {group_form}" }
    else => fail Mistake {
      message: "expected a line that starts with \"term\", \"course\" or \"group\"",
    }
  })

  names
}

// The courses are all required until the groups have been read.
fn read_seasons_and_courses(entries: [Entry], names: FileNames) -> (List<Season>, List<Course>) {
  var seasons = List<Season>(), courses = List<Course>()
  for_each_entry(entries, entry => {
    if entry.words is ["term", name, limit] {
      seasons.push(Season { name, credit_limit: words.credits(limit) })
    } else if entry.course_fields() is some(fields) {
      courses.push(parse_course(fields, names))
    }
  })

  (seasons, courses)
}

// Also puts each elective in its group.
fn read_groups(entries: [Entry], names: FileNames, edit courses: [Course]) -> List<ElectiveGroup> {
  var groups = List<ElectiveGroup>()
  for_each_entry(entries, entry => {
    ["group", name, count, "of", ..] = entry.words else return
    codes = entry.words[4..]
    for code in codes {
      make_elective(edit courses[names.courses.find(code)], groups.size)
    }

    groups.push(ElectiveGroup { name, count: words.group_count(count, codes.size) })
  })

  groups
}

fn for_each_entry(entries: [Entry], handle: fn(Entry) fails Mistake) {
  for entry in entries {
    handle(entry) catch mistake {
      fail BadLine { number: entry.line_number, message: mistake.message }
    }
  }
}

fn parse_course(fields: CourseFields, names: FileNames) -> Course {
  var course = Course {
    code: fields.code,
    credits: words.credits(fields.credits),
    pass_rate: words.pass_rate(fields.pass_rate),
    taught: names.seasons.find_all(fields.taught),
    needs: [],
  }

  for options in parse_prerequisites(fields.needed, names.courses) {
    // allow(slow-guard): each choice is checked once, as the file is read.
    if options is [need] { course.needs.push(need) } else { course.needs_one_of.push(options) }
  }

  course
}

// Lists the courses that meet each prerequisite. The lists are in the file's order of their first
// courses, and a lone course that's repeated counts once.
fn parse_prerequisites(needed: [Str], course_codes: Names) -> List<List<Size>> {
  if not needed.is_empty() and needed.split_where(word => word == "or").any(run => run.is_empty()) {
    fail Mistake { message: "expected a course on each side of \"or\"" }
  }

  var found = List<List<Size>>()
  for at, word in needed {
    if word == "or" { continue }
    course = course_codes.find(word)
    follows_or = needed.get(at - 1) == "or"
    if (follows_or or needed.get(at + 1) == "or") and needed.count(other => other == word) > 1 {
      fail Mistake { message: "{word} is in a choice, so it can't be named again after \"needs\"" }
    }

    if follows_or { found[found.size - 1].push(course) } else { found.push([course]) }
  }

  found.sort()
  found.dedup()
  found
}

fn make_elective(edit course: Course, group: Size) {
  if course.group is not none {
    fail Mistake { message: "the course {course.code} is listed twice in groups" }
  }

  course.group = group
}
