import random
import ./degree { Flaw }
import ./model { prerequisites }
import ./random_degrees { random_degree }
import ./written_degrees { alike, degree_text, with_needs }

fn complaint(text: Str) -> Text {
  _ = parse(text) catch e {
    return match e {
      BadLine(line) => "{line.number}: {line.message}"
      Flaw(flaw) => flaw.message()
    }
  }

  "accepted"
}

fn course_complaint(fields: Str) -> Text { complaint(degree_text(["fall 15"], [fields])) }

test "reads every part of the format" {
  found = parse(
    "\u{feff}# A comment.\r\nterm fall 15\r\n\r\n"
      + "course B\t4  72.5% spring, fall spring needs A,A  # Repeats count once.\n"
      + "course A 0 100% spring\nterm spring 255"
  )

  expect found.seasons
    == [Season { name: "fall", credit_limit: 15 }, Season { name: "spring", credit_limit: 255 }]
  expect found.courses == [
    Course { code: "B", credits: 4, pass_rate: 72.5, taught: [0, 1], needs: [1] },
    Course { code: "A", credits: 0, pass_rate: 100, taught: [1], needs: [] },
  ]
}

test complaint {
  ""                         => "the degree has no courses"
  "\nsemester fall 15"       => "2: expected a line that starts with \"term\", \"course\" or \"group\""
  "term fall"                => "1: expected term NAME CREDIT_LIMIT"
  "term fall 15 18"          => "1: expected term NAME CREDIT_LIMIT"
  "term needs 15"            => "1: a term can't be named \"needs\""
  "term fall 1\nterm fall 2" => "2: the term fall is listed twice"
  "term fall 256"            => "1: expected a whole number of credits from 0 to 255, not \"256\""
  "term fa\u{1b}ll 15"       => "1: there's a control character"
}

test course_complaint {
  "A 3 0.01% fall"       => "accepted"
  "A 3 80%"              => "2: expected course CODE CREDITS PASS_RATE TERM... [needs CODE...]"
  "A -1 80% fall"        => "2: expected a whole number of credits from 0 to 255, not \"-1\""
  "A 7.5 80% fall"       => "2: expected a whole number of credits from 0 to 255, not \"7.5\""
  "A 3 0.8 fall"         => "2: expected a pass rate from 0.01% to 100% with up to two decimal places, not \"0.8\""
  "A 3 0% fall"          => "2: expected a pass rate from 0.01% to 100% with up to two decimal places, not \"0%\""
  "A 3 100.01% fall"     => "2: expected a pass rate from 0.01% to 100% with up to two decimal places, not \"100.01%\""
  "A 3 80% autumn"       => "2: there's no term named \"autumn\""
  "A 3 80% fall needs B" => "2: there's no course named \"B\""
  "A 3 80% fall needs A" => "circular prerequisites: A needs A"
  "A 3 80% needs"        => "A is never taught"
}

test "\"or\" joins just its neighbors, and keeps their order" {
  course = parse(with_needs("E D or A or C B E")).courses[5]
  expect course.needs == [1, 4] and course.needs_one_of == [[3, 0, 2]]
  expect parse(with_needs("D or A B or C")).courses[5].needs_one_of == [[1, 2], [3, 0]]
}

fn needs_complaint(needs: Str) -> Text { complaint(with_needs(needs)) }

test needs_complaint {
  ""              => "accepted"
  "or"            => "7: expected a course on each side of \"or\""
  "or A"          => "7: expected a course on each side of \"or\""
  "A or"          => "7: expected a course on each side of \"or\""
  "A or or B"     => "7: expected a course on each side of \"or\""
  "A or F"        => "7: there's no course named \"F\""
  "A or A"        => "7: A is in a choice, so it can't be named again after \"needs\""
  "B A or B"      => "7: B is in a choice, so it can't be named again after \"needs\""
  "A or B A"      => "7: A is in a choice, so it can't be named again after \"needs\""
  "A or B C or B" => "7: B is in a choice, so it can't be named again after \"needs\""
  "A or Z"        => "circular prerequisites: Z needs Z"
}

test "a term may be named \"or\", but a course may not" {
  expect complaint("term or 15\ncourse A 3 80% or") == "accepted"
  expect course_complaint("or 3 80% fall") == "2: a course can't be named \"or\""
}

fn group_complaint(fields: Str) -> Text { complaint("group {fields}\n{with_needs("")}") }

test group_complaint {
  "A 2 of A, B"              => "accepted"
  ""                         => "1: expected group NAME COUNT of CODE..."
  "G 1 of"                   => "1: expected group NAME COUNT of CODE..."
  "G 1 A B"                  => "1: expected group NAME COUNT of CODE..."
  "G 0 of A B"               => "1: expected a count from 1 to 2, not \"0\""
  "G 3 of A B"               => "1: expected a count from 1 to 2, not \"3\""
  "G one of A B"             => "1: expected a count from 1 to 2, not \"one\""
  "G 1 of A F"               => "1: there's no course named \"F\""
  "G 1 of A or B"            => "1: there's no course named \"or\""
  "G 1 of A B A"             => "1: the course A is listed twice in groups"
  "G 1 of A\ngroup H 1 of A" => "2: the course A is listed twice in groups"
  "G 1 of A\ngroup G 1 of B" => "2: the group G is listed twice"
}

test "an elective has to be taught where it fits, even if its group could do without it" {
  expect group_complaint("G 1 of A F\ncourse F 16 80% fall")
    == "F is over the credit limit of every term when it's taught"
}

fn dead_end(needs: Str, groups: List<Text>) -> Text {
  complaint(with_needs(needs, groups)).trim_suffix(", which taking other electives can rule out")
}

test dead_end {
  "A", ["G 1 of A B"]                         => "dead end: Z needs A"
  "A", ["G 2 of A B"]                         => "accepted"
  "A", ["G 1 of A B Z"]                       => "accepted"
  "A", ["G 1 of A B", "H 1 of C Z"]           => "dead end: Z needs A"
  "A or E", ["G 1 of A B"]                    => "accepted"
  "E B or A", ["G 1 of A B C"]                => "dead end: Z needs B or A"
  "E B or A", ["G 2 of A B C"]                => "accepted"
  "A B", ["G 2 of A B C"]                     => "dead end: Z needs A"
  "A or C", ["G 1 of A B", "H 1 of C D"]      => "dead end: Z needs A or C"
  "A or C or D", ["G 1 of A B", "H 1 of C D"] => "accepted"
}

test "a course that's listed twice, and so would count twice, is rejected" {
  expect course_complaint("A 3 80% fall\ncourse A 3 80% fall") == "3: the course A is listed twice"
}

test "a pass rate that's too precise is refused for that reason" {
  expect course_complaint("A 3 66.667% fall").contains("up to two decimal places")
}

test "a comment doesn't swallow the course on the next line" {
  expect course_complaint("A 3 80% fall  # Pasted in.\rcourse B 3 80% fall needs A")
    == "2: there's a line break that isn't LF or CR LF"
}

// The mistakes in a line's text, in its form or name, in a term's or a course's details, and in a
// group's.
const mistakes_by_kind: List<List<Text>> = [
  ["# \u{b}", "term \u{1b} 9", "term C# 9", "course or 3 80% fall needs A, B or C"],
  ["semester", "term needs 9", "course or 3 80% fall", "course F 3", "course A 3 80% fall"],
  ["term spring 256", "course F 3 80% autumn", "course H 3 80% fall needs A or"],
  ["group G 3 of A B", "group H 1 of Y"],
]

test "of two mistakes, the earlier kind is reported, or else the earlier line" {
  mistakes = mistakes_by_kind.flat_map(lines => lines)
  (upper, lower) = (each(mistakes), each(mistakes))
  if upper == lower { return }

  earlier_kind = mistakes_by_kind.first_where(lines => lines.has(upper) or lines.has(lower))
    else panic("each mistake has a kind")
  alone = if earlier_kind.has(upper) { upper } else { "\n{lower}" }
  expect complaint(with_needs("") + alone) != "accepted"
  expect complaint(with_needs("") + "{upper}\n{lower}") == complaint(with_needs("") + alone)
}

fn lines_of(degree: Degree) -> List<Text> {
  var lines = degree.seasons.map(season => "term {season.name} {season.credit_limit}")
  for course in degree.courses {
    var line = "course {course.code} {course.credits} {course.pass_rate}%"
    for season in course.taught { line.add(" {degree.seasons[season].name}") }
    needs =
      prerequisites(course).map(options => options.map(at => degree.courses[at].code).join(" or "))
    if not needs.is_empty() { line.add(" needs {needs.join(" ")}") }
    lines.push(line)
  }

  for at, group in degree.groups {
    codes = degree.courses.filter(course => course.group == at).map(course => course.code)
    lines.push("group {group.name} {group.count} of {codes.join(" ")}")
  }

  lines
}

const gaps: List<Text> = [" ", "\t", ", "]
const comments: List<Text> = ["", " #", " # needs C0", "\t# \u{200f}Right to left."]

// Prerequisites that have a choice get no commas.
fn with_gaps(line: Str, gap: Str) -> Text {
  (start, some(needs)) = line.cut_text("needs") else return line.replace(" ", gap)
  needs_gap = if needs.contains(" or ") { gap.trim_prefix(",") } else { gap }
  "{start.replace(" ", gap)}needs{needs.replace(" ", needs_gap)}"
}

// All that Unicode takes to end a line.
const line_breaks: List<Text> = [
  "\n",
  "\r\n",
  "\r",
  "\u{b}",
  "\u{c}",
  "\u{85}",
  "\u{2028}",
  "\u{2029}",
]

test "a file is read as the whole degree that it shows, or is refused" (shape: u64, layout: u64) {
  degree = random_degree(shape)
  var rng = random.new(layout)
  lines = lines_of(degree).map(line => {
    with_gaps(line, gaps[rng.below(gaps.size)]) + comments[rng.below(comments.size)]
  })

  cut = 1 + rng.below(lines.size - 1)
  for line_break in line_breaks {
    text = lines[..cut].join("\n") + line_break + lines[cut..].join("\n")
    if line_break.ends_with("\n") {
      expect parse(text) == degree
    } else {
      expect complaint(text).starts_with("{cut}: ")
    }
  }
}

fn with_line(lines: [Text], at: Size, line: Str) -> Text {
  var changed = copy lines
  changed[at] = line
  changed.join("\n")
}

const commas: List<Text> = [",", ", ", " ,", ",\t,"]

test "a comma is refused among prerequisites that have a choice, and is a space elsewhere" (
  shape: u64,
  layout: u64,
) {
  degree = random_degree(shape)
  lines = lines_of(degree)
  var rng = random.new(layout)
  for at, line in lines {
    parts = line.words().list()
    gap = rng.below(parts.size + 1)
    changed = parts[..gap].join(" ") + commas[rng.below(commas.size)] + parts[gap..].join(" ")
    text = with_line(lines, at, changed)
    if parts[..gap].has("needs") and parts.has("or") {
      expect complaint(text).starts_with("{at + 1}: ") and complaint(text).contains("comma")
    } else {
      expect parse(text) == degree
    }
  }
}

// Some of the names here look like the words "needs" and "or".
fn comma_complaint(line: Str) -> Text {
  others = alike(["A", "B", "for", "OR"], "3 80% fall")
  message = complaint(degree_text(["fall 15", "or 15"], others) + line)
  if message.starts_with("7: ") and message.contains("comma") { "comma" } else { message }
}

test comma_complaint {
  "course needs 3 80% fall, or"                       => "accepted"
  "course needs, 3 80% fall needs A or B"             => "accepted"
  "course needs 3 80% or needs A, B"                  => "accepted"
  "course needs 3 80% or needs A, for, OR"            => "accepted"
  "course needs 3 80% or needs A, B # or not"         => "accepted"
  "course needs 3 80% or needs A or B # Yes, either." => "accepted"
  "course needs 3 80% or\ngroup or 1 of needs, A"     => "accepted"
  "course needs 3 80% fall, or needs A,or B"          => "comma"
  "course Z 3 80% fall needs A, needs or B"           => "comma"
  "course Z 3 80% fall needs A, or"                   => "comma"
}

test "a comment never cuts a word short" (shape: u64, pick: u16) {
  lines = lines_of(random_degree(shape))
  at = Int(pick) % lines.size
  line = with_gaps(lines[at], each(gaps))
  for cut in 0..=line.size {
    text = with_line(lines, at, "{line[..cut]}#{line[cut..]} # C#")
    if cut == 0 or line[cut - 1] is ' ' | '\t' {
      shortened = with_line(lines, at, line[..cut])
      expect complaint(text) == complaint(shortened)
      if complaint(text) == "accepted" { expect parse(text) == parse(shortened) }
    } else {
      expect complaint(text).starts_with("{at + 1}: ") and complaint(text).contains("comment")
    }
  }
}
