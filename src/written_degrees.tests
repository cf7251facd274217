// Degrees that the tests put together from lists of lines. Each line is written as it is in a
// degree's file, but without its first word.
import ./degree { Degree }
import ./degree_file

// The terms come first, then the courses and then the groups, with no blank lines.
pub fn degree_text(terms: [Text], courses: [Text], groups: [Text] = []) -> Text {
  lines("term", terms) + lines("course", courses) + lines("group", groups)
}

pub fn degree_of(terms: [Text], courses: [Text], groups: [Text] = []) -> Degree {
  degree_file.parse(degree_text(terms, courses, groups))
}

fn lines(first_word: Str, rests: [Text]) -> Text {
  rests.map(rest => "{first_word} {rest}\n").join("")
}

// Codes such as C0, C1 and C2.
pub fn numbered(prefix: Str, count: Size) -> List<Text> {
  List.filled_by(count, at => "{prefix}{at}")
}

// Courses that differ only in their codes.
pub fn alike(codes: [Text], details: Str) -> List<Text> { codes.map(code => "{code} {details}") }

// The courses C0, C1 and so on, which have these credits and are otherwise the same.
pub fn with_credits(credits: [Int], details: Str) -> List<Text> {
  List.filled_by(credits.size, at => "C{at} {credits[at]} {details}")
}

// A to E need nothing, and Z is on line 7. No course has credits or failures, so the only changes
// that are worth trying are waivers.
pub fn with_needs(needs: Str, groups: [Text] = []) -> Text {
  others = alike(["A", "B", "C", "D", "E"], "0 100% fall")
  degree_text(["fall 15"], others + ["Z 0 100% fall needs {needs}"], groups)
}
