// Reads the names and numbers that people write about a degree.
import ./degree { Degree, PassRate, Percent }

pub data Mistake { message: Text }

pub fn credits(word: Str) -> u8 {
  if word.to_int() is some(number) and u8.of(number) is some(amount) { return amount }
  fail Mistake { message: "expected a whole number of credits from 0 to 255, not \"{word}\"" }
}

pub fn pass_rate(word: Str) -> PassRate {
  if word.strip_suffix("%") is some(digits)
      and Percent.read(digits) is some(percent)
      and PassRate.of(percent) is some(rate) {
    return rate
  }

  fail Mistake {
    message: "expected a pass rate from 0.01% to 100% with up to two decimal places, not \"{word}\"",
  }
}

// How many to pass, of a group with this many electives.
pub fn group_count(word: Str, electives: Int) -> Size {
  if word.to_int() is some(count) and 1 <= count <= electives { return count }
  fail Mistake { message: "expected a count from 1 to {electives}, not \"{word}\"" }
}

// The names of one kind of thing, such as courses, in the order that they were added.
pub type Names { kind: Text, positions: Map<Text, Size> = Map() }

pub fn Names.new(kind: Str) -> Names { Names { kind } }

pub fn Names.add(edit self, name: Str) {
  if @positions.has(name) {
    fail Mistake { message: "the {@kind} {name} is listed twice" }
  }

  @positions.put(name, @positions.size)
}

pub fn Names.find(self, name: Str) -> Size {
  @positions.get(name) else fail Mistake { message: "there's no {@kind} named \"{name}\"" }
}

// A name that's repeated counts once.
pub fn Names.find_all(self, names: [Str]) -> List<Size> {
  var found = names.map(name => @find(name))
  found.sort()
  found.dedup()
  found
}

pub fn course_codes(degree: Degree) -> Names {
  var codes = Names.new("course")
  for course in degree.courses { codes.add(course.code) }
  codes
}
