import ./degree_file
import ./random_degrees { random_degree }
import ./written_degrees { degree_of, with_credits, with_needs }

const original = """
  term fall 6
  term spring 6
  term summer 2
  course A 3 85% spring
  course B 4 100% fall spring needs A
  course C 3 99.99% fall spring needs A B
  """

// A change has to give the same degree as this edit of the file does.
fn expect_like_edit(proposal: Str, before: Str, after: Str) {
  degree = degree_file.parse(original)
  changes = parse(proposal, degree)
  expect apply(changes, degree) == degree_file.parse(original.replace(before, after))
  expect describe_all(changes, degree) == proposal
}

test "each change is like an edit of the file" {
  expect_like_edit("offer A in summer", "85% spring", "85% spring summer")
  expect_like_edit("offer A in spring", "85% spring", "85% spring")
  expect_like_edit("cancel B in spring", "100% fall spring", "100% fall")
  expect_like_edit("move B to spring", "100% fall spring", "100% spring")
  expect_like_edit("allow 9 credits in spring", "spring 6", "spring 9")
  expect_like_edit("waive A for C", "needs A B", "needs B")
  expect_like_edit("waive B for C, require B for C", "needs A B", "needs A B")
  expect_like_edit("pass 90% in A", "85%", "90%")

  // Only the end result has to be possible.
  expect_like_edit("cancel A in spring, offer A in fall", "85% spring", "85% fall")
}

fn complaint(proposal: Str) -> Text {
  degree = degree_file.parse(original) catch _ { panic("the original is valid") }
  _ = parse(proposal, degree) catch mistake { return mistake.message }
  "accepted"
}

test complaint {
  "offer D in fall"         => "there's no course named \"D\""
  "offer A in winter"       => "there's no term named \"winter\""
  "require B for A"         => "circular prerequisites: A needs B needs A"
  "cancel A in spring"      => "A is never taught"
  "move A to summer"        => "A is over the credit limit of every term when it's taught"
  "pass 0% in A"            => "expected a pass rate from 0.01% to 100% with up to two decimal places, not \"0%\""
  "allow 0 credits in fall" => "accepted"
}

test "a sentence that isn't understood gets the list of forms" {
  expect complaint(each("", "offer A", "offer A in fall,")).starts_with("expected one of: offer ")
}

test "the candidates for a small degree" {
  degree = degree_file.parse(original)
  expect candidates(degree).map(change => change.describe(degree)) == [
    "offer A in fall",
    "move A to fall",
    "pass 92.5% in A",
    "waive A for B",
    "waive A for C",
    "waive B for C",
    "pass 100% in C",
    "allow 9 credits in fall",
    "allow 9 credits in spring",
    "allow 5 credits in summer",
  ]
}

test "a course that's taught twice a year is offered wherever it fits, but isn't moved" {
  degree = degree_file.parse("""
    term fall 6
    term spring 6
    term summer 3
    course A 3 100% fall spring
    """)

  expect candidates(degree).filter(change => change is not :allow(_, _)) == [:offer(0, 2)]
}

test "any course of a choice stands for all of it" {
  degree = degree_file.parse(with_needs("E or A C D or B"))
  (proposal, needs) = each(
    ("waive E for Z", "C D or B"),
    ("waive A for Z", "C D or B"),
    ("waive C for Z", "E or A D or B"),
    ("require E for Z", "E C D or B"),
    ("waive C for Z, require A for Z, require E for Z", "A E D or B"),
    ("require E for Z, waive A for Z", "E C D or B"),
  )

  expect apply(parse(proposal, degree), degree) == degree_file.parse(with_needs(needs))
}

test "each choice is waived once, in the place of its first written course" {
  degree = degree_file.parse(with_needs("E or A C B or D"))
  expect describe_all(candidates(degree), degree) == "waive B for Z, waive C for Z, waive E for Z"
}

fn limits_tried(limit: u8, credits: List<Int>) -> List<u8> {
  candidates(degree_of(["year {limit}"], with_credits(credits, "100% year")))
    .filter_map(change => if change is :allow(higher, _) { some(higher) } else { none })
}

test limits_tried {
  10, [9, 1, 3]          => [13]
  10, [0, 9, 0, 1, 0, 3] => [13]
  10, [0]                => []
  254, [3]               => [255]
  255, [3]               => []
}

test "no candidate makes a degree impossible" (shape: u64) {
  degree = random_degree(shape)
  for change in candidates(degree) { expect apply([change], degree) succeeds }
}
