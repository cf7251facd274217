import ./change
import ./degree_file
import ./model { Model, plain_saving }

// Enough students fail A that those who are set aside fill a block of their own. Most fail D, some
// of them eight times or more, so they stay in their blocks.
const mixed = """
  term fall 9
  term spring 7
  course A 3 58% fall spring
  course B 4 60% fall spring
  course C 3 90% fall spring needs A
  course D 2 30% fall spring
  course E 3 80% spring needs B C
  """

const proposals = [
  "pass 100% in A",
  "pass 79% in A",
  "pass 65% in D",
  "waive B for E",
  "offer E in fall, pass 100% in E",
]

test "students who are set aside are each counted once, as in the plain simulation" {
  degree = degree_file.parse(mixed)
  changes = proposals.map(text => change.parse(text, degree))
  (first, size, horizon) = (3_999_990_000, 6 * lanes + 5, each(8, 40))
  study = Study.of(degree, changes)
  tally = Tally.of(study, u32(first), size, 9, horizon)

  before = Model.new(degree).graduation_terms(9, first, size, horizon)
  for at, proposal in changes {
    after = Model.new(change.apply(proposal, degree)).graduation_terms(9, first, size, horizon)
    expect tally.savings[study.answers[at]] == plain_saving(before, after, horizon)
  }
}
