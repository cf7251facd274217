import random
import ./model { Model }
import ./outline { Outline }
import ./random_degrees { random_degree }

test "students who are picked keep their own terms and results" (shape: u64, seed: u64) {
  degree = random_degree(shape)
  (plain, usual) = (Model.new(degree), Plan.of(Outline.of(degree)))
  exams = degree.courses.map(course => Exam.of(course))
  var rng = random.new(seed), students = Block.new(exams.size)
  size = 1 + rng.below(3 * lanes)
  var roster = Roster.new(77, size, seed, exams, usual, 40, edit students)

  members = List.filled_by(rng.below(lanes + 1), _ => u16(rng.below(size)))
  kept = roster.enroll(members, edit students)
  again = students.graduation_terms(usual, 40)
  for lane, member in members {
    expected = plain.graduation_term(seed, 77 + Int(member), 40)
    expect kept.at(lane) == expected and again.at(lane) == expected
  }

  (counts, order) = roster.by_term()
  expect counts.sum() == size and order.sorted() == List.filled_by(size, member => u16(member))
  expect order.map(member => plain.graduation_term(seed, 77 + Int(member), 40)).is_sorted()
}

test "records that need several columns" {
  degree = random_degree(u64(each(0..4)), extra_courses: 100)
  (plain, usual) = (Model.new(degree), Plan.of(Outline.of(degree)))
  exams = degree.courses.map(course => Exam.of(course))
  var students = Block.new(exams.size)
  var roster = Roster.new(0, 2 * lanes, 1, exams, usual, 254, edit students)
  expect roster.records.columns.size > 2

  members = List.filled_by(20, at => u16(100 * at))
  _ = roster.enroll(members, edit students)
  terms = students.graduation_terms(usual, 254)
  for lane, member in members {
    expect terms.at(lane) == plain.graduation_term(1, member, 254)
  }
}
