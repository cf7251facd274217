import random
import ./degree { Percent }
import ./degree_file
import ./model { Model, is_spared, plain_saving }
import ./random_degrees { random_degree, random_degree_with_credit, random_degree_with_full_group }
import ./written_degrees { alike, degree_of, numbered }

type FewStudents = Int where 1 <= it <= 2 * lanes + 100

fn Cohort.graduations(self, degree: Degree) -> Graduations { @survey(degree, []).graduations }

fn Cohort.savings(self, degree: Degree, proposals: [List<Change>]) -> List<Saving> {
  @survey(degree, proposals).savings
}

test "each student is counted once, in the plain simulation's term" (
  shape: u64,
  seed: u64,
  size: FewStudents,
) {
  degree = each(random_degree(shape), random_degree_with_credit(shape))
  plain = Model.new(degree)
  var expected = List.filled(22, 0)
  for student in 0..size { expected[plain.graduation_term(seed, student, 20)] += 1 }
  expect Cohort { size, seed, horizon: 20 }.graduations(degree).by_term == expected
}

test "a transcript is of the student who was asked for" (shape: u64, seed: u64) {
  degree = each(random_degree(shape), random_degree_with_credit(shape))
  student = each(0, lanes - 1, lanes, 3_999_999_999)
  expect Cohort { size: 4_000_000_000, seed, horizon: 30 }.transcript(degree, student).size
    == min(Model.new(degree).graduation_term(seed, student, 30), 30)
}

test "a yearly course that half fail takes as long as probability says" {
  // It takes two attempts on average, and so four terms. The standard error here is 0.02.
  degree = degree_file.parse("term fall 3\nterm spring 3\ncourse A 3 50% spring")
  expect 3.93 < Cohort { size: 20_000, seed: 1 }.graduations(degree).mean() < 4.07
}

test "summarizes the counts" {
  graduations = Graduations { by_term: [0, 0, 5, 4, 1] }
  expect graduations.mean() == 2.6
  expect [1, 50, 51, 90, 91].map(percent => graduations.percentile(percent)) == [2, 2, 3, 3, 4]
  expect graduations.horizon() == 3 and graduations.unfinished() == 1
}

fn Cohort.plain_terms(self, degree: Degree) -> List<Int> {
  Model.new(degree).graduation_terms(@seed, 0, @size, @horizon)
}

fn Cohort.expect_plain_savings(self, degree: Degree, proposals: [List<Change>]) {
  before = @plain_terms(degree)
  savings = @savings(degree, proposals)
  expect savings.size == proposals.size
  for at, changes in proposals {
    after = @plain_terms(change.apply(changes, degree))
    expect savings[at] == plain_saving(before, after, @horizon)
  }
}

test "savings match the plain simulation of both degrees" (shape: u64, seed: u64, pick: u16) {
  degree = random_degree(shape)
  candidates = change.candidates(degree)
  changes: List<Change> =
    [:pass(40, 0)] + candidates[Int(pick) % (candidates.size + 1)..].first_items(1)

  Cohort { size: 270, seed, horizon: 30 }.expect_plain_savings(degree, [changes])
}

test "every candidate's saving matches the plain simulation" (shape: u64, seed: u64) {
  degree = each(random_degree(shape), random_degree_with_credit(shape))
  proposals = change.candidates(degree).map(candidate => List.filled(1, candidate))
  Cohort { size: 20, seed, horizon: 30 }.expect_plain_savings(degree, proposals)
}

fn random_change(degree: Degree, edit rng: random.Rng) -> Change {
  (course, other) = (rng.below(degree.courses.size), rng.below(degree.courses.size))
  season = rng.below(degree.seasons.size)
  options = degree.courses[course].needs_one_of.flat_map(choice => choice)
  match rng.below(10) {
    0 => :offer(course, season)
    1 => :cancel(course, season)
    2 => :move(course, season)
    3 => :allow(u8(rng.below(if rng.below(2) == 0 { 16 } else { 256 })), season)
    4 => :waive(degree.courses[course].needs.first() else other, course)
    5 => :demand(other, course)
    6 if rng.choice(options) is some(option) => :waive(option, course)
    7 if rng.choice(options) is some(option) => :demand(option, course)
    8 if degree.courses[course].group is some(group) =>
      :choose(1 + rng.below(degree.courses.count(own => own.group == group)), group)
    else => :pass(Percent.units(1 + rng.below(10_000)), course)
  }
}

test "changes of every kind, alone and together, match the plain simulation" (
  shape: u64,
  seed: u64,
) {
  degree = each(random_degree(shape), random_degree_with_credit(shape))
  var rng = random.new(seed), proposals = List<List<Change>>()
  for _ in 0..30 {
    changes = List.filled_by(1 + rng.below(3), _ => random_change(degree, edit rng))
    _ = change.apply(changes, degree) catch _ { continue }  // The command refuses these.
    proposals.push(changes)
  }

  Cohort { size: 40, seed, horizon: 1 + rng.below(40) }.expect_plain_savings(degree, proposals)
}

test "a change that changes nothing moves no student" (shape: u64, seed: u64) {
  degree = random_degree(shape)
  course = degree.courses[0]
  proposals: List<List<Change>> = [
    [],
    [:offer(0, course.taught[0])],
    [:pass(1, 0), :pass(course.pass_rate, 0)],
  ]

  cohort = Cohort { size: 100, seed, horizon: 30 }
  unfinished = cohort.graduations(degree).unfinished()
  expect cohort.savings(degree, proposals) == List.filled(3, Saving { students: 100, unfinished })
}

fn is_about_credit(proposed: Change, degree: Degree) -> Bool {
  match proposed {
    :offer(course, _) | :cancel(course, _) | :move(course, _) =>
      is_spared(degree.courses[course], degree)
    :demand(_, course) | :pass(_, course) => is_spared(degree.courses[course], degree)
    :waive(need, course) =>
      is_spared(degree.courses[course], degree) or degree.courses[need].is_brought
    :allow(_, _) | :choose(_, _) => false
  }
}

test "a change to a course that students bring, or whose group they fill, moves none of them" (
  shape: u64,
  seed: u64,
) {
  degree = each(random_degree_with_credit(shape), random_degree_with_full_group(shape))
  var rng = random.new(seed), proposals = List<List<Change>>()
  for proposed in change.candidates(degree)
      + List.filled_by(30, _ => random_change(degree, edit rng)) {
    _ = change.apply([proposed], degree) catch _ { continue }  // The command refuses these.
    if is_about_credit(proposed, degree) { proposals.push([proposed]) }
  }

  for saving in (Cohort { size: 100, seed, horizon: 30 }).savings(degree, proposals) {
    expect saving.terms == 0 and saving.sooner == 0 and saving.later == 0
  }
}

test "a count that opens a full group, or fills it again, matches the plain simulation" (
  shape: u64,
  seed: u64,
) {
  full = random_degree_with_full_group(shape)
  count = full.groups[0].count
  cohort = Cohort { size: 40, seed, horizon: 30 }
  cohort.expect_plain_savings(full, [[:choose(count + 1, 0)]])
  cohort.expect_plain_savings(change.apply([:choose(count + 1, 0)], full), [[:choose(count, 0)]])
}

test "a lower count lets credit fill a group whose other electives are out of reach" {
  degree = degree_file.parse("""
    term fall 3
    term spring 3
    course A 3 100% fall
    course B 3 100% spring
    course C 3 100% spring
    group G 2 of B C
    """)

  expect Cohort { size: 1, seed: 1, horizon: 1 }.savings(degree.with_credit([1]), [[:choose(1, 0)]])
    == [Saving { students: 1, terms: 1, squares: 1, sooner: 1 }]
}

test "students keep their luck when a course moves to another term" (seed: u64) {
  // However often a student fails, each attempt comes one term sooner.
  degree = degree_file.parse("term fall 3\nterm spring 3\ncourse A 3 50% spring")
  expect Cohort { size: 300, seed }.savings(degree, [[:move(0, 0)]])
    == [Saving { students: 300, terms: 300, squares: 300, sooner: 300 }]
}

test "a proposal's saving doesn't depend on the others, even across studies" {
  degree = degree_file.parse("term year 3\ncourse A 3 30% year")
  proposals =
    List.filled_by(140, at => List.filled(1, Change.pass(Percent.units(3000 + 50 * at), 0)))
  cohort = Cohort { size: 300, seed: 5 }
  expect cohort.survey_in_studies(degree, proposals, 64).savings
    == proposals.map(changes => cohort.savings(degree, [changes])[0])
}

test "the size of the batches makes no difference" (shape: u64, seed: u64) {
  degree = random_degree(shape)
  proposals = change.candidates(degree).map(candidate => List.filled(1, candidate))
  cohort = Cohort { size: 20 * lanes + 7, seed, horizon: 20 }
  expect cohort.survey(degree, proposals)
    == Cohort { ..cohort, blocks_per_batch: 1 }.survey(degree, proposals)
}

test "any one of five prerequisites can be waived" {
  firsts = alike(["A", "B", "C", "D", "E"], "3 70% year")

  // With two courses after them, a waiver leaves their order alone.
  lasts = alike(["Y", "Z"], "3 70% year needs A B C D E")
  degree = degree_of(["year 15"], firsts + lasts)
  proposals = List.filled_by(5, need => List.filled(1, Change.waive(need, 6)))
  Cohort { size: 300, seed: 1 }.expect_plain_savings(degree, proposals)
}

test "a waiver's saving is right on every page of a term's courses" {
  // The fillers are the most urgent, so they decide where Z is among the offerings.
  count = each(60, 61, 124, 125)
  fillers = numbered("F", count)
  degree = degree_of(
    ["year 9"],
    alike(fillers, "0 100% year") + [
      "A 3 70% year",
      "X 0 100% year needs {fillers.join(" ")}",
      "Y 3 90% year needs A",
      "Z 3 50% year needs A",
    ],
  )

  proposals = [change.parse("waive A for Z", degree)]
  expect Outline.of(degree).lineups[0].find(count + 3) == count + 3
  expect Study.of(degree, proposals).audiences.has(:held_back(count + 3, 0))
  Cohort { size: 40, seed: 1 }.expect_plain_savings(degree, proposals)
}

test "candidates for a degree of several pages match the plain simulation" {
  set_time_limit(120s)
  shape = u64(each(0..4))
  degree = each(
    random_degree(shape, extra_courses: 130),
    random_degree_with_credit(shape, extra_courses: 130),
  )
  var rng = random.new(shape), candidates = change.candidates(degree)
  rng.shuffle(edit candidates)
  proposals = candidates.first_items(30).map(candidate => List.filled(1, candidate))
  Cohort { size: 5, seed: shape }.expect_plain_savings(degree, proposals)
}

test "a cohort that outgrows 16 bits has no student twice" {
  set_time_limit(120s)
  degree = degree_file.parse("term year 3\ncourse A 3 50% year")
  cohort = Cohort { size: 100_000, seed: 1, horizon: 12, blocks_per_batch: each(1, 16) }
  terms = cohort.plain_terms(degree)
  expect cohort.graduations(degree).by_term
    == List.filled_by(14, term => terms.count(own => own == term))
  cohort.expect_plain_savings(degree, [[:pass(75, 0)]])
}
