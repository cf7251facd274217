// What the command rejects: first degrees, then proposals, and then credit on arrival.
import server/scenarios
import ../main { refusal, run }
import ./degrees { advanced_group, one_choice, one_of_two, two_groups, two_sequences, two_springs }

test "a \"#\" inside a word is rejected" with scenarios {
  degree = """
    term fall 18
    term spring 18
    course C 3 100% fall
    course DB 3 100% spring
    course Web 3 100% fall spring needs C# DB
    """

  message = `degree:5: "#" starts a comment, so it must begin the line or follow a space or a tab`
  expect run(degree) == refusal(1, message)
}

const comma_advice = `prerequisites with both a comma and "or" can be read two ways: write`
  + ` "A or B or C" for any one of them, or "A B or C" for A and either of the others`

test "a catalog's \"A, B, or C\" is rejected, with a way to write each meaning" with scenarios {
  degree = """
    term fall 18
    term spring 18
    course A 3 100% spring
    course B 3 100% fall
    course C 3 100% fall
    course D 3 100% spring needs A, B, or C
    """

  expect run(degree) == refusal(1, "degree:6: {comma_advice}")
}

test "a comma beside a choice is reported before an earlier unknown name" with scenarios {
  degree = """
    term fall 6
    term spring 6
    course A 3 100% autumn
    course B 3 100% fall
    course C 3 100% fall
    course D 3 100% fall needs A, B, or C
    """

  expect run(degree) == refusal(1, "degree:6: {comma_advice}")
}

test "a circle through one course of a choice is rejected" with scenarios {
  degree = """
    term fall 9
    course Algebra 3 90% fall
    course Logic 3 90% fall needs Algebra or Proofs
    course Proofs 3 90% fall needs Logic
    """

  expect run(degree) == refusal(1, "degree: circular prerequisites: Logic needs Proofs needs Logic")
}

test "a degree with a dead end is rejected" with scenarios {
  degree = """
    term fall 9
    course Probability 3 90% fall
    course Statistics 3 90% fall
    course Learning 3 90% fall needs Statistics
    group Stats 1 of Probability Statistics
    """

  expect run(degree) == refusal(
    1,
    "degree: dead end: Learning needs Statistics, which taking other electives can rule out",
  )
}

test "a change that makes a circle is rejected" with scenarios {
  expect run(two_springs, `--try "require B for A"`)
    == refusal(1, `--try "require B for A": circular prerequisites: A needs B needs A`)
}

test "a proposal that makes a dead end, or has a bad count or group, is rejected" with scenarios {
  (proposal, reason) = each(
    (
      "choose 1 from Advanced",
      "dead end: Capstone needs Learning or Databases, which taking other electives can rule out",
    ),
    (
      "require Probability for Learning",
      "dead end: Learning needs Probability, which taking other electives can rule out",
    ),
    ("choose 0 from Stats", `expected a count from 1 to 2, not "0"`),
    ("choose 4 from Advanced, choose 2 from Advanced", `expected a count from 1 to 3, not "4"`),
    ("choose 1 from Web", `there's no group named "Web"`),
  )

  expect run(two_groups, "--try \"{proposal}\"") == refusal(1, "--try \"{proposal}\": {reason}")
}

test "credit for an unknown course is rejected" with scenarios {
  expect run(two_sequences, "--passed Calculus9")
    == refusal(1, `--passed: there's no course named "Calculus9"`)
}

test "a degree that leaves the students nothing to take is rejected" with scenarios {
  expect run(one_choice, "--passed Learning --passed Probability --passed Statistics")
    == refusal(1, "degree: students arrive with nothing left to take")
}

test "a proposal that leaves the students nothing to take is rejected" with scenarios {
  proposal = `--try "choose 1 from Advanced"`
  expect run(advanced_group, "--passed Lab --passed Project --passed Web {proposal}")
    == refusal(1, "{proposal}: students arrive with nothing left to take")
}

test "students can't bring more of a group than its count, or a proposal's" with scenarios {
  proposal = `--try "choose 1 from Advanced"`
  (options, message) = each(
    ("--passed Databases", "degree: students bring 3 electives of Advanced, but may pass only 2"),
    (proposal, "{proposal}: students bring 2 electives of Advanced, but may pass only 1"),
  )

  expect run(advanced_group, "--passed Graphics --passed Web {options}") == refusal(1, message)
}

test "students can't bring another elective of a group that their credit fills" with scenarios {
  expect run(one_of_two, "--passed X --passed Y")
    == refusal(1, "degree: students bring 2 electives of G, but may pass only 1")
}

test "a count can't be lowered below a full group's credit" with scenarios {
  degree = """
    term fall 6
    term spring 6
    group G 2 of X Y Z
    course A 3 100% fall
    course X 3 100% fall
    course Y 3 100% fall
    course Z 3 100% fall
    """

  proposal = `--try "choose 1 from G"`
  expect run(degree, "--passed X --passed Y {proposal}")
    == refusal(1, "{proposal}: students bring 2 electives of G, but may pass only 1")
}

test "a dead end is rejected even if students bring the course that it needs" with scenarios {
  degree = """
    term fall 6
    term spring 6
    group Stats 1 of Probability Statistics
    course Probability 3 90% fall
    course Statistics 3 90% fall
    course Learning 3 90% fall needs Statistics
    """

  message = "degree: dead end: Learning needs Statistics, which taking other electives can rule out"
  expect run(degree, "--passed Statistics") == refusal(1, message)
}

test "credit doesn't excuse a flaw in the courses that it covers" with scenarios {
  (proposal, reason) = each(
    ("require B for A", "circular prerequisites: A needs B needs A"),
    ("cancel A in spring", "A is never taught"),
  )

  expect run(two_springs, "--passed A --try \"{proposal}\"")
    == refusal(1, "--try \"{proposal}\": {reason}")
}
