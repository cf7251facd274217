// These tests run the real main on a simulated machine.
import server/scenarios { CommandResult, run_command, start_command, write_file }
import ./model { Model }

const sample: [u8] = embed "../samples/computing.txt"
const sample_report: [u8] = embed "../test/computing.out"
const electives: [u8] = embed "../samples/electives.txt"
const electives_report: [u8] = embed "../test/electives.out"

// Nobody fails, so the results can be worked out by hand. B waits a year for its second spring.
const two_springs = """
  term fall 6
  term spring 6
  course A 3 100% spring
  course B 3 100% spring needs A
  """

fn hard_course(rate: Str) -> Text { "term year 3\ncourse A 3 {rate} year" }

// Every test starts the program from here, on a machine whose only file is named "degree".
fn with_degree(degree: Str, scene: fn()) {
  scenarios.run(main, autostart: false, files: [("degree", degree.bytes)], scene)
}

fn run(degree: Str, options: Str = "") -> CommandResult {
  var ending: CommandResult? = none
  with_degree(degree, () => { ending = run_command("degree {options}") })
  ending else panic("the scene has run")
}

fn success(stdout: Str) -> CommandResult { CommandResult { stdout } }

fn refusal(exit_code: u8, message: Str) -> CommandResult {
  CommandResult { exit_code, stderr: "degreepath: {message}\n" }
}

test "a whole report" with scenarios {
  expected = """
    2 courses, 6 credits. Simulated 300 students with seed 1.

    Time to graduate
    Mean 4.00 semesters (2.00 years), median 4, 90th percentile 4.

    semesters  students  so far
            4       300  100.0%  ########################################

    Courses that cost the most semesters per student

    course  taught       pass  timetable  failing   both    +/-
    A       spring only  100%      2.000    0.000  2.000  0.000
    B       spring only  100%      1.000    0.000  1.000  0.000

    Changes that would save the most semesters per student

    change           now          saved    +/-  sooner  later
    offer A in fall  spring only  2.000  0.000  100.0%   0.0%
    move A to fall   spring only  2.000  0.000  100.0%   0.0%
    waive A for B    needed       2.000  0.000  100.0%   0.0%
    offer B in fall  spring only  1.000  0.000  100.0%   0.0%
    move B to fall   spring only  1.000  0.000  100.0%   0.0%

    """

  expect run(two_springs, "-n 300") == success(expected)
}

test "ranks the changes that are proposed, even those that don't help" with scenarios {
  options = `--try "allow 2 credits in fall" --try "move A to fall, move B to fall"`
    + ` --try "offer A in fall"`

  expect run(two_springs, options).stdout.ends_with("""
    Your changes, by semesters saved per student

    change                          now                       saved    +/-  sooner  later
    offer A in fall                 spring only               2.000  0.000  100.0%   0.0%
    move A to fall, move B to fall  spring only, spring only  1.000  0.000  100.0%   0.0%
    allow 2 credits in fall         6 credits                 0.000  0.000    0.0%   0.0%

    """)
}

test "a student's transcript, with and without a change" with scenarios {
  expected = """
    Student 7 graduates after 4 semesters

    year  term    earned  courses
       1  fall         0  -
       1  spring       3  A
       2  fall         3  -
       2  spring       6  B

    With "offer A in fall", student 7 graduates after 2 semesters

    year  term    earned  courses
       1  fall         3  A
       1  spring       6  B

    """

  expect run(two_springs, `--student 7 --try "offer A in fall"`) == success(expected)
}

fn plain_term(rate: Str, seed: u64, student: Int) -> Int {
  degree = degree_file.parse(hard_course(rate)) catch _ { panic("the degree is valid") }
  Model.new(degree).graduation_term(seed, student, 254)
}

test "the report is of the seed that was asked for" with scenarios {
  for seed in 0..4 {
    mean = F64(List.filled_by(10, student => plain_term("20%", u64(seed), student)).sum()) / 10.0
    expect run(hard_course("20%"), "-n 10 --seed {seed}").stdout
      .contains("Mean {mean.to_fixed(2)} terms")
  }
}

test "both transcripts are of the student and the seed that were asked for" with scenarios {
  for number in 1..=6 {
    output = run(hard_course("20%"), "--seed 7 --student {number} --try \"pass 30% in A\"").stdout
    expect output.contains(
      "Student {number} graduates after {plain_term("20%", 7, number - 1)} term"
    )
    expect output.contains(
      "student {number} graduates after {plain_term("30%", 7, number - 1)} term"
    )
  }
}

test "a change that outlasts the simulation says so" with scenarios {
  expect run(two_springs, `-n 3 --try "pass 0.01% in A"`).stdout.ends_with(
    "With \"pass 0.01% in A\", 3 students hadn't graduated when the simulation stopped.\n"
  )
}

test "a change that makes a circle is rejected" with scenarios {
  expect run(two_springs, `--try "require B for A"`)
    == refusal(1, `--try "require B for A": circular prerequisites: A needs B needs A`)
}

test "a degree that nothing delays" with scenarios {
  expect run("term year 9\ncourse A 3 100% year", "-n 1").stdout.ends_with("""
    No one course's timetable or failures delay graduation.
    Courses that cause the same delay hide each other, so change them together in one --try.

    None of the single changes that were tried saves time.

    """)
}

test "a bad degree exits with 1, and a bad command line with 2" with scenarios {
  with_degree(two_springs, () => {
    write_file("circle", "term year 9\ncourse A 3 90% year needs B\ncourse B 3 90% year needs A")
    write_file("typo", "term year 9\ncourse A 3 90% yaer")
    expect run_command("circle") == refusal(1, "circle: circular prerequisites: A needs B needs A")
    expect run_command("typo") == refusal(1, "typo:2: there's no term named \"yaer\"")
    expect run_command("gone") == refusal(2, "\"gone\": no such file or folder")
    expect run_command("degree -n 0").exit_code == 2
    expect run_command("degree --top 0").exit_code == 2
    expect run_command("--help").stdout.contains("usage")
  })
}

// Tests run one lane at a time. test/run.sh expects this same report from the built program.
test "the sample's report" with scenarios {
  set_time_limit(120s)
  expect run(sample.utf8_lossy(), "-n 300 --top 3") == success(sample_report.utf8_lossy())
}

test "the report for the sample with electives" with scenarios {
  set_time_limit(120s)
  expect run(electives.utf8_lossy(), "-n 300 --top 3") == success(electives_report.utf8_lossy())
}

test "a reader that goes away ends the tool with 141" with scenarios {
  with_degree(two_springs, () => {
    process = start_command("degree -n 1")
    process.close_output()
    expect process.wait_for_exit(1m) == 141
  })
}

test "a choice is waived or narrowed as a whole" with scenarios {
  degree = """
    term fall 9
    term spring 9
    course Algebra 3 100% fall spring
    course Calculus 3 100% spring
    course Probability 3 100% fall needs Calculus
    course Statistics 3 100% spring
    course Learning 3 100% fall spring needs Probability or Statistics Algebra
    """

  options = `-n 10 --try "require Probability for Learning"`
    + ` --try "require Statistics for Learning" --try "waive Probability for Learning"`
    + ` --try "waive Statistics for Learning, waive Algebra for Learning"`
  expect run(degree, options) == success("""
    5 courses, 15 credits. Simulated 10 students with seed 1.

    Time to graduate
    Mean 3.00 semesters (1.50 years), median 3, 90th percentile 3.

    semesters  students  so far
            3        10  100.0%  ########################################

    Your changes, by semesters saved per student

    change                                                     now                                 saved    +/-  sooner   later
    require Statistics for Learning                            Probability or Statistics           0.000  0.000    0.0%    0.0%
    waive Probability for Learning                             Probability or Statistics           0.000  0.000    0.0%    0.0%
    waive Statistics for Learning, waive Algebra for Learning  Probability or Statistics, needed   0.000  0.000    0.0%    0.0%
    require Probability for Learning                           Probability or Statistics          -1.000  0.000    0.0%  100.0%

    """)
}

test "a circle through one course of a choice is rejected" with scenarios {
  degree = """
    term fall 9
    course Algebra 3 90% fall
    course Logic 3 90% fall needs Algebra or Proofs
    course Proofs 3 90% fall needs Logic
    """

  expect run(degree) == refusal(1, "degree: circular prerequisites: Logic needs Proofs needs Logic")
}

test "a failed elective doesn't bind a student" with scenarios {
  degree = """
    term fall 9
    term spring 9
    course Statistics 3 100% spring
    course Probability 4 0.01% fall spring
    course Learning 3 100% fall spring needs Probability or Statistics
    group Stats 1 of Probability Statistics
    """

  options = `--student 1`
  expect run(degree, options) == success("""
    Student 1 graduates after 3 semesters

    year  term    earned  courses
       1  fall         0  Probability (failed)
       1  spring       3  Statistics
       2  fall         6  Learning

    """)
}

const two_groups = """
  term fall 7
  term spring 7
  course Programming 4 85% fall spring
  course Algebra 3 80% fall spring
  course Probability 3 70% fall needs Algebra
  course Statistics 4 90% spring needs Algebra
  course Learning 3 88% spring needs Statistics or Probability Programming
  course Databases 3 91% fall needs Programming
  course Web 2 95% fall spring needs Databases
  course Capstone 3 97% fall spring needs Learning or Databases Statistics or Probability
  group Stats 1 of Probability Statistics
  group Advanced 2 of Databases Web Learning
  """

test "electives and choices are ranked like other courses and prerequisites" with scenarios {
  options = `-n 2003 --top 6`
  expect run(two_groups, options) == success("""
    8 courses, 18 to 20 credits. Simulated 2,003 students with seed 1.

    Time to graduate
    Mean 4.57 semesters (2.29 years), median 4, 90th percentile 6.

    semesters  students  so far
            4     1,186   59.2%  ########################################
            5       600   89.2%  #####################
            6       128   95.6%  #####
            7        73   99.2%  ###
       over 7        16  100.0%  #

    Courses that cost the most semesters per student

    course       taught       pass  timetable  failing   both    +/-
    Databases    fall only     91%      0.710    0.114  0.782  0.032
    Learning     spring only   88%      0.172    0.113  0.210  0.020
    Programming  every term    85%      0.000    0.176  0.176  0.022
    Statistics   spring only   90%      0.100    0.036  0.137  0.017
    Probability  fall only     70%      0.000    0.081  0.081  0.014
    Algebra      every term    80%      0.000    0.069  0.069  0.017

    Changes that would save the most semesters per student

    change                           now                        saved    +/-  sooner  later
    offer Databases in spring        fall only                  0.710  0.027   63.0%   0.0%
    waive Statistics for Learning    Statistics or Probability  0.682  0.022   66.8%   0.1%
    move Databases to spring         fall only                  0.606  0.029   57.7%   3.4%
    offer Learning in fall           spring only                0.172  0.018   16.5%   0.3%
    move Learning to fall            spring only                0.145  0.019   15.9%   2.1%
    waive Programming for Databases  needed                     0.136  0.017   12.0%   0.0%

    """)
}

test "a degree with a dead end is rejected" with scenarios {
  degree = """
    term fall 9
    course Probability 3 90% fall
    course Statistics 3 90% fall
    course Learning 3 90% fall needs Statistics
    group Stats 1 of Probability Statistics
    """

  expect run(degree) == refusal(
    1,
    "degree: dead end: Learning needs Statistics, which taking other electives can rule out",
  )
}

test "a student takes as many electives as each proposal asks for" with scenarios {
  degree = """
    term fall 12
    term spring 12
    group Arts 2 of Music Drama Film
    course Writing 3 100% fall spring
    course Film 3 100% fall spring
    course Drama 4 100% fall spring
    course Music 2 100% fall
    """

  options = `--student 1 --try "choose 1 from Arts" --try "choose 3 from Arts"`
  expect run(degree, options) == success("""
    Student 1 graduates after 1 semester

    year  term  earned  courses
       1  fall       8  Writing, Film, Music

    With "choose 1 from Arts", student 1 graduates after 1 semester

    year  term  earned  courses
       1  fall       5  Writing, Music

    With "choose 3 from Arts", student 1 graduates after 1 semester

    year  term  earned  courses
       1  fall      12  Writing, Film, Drama, Music

    """)
}

test "a group's count can be changed" with scenarios {
  options = `-n 2003 --seed 7 --try "choose 3 from Advanced" --try "choose 2 from Advanced"`
    + ` --try "choose 1 from Advanced, waive Databases for Capstone"`
    + ` --try "require Probability for Learning, choose 2 from Stats"`
  expect run(two_groups, options) == success("""
    8 courses, 18 to 20 credits. Simulated 2,003 students with seed 7.

    Time to graduate
    Mean 4.55 semesters (2.27 years), median 4, 90th percentile 5.

    semesters  students  so far
            4     1,187   59.3%  ########################################
            5       625   90.5%  ######################
            6       116   96.3%  ####
            7        68   99.7%  ###
       over 7         7  100.0%  #

    Your changes, by semesters saved per student

    change                                                 now                                 saved    +/-  sooner  later
    choose 1 from Advanced, waive Databases for Capstone   2 of 3, Learning or Databases       0.892  0.030   75.1%   0.0%
    choose 2 from Advanced                                 2 of 3                              0.000  0.000    0.0%   0.0%
    require Probability for Learning, choose 2 from Stats  Statistics or Probability, 1 of 2  -0.498  0.050    2.7%  32.5%
    choose 3 from Advanced                                 2 of 3                             -1.046  0.018    0.0%  98.0%

    """)
}

test "a proposal that makes a dead end, or has a bad count or group, is rejected" with scenarios {
  (proposal, reason) = each(
    (
      "choose 1 from Advanced",
      "dead end: Capstone needs Learning or Databases, which taking other electives can rule out",
    ),
    (
      "require Probability for Learning",
      "dead end: Learning needs Probability, which taking other electives can rule out",
    ),
    ("choose 0 from Stats", `expected a count from 1 to 2, not "0"`),
    ("choose 4 from Advanced, choose 2 from Advanced", `expected a count from 1 to 3, not "4"`),
    ("choose 1 from Web", `there's no group named "Web"`),
  )

  expect run(two_groups, "--try \"{proposal}\"") == refusal(1, "--try \"{proposal}\": {reason}")
}

const two_sequences = """
  term fall 8
  term spring 8
  course Programming1 4 100% fall spring
  course Calculus1 4 100% fall spring
  course Programming2 4 100% fall spring needs Programming1
  course Calculus2 4 100% fall spring needs Calculus1
  course Systems 4 100% spring needs Programming2
  """

test "both transcripts start from the credit, which is listed once in the file's order"
    with scenarios {
  options = `--passed Calculus1 --passed Programming1 --student 1 --try "move Systems to fall"`
  expect run(two_sequences, options) == success("""
    Students arrive with 8 credits: Programming1, Calculus1.

    Student 1 graduates after 2 semesters

    year  term    earned  courses
       1  fall        16  Programming2, Calculus2
       1  spring      20  Systems

    With "move Systems to fall", student 1 graduates after 3 semesters

    year  term    earned  courses
       1  fall        16  Programming2, Calculus2
       1  spring      16  -
       2  fall        20  Systems

    """)
}

const calculus_chain = """
  term fall 4
  term spring 4
  course Writing 4 100% fall spring
  course Calculus1 4 100% fall spring
  course Calculus2 4 50% spring needs Calculus1
  course Physics 4 100% fall spring needs Calculus2
  course Optics 4 100% fall spring needs Physics
  """

test "credit for a course doesn't cover its prerequisites" with scenarios {
  options = `--passed Calculus2 --student 1`
  expect run(calculus_chain, options) == success("""
    Students arrive with 4 credits: Calculus2.

    Student 1 graduates after 4 semesters

    year  term    earned  courses
       1  fall         8  Physics
       1  spring      12  Writing
       2  fall        16  Calculus1
       2  spring      20  Optics

    """)
}

test "a change to a course that students bring saves nothing" with scenarios {
  options =
    `--passed Calculus2 -n 100 --try "offer Calculus2 in fall" --try "pass 100% in Calculus2"`
      + ` --try "waive Calculus1 for Calculus2" --try "allow 8 credits in fall"`
  expect run(calculus_chain, options) == success("""
    Students arrive with 4 credits: Calculus2.

    5 courses, 20 credits. Simulated 100 students with seed 1.

    Time to graduate
    Mean 4.00 semesters (2.00 years), median 4, 90th percentile 4.

    semesters  students  so far
            4       100  100.0%  ########################################

    Your changes, by semesters saved per student

    change                         now          saved    +/-  sooner  later
    allow 8 credits in fall        4 credits    1.000  0.000  100.0%   0.0%
    offer Calculus2 in fall        spring only  0.000  0.000    0.0%   0.0%
    pass 100% in Calculus2         50%          0.000  0.000    0.0%   0.0%
    waive Calculus1 for Calculus2  needed       0.000  0.000    0.0%   0.0%

    """)
}

const advanced_group = """
  term fall 6
  term spring 6
  group Advanced 2 of Databases Graphics Web
  course Lab 1 100% fall
  course Databases 3 100% fall
  course Graphics 3 100% fall
  course Web 3 100% spring
  course Project 3 100% fall spring needs Lab
  """

test "an elective that students bring counts toward its group" with scenarios {
  options = `--passed Web --student 1`
  expect run(advanced_group, options) == success("""
    Students arrive with 3 credits: Web.

    Student 1 graduates after 2 semesters

    year  term    earned  courses
       1  fall         7  Lab, Databases
       1  spring      10  Project

    """)
}

const one_choice = """
  term fall 3
  term spring 3
  course Learning 3 100% fall spring needs Probability or Statistics
  course Probability 3 100% fall spring
  course Statistics 1 100% spring
  """

test "a course that students bring meets a choice at once" with scenarios {
  options = `--passed Statistics --student 1`
  expect run(one_choice, options) == success("""
    Students arrive with 1 credit: Statistics.

    Student 1 graduates after 2 semesters

    year  term    earned  courses
       1  fall         4  Learning
       1  spring       7  Probability

    """)
}

test "the rankings are for the students who arrive with credit" with scenarios {
  degree = """
    term fall 8
    term spring 8
    course Programming1 4 60% fall
    course Calculus1 4 78% fall spring
    course Programming2 4 82% fall spring needs Programming1
    course DataStructures 4 80% fall spring needs Programming2
    course Systems 4 72% spring needs DataStructures
    course Capstone 4 97% fall spring needs Systems Calculus1
    """

  options = `--passed Programming1 -n 2000 --top 4`
  expect run(degree, options) == success("""
    Students arrive with 4 credits: Programming1.

    6 courses, 24 credits. Simulated 2,000 students with seed 1.

    Time to graduate
    Mean 6.06 semesters (3.03 years), median 5, 90th percentile 9.

    semesters  students  so far
            5     1,235   61.8%  ########################################
            6        43   63.9%  ##
            7       491   88.5%  ################
            8        18   89.3%  #
            9       140   96.3%  #####
           10         1   96.4%  #
           11        54   99.1%  ##
      over 11        18  100.0%  #

    Courses that cost the most semesters per student

    course          taught       pass  timetable  failing   both    +/-
    Systems         spring only   72%      1.113    0.790  1.505  0.069
    DataStructures  every term    80%      0.000    0.165  0.165  0.026
    Programming2    every term    82%      0.000    0.132  0.132  0.023
    Capstone        every term    97%      0.000    0.035  0.035  0.009

    Changes that would save the most semesters per student

    change                                 now          saved    +/-  sooner  later
    waive DataStructures for Systems       needed       2.045  0.023   99.5%   0.0%
    waive Programming2 for DataStructures  needed       1.714  0.033   85.9%   0.0%
    offer Systems in fall                  spring only  1.113  0.038   79.8%   0.0%
    waive Systems for Capstone             needed       1.027  0.009   99.5%   0.0%

    """)
}

test "a course that's named twice counts once" with scenarios {
  expect run(two_springs, "--passed A --passed A --student 1") == success("""
    Students arrive with 3 credits: A.

    Student 1 graduates after 2 semesters

    year  term    earned  courses
       1  fall         3  -
       1  spring       6  B

    """)
}

test "credit for an unknown course is rejected" with scenarios {
  expect run(two_sequences, "--passed Calculus9")
    == refusal(1, `--passed: there's no course named "Calculus9"`)
}

test "a degree that leaves the students nothing to take is rejected" with scenarios {
  expect run(one_choice, "--passed Learning --passed Probability --passed Statistics")
    == refusal(1, "degree: students arrive with nothing left to take")
}

test "a proposal that leaves the students nothing to take is rejected" with scenarios {
  proposal = `--try "choose 1 from Advanced"`
  expect run(advanced_group, "--passed Lab --passed Project --passed Web {proposal}")
    == refusal(1, "{proposal}: students arrive with nothing left to take")
}

test "students can't bring more of a group than its count, or a proposal's" with scenarios {
  proposal = `--try "choose 1 from Advanced"`
  (options, message) = each(
    ("--passed Databases", "degree: students bring 3 electives of Advanced, but may pass only 2"),
    (proposal, "{proposal}: students bring 2 electives of Advanced, but may pass only 1"),
  )

  expect run(advanced_group, "--passed Graphics --passed Web {options}") == refusal(1, message)
}

test "credit doesn't excuse a flaw in the courses that it covers" with scenarios {
  (proposal, reason) = each(
    ("require B for A", "circular prerequisites: A needs B needs A"),
    ("cancel A in spring", "A is never taught"),
  )

  expect run(two_springs, "--passed A --try \"{proposal}\"")
    == refusal(1, "--try \"{proposal}\": {reason}")
}

test "a catalog's \"A, B, or C\" is rejected, with a way to write each meaning" with scenarios {
  degree = """
    term fall 18
    term spring 18
    course A 3 100% spring
    course B 3 100% fall
    course C 3 100% fall
    course D 3 100% spring needs A, B, or C
    """

  message = `degree:6: prerequisites with both a comma and "or" can be read two ways: write`
    + ` "A or B or C" for any one of them, or "A B or C" for A and either of the others`
  expect run(degree) == refusal(1, message)
}

test "other commas are spaces, and a comment may say anything" with scenarios {
  degree = """
    #Commas, or comments, that are still fine.
    term fall 18
    term spring 18
    course A 3 100% spring
    course B 3 100% fall
    course C 3 100% fall
    course D 3 100% fall, spring needs A or B or C # was C#, or Java
    course E 3 100% spring needs B, C\t#both, not one or the other
    """

  options = `--student 1`
  expect run(degree, options) == success("""
    Student 1 graduates after 2 semesters

    year  term    earned  courses
       1  fall         6  B, C
       1  spring      15  A, D, E

    """)
}

test "a \"#\" inside a word is rejected" with scenarios {
  degree = """
    term fall 18
    term spring 18
    course C 3 100% fall
    course DB 3 100% spring
    course Web 3 100% fall spring needs C# DB
    """

  message = `degree:5: "#" starts a comment, so it must begin the line or follow a space or a tab`
  expect run(degree) == refusal(1, message)
}

const one_of_two = """
  term fall 3
  term spring 3
  group G 1 of X Y
  course A 3 100% fall spring
  course B 3 100% fall
  course X 3 100% fall spring
  course Y 3 100% spring needs A
  """

test "nobody hurries for an elective of a group that credit fills" with scenarios {
  options = `--passed X -n 100`
  expect run(one_of_two, options) == success("""
    Students arrive with 3 credits: X.

    4 courses, 9 credits. Simulated 100 students with seed 1.

    Time to graduate
    Mean 2.00 semesters (1.00 years), median 2, 90th percentile 2.

    semesters  students  so far
            2       100  100.0%  ########################################

    No one course's timetable or failures delay graduation.
    Courses that cause the same delay hide each other, so change them together in one --try.

    Changes that would save the most semesters per student

    change                   now        saved    +/-  sooner  later
    allow 6 credits in fall  3 credits  1.000  0.000  100.0%   0.0%

    """)
}

test "a higher count makes a filled group's electives urgent again" with scenarios {
  options = `--passed X --student 1 --try "waive A for Y" --try "choose 2 from G"`
  expect run(one_of_two, options) == success("""
    Students arrive with 3 credits: X.

    Student 1 graduates after 2 semesters

    year  term    earned  courses
       1  fall         6  B
       1  spring       9  A

    With "waive A for Y", student 1 graduates after 2 semesters

    year  term    earned  courses
       1  fall         6  B
       1  spring       9  A

    With "choose 2 from G", student 1 graduates after 3 semesters

    year  term    earned  courses
       1  fall         6  A
       1  spring       9  Y
       2  fall        12  B

    """)
}

test "a lower count that credit fills takes away the group's urgency" with scenarios {
  options = `--passed X --student 1 --try "choose 1 from G"`
  expect run(one_of_two.replace("G 1 of", "G 2 of"), options) == success("""
    Students arrive with 3 credits: X.

    Student 1 graduates after 3 semesters

    year  term    earned  courses
       1  fall         6  A
       1  spring       9  Y
       2  fall        12  B

    With "choose 1 from G", student 1 graduates after 2 semesters

    year  term    earned  courses
       1  fall         6  B
       1  spring       9  A

    """)
}

test "students can't bring another elective of a group that their credit fills" with scenarios {
  expect run(one_of_two, "--passed X --passed Y")
    == refusal(1, "degree: students bring 2 electives of G, but may pass only 1")
}

const placement = """
  term fall 18
  term spring 18
  term summer 6
  course A 3 100% spring
  course B 3 100% fall
  course Placement 12 100% fall spring summer needs A
  """

test "the report points out an offering that's over its term's limit" with scenarios {
  options = `-n 100 --try "allow 12 credits in summer"`
  expect run(placement, options) == success("""
    3 courses, 18 credits. Simulated 100 students with seed 1.
    Placement can't be taken in summer: it has 12 credits, and the limit is 6.

    Time to graduate
    Mean 4.00 terms (1.33 years), median 4, 90th percentile 4.

    terms  students  so far
        4       100  100.0%  ########################################

    Your changes, by terms saved per student

    change                      now        saved    +/-  sooner  later
    allow 12 credits in summer  6 credits  1.000  0.000  100.0%   0.0%

    """)
}

const over_the_limit = """
  term fall 9
  term winter 0
  term summer 3
  course Thesis 6 100% summer fall winter summer
  course Essay 3 100% fall summer
  course Lab 1 100% winter summer
  """

test "offerings over the limit are the file's, whatever is brought or proposed" with scenarios {
  options = each(
    "",
    "--passed Thesis",
    `--try "cancel Lab in winter"`,
    `--try "offer Essay in winter, allow 2 credits in summer"`,
  )

  expect run(over_the_limit, "-n 1 {options}").stdout.contains("""
    3 courses, 10 credits. Simulated 1 student with seed 1.
    Thesis can't be taken in winter: it has 6 credits, and the limit is 0.
    Thesis can't be taken in summer: it has 6 credits, and the limit is 3.
    Lab can't be taken in winter: it has 1 credit, and the limit is 0.

    Time to graduate
    """)

  transcript = run(over_the_limit, "--student 1 {options}").stdout
  expect transcript.contains("graduates") and not transcript.contains("can't be taken")
}

test "a lecture and its lab hide each other, and the report says what to try" with scenarios {
  degree = """
    term fall 18
    term spring 18
    course Lecture 3 100% spring
    course Lab 1 100% spring
    """

  options = `-n 100`
  expect run(degree, options) == success("""
    2 courses, 4 credits. Simulated 100 students with seed 1.

    Time to graduate
    Mean 2.00 semesters (1.00 years), median 2, 90th percentile 2.

    semesters  students  so far
            2       100  100.0%  ########################################

    No one course's timetable or failures delay graduation.
    Courses that cause the same delay hide each other, so change them together in one --try.

    None of the single changes that were tried saves time.

    """)
}
