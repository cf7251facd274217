// The command's report on the changes that --try proposes.
import server/scenarios
import ../main { run, success }
import ./degrees { calculus_chain, two_groups, two_springs }

test "ranks the changes that are proposed, even those that don't help" with scenarios {
  options = `--try "allow 2 credits in fall" --try "move A to fall, move B to fall"`
    + ` --try "offer A in fall"`

  expect run(two_springs, options).stdout.ends_with("""
    Your changes, by semesters saved per student

    change                          now                       saved    +/-  sooner  later
    offer A in fall                 spring only               2.000  0.000  100.0%   0.0%
    move A to fall, move B to fall  spring only, spring only  1.000  0.000  100.0%   0.0%
    allow 2 credits in fall         6 credits                 0.000  0.000    0.0%   0.0%

    """)
}

test "a change that outlasts the simulation says so" with scenarios {
  expect run(two_springs, `-n 3 --try "pass 0.01% in A"`).stdout.ends_with(
    "With \"pass 0.01% in A\", 3 students hadn't graduated when the simulation stopped.\n"
  )
}

test "a student who hasn't graduated counts as 255 on either side" with scenarios {
  degree = """
    term year 3
    course A 3 0.01% year
    """

  expect run(degree, `-n 3 --try "pass 0.02% in A" --try "pass 100% in A"`) == success("""
    1 course, 3 credits. Simulated 3 students with seed 1.

    Time to graduate
    Mean 255.00 terms (255.00 years), median over 254, 90th percentile over 254.
    3 students hadn't graduated after 254 terms. They count as 255, so the mean is too low and savings may be missed.

       terms  students  so far
    over 254         3  100.0%  ########################################

    Your changes, by terms saved per student

    change           now      saved     +/-  sooner  later
    pass 100% in A   0.01%  254.000   0.000  100.0%   0.0%
    pass 0.02% in A  0.01%   50.667  99.307   33.3%   0.0%
    With "pass 0.02% in A", 2 students hadn't graduated when the simulation stopped.

    """)
}

test "a choice is waived or narrowed as a whole" with scenarios {
  degree = """
    term fall 9
    term spring 9
    course Algebra 3 100% fall spring
    course Calculus 3 100% spring
    course Probability 3 100% fall needs Calculus
    course Statistics 3 100% spring
    course Learning 3 100% fall spring needs Probability or Statistics Algebra
    """

  options = `-n 10 --try "require Probability for Learning"`
    + ` --try "require Statistics for Learning" --try "waive Probability for Learning"`
    + ` --try "waive Statistics for Learning, waive Algebra for Learning"`
  expect run(degree, options) == success("""
    5 courses, 15 credits. Simulated 10 students with seed 1.

    Time to graduate
    Mean 3.00 semesters (1.50 years), median 3, 90th percentile 3.

    semesters  students  so far
            3        10  100.0%  ########################################

    Your changes, by semesters saved per student

    change                                                     now                                 saved    +/-  sooner   later
    require Statistics for Learning                            Probability or Statistics           0.000  0.000    0.0%    0.0%
    waive Probability for Learning                             Probability or Statistics           0.000  0.000    0.0%    0.0%
    waive Statistics for Learning, waive Algebra for Learning  Probability or Statistics, needed   0.000  0.000    0.0%    0.0%
    require Probability for Learning                           Probability or Statistics          -1.000  0.000    0.0%  100.0%

    """)
}

test "a group's count can be changed" with scenarios {
  options = `-n 2003 --seed 7 --try "choose 3 from Advanced" --try "choose 2 from Advanced"`
    + ` --try "choose 1 from Advanced, waive Databases for Capstone"`
    + ` --try "require Probability for Learning, choose 2 from Stats"`
  expect run(two_groups, options) == success("""
    8 courses, 18 to 20 credits. Simulated 2,003 students with seed 7.

    Time to graduate
    Mean 4.55 semesters (2.27 years), median 4, 90th percentile 5.

    semesters  students  so far
            4     1,187   59.3%  ########################################
            5       625   90.5%  ######################
            6       116   96.3%  ####
            7        68   99.7%  ###
       over 7         7  100.0%  #

    Your changes, by semesters saved per student

    change                                                 now                                 saved    +/-  sooner  later
    choose 1 from Advanced, waive Databases for Capstone   2 of 3, Learning or Databases       0.892  0.030   75.1%   0.0%
    choose 2 from Advanced                                 2 of 3                              0.000  0.000    0.0%   0.0%
    require Probability for Learning, choose 2 from Stats  Statistics or Probability, 1 of 2  -0.498  0.050    2.7%  32.5%
    choose 3 from Advanced                                 2 of 3                             -1.046  0.018    0.0%  98.0%

    """)
}

test "a change to a course that students bring saves nothing" with scenarios {
  options =
    `--passed Calculus2 -n 100 --try "offer Calculus2 in fall" --try "pass 100% in Calculus2"`
      + ` --try "waive Calculus1 for Calculus2" --try "allow 8 credits in fall"`
  expect run(calculus_chain, options) == success("""
    Students arrive with 4 credits: Calculus2.

    5 courses, 20 credits. Simulated 100 students with seed 1.

    Time to graduate
    Mean 4.00 semesters (2.00 years), median 4, 90th percentile 4.

    semesters  students  so far
            4       100  100.0%  ########################################

    Your changes, by semesters saved per student

    change                         now          saved    +/-  sooner  later
    allow 8 credits in fall        4 credits    1.000  0.000  100.0%   0.0%
    offer Calculus2 in fall        spring only  0.000  0.000    0.0%   0.0%
    pass 100% in Calculus2         50%          0.000  0.000    0.0%   0.0%
    waive Calculus1 for Calculus2  needed       0.000  0.000    0.0%   0.0%

    """)
}

const placement = """
  term fall 18
  term spring 18
  term summer 6
  course A 3 100% spring
  course B 3 100% fall
  course Placement 12 100% fall spring summer needs A
  """

test "the report points out an offering that's over its term's limit" with scenarios {
  options = `-n 100 --try "allow 12 credits in summer"`
  expect run(placement, options) == success("""
    3 courses, 18 credits. Simulated 100 students with seed 1.
    Placement can't be taken in summer: it has 12 credits, and the limit is 6.

    Time to graduate
    Mean 4.00 terms (1.33 years), median 4, 90th percentile 4.

    terms  students  so far
        4       100  100.0%  ########################################

    Your changes, by terms saved per student

    change                      now        saved    +/-  sooner  later
    allow 12 credits in summer  6 credits  1.000  0.000  100.0%   0.0%

    """)
}
