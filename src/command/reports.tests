// The command's whole report, with its two rankings.
import server/scenarios
import ../main { run, success }
import ./degrees { one_of_two, two_groups, two_springs }

const sample: [u8] = embed "../../samples/computing.txt"
const sample_report: [u8] = embed "../../test/computing.out"
const electives: [u8] = embed "../../samples/electives.txt"
const electives_report: [u8] = embed "../../test/electives.out"

test "a whole report" with scenarios {
  expected = """
    2 courses, 6 credits. Simulated 300 students with seed 1.

    Time to graduate
    Mean 4.00 semesters (2.00 years), median 4, 90th percentile 4.

    semesters  students  so far
            4       300  100.0%  ########################################

    Courses that cost the most semesters per student

    course  taught       pass  timetable  failing   both    +/-
    A       spring only  100%      2.000    0.000  2.000  0.000
    B       spring only  100%      1.000    0.000  1.000  0.000

    Changes that would save the most semesters per student

    change           now          saved    +/-  sooner  later
    offer A in fall  spring only  2.000  0.000  100.0%   0.0%
    move A to fall   spring only  2.000  0.000  100.0%   0.0%
    waive A for B    needed       2.000  0.000  100.0%   0.0%
    offer B in fall  spring only  1.000  0.000  100.0%   0.0%
    move B to fall   spring only  1.000  0.000  100.0%   0.0%

    """

  expect run(two_springs, "-n 300") == success(expected)
}

// Tests run one lane at a time. test/run.sh expects this same report from the built program.
test "the sample's report" with scenarios {
  set_time_limit(120s)
  expect run(sample.utf8_lossy(), "-n 300 --top 3") == success(sample_report.utf8_lossy())
}

test "the report for the sample with electives" with scenarios {
  set_time_limit(120s)
  expect run(electives.utf8_lossy(), "-n 300 --top 3") == success(electives_report.utf8_lossy())
}

test "a degree that nothing delays" with scenarios {
  expect run("term year 9\ncourse A 3 100% year", "-n 1").stdout.ends_with("""
    No one course's timetable or failures delay graduation.
    Courses that cause the same delay hide each other, so change them together in one --try.

    None of the single changes that were tried saves time.

    """)
}

test "a lecture and its lab hide each other, and the report says what to try" with scenarios {
  degree = """
    term fall 18
    term spring 18
    course Lecture 3 100% spring
    course Lab 1 100% spring
    """

  options = `-n 100`
  expect run(degree, options) == success("""
    2 courses, 4 credits. Simulated 100 students with seed 1.

    Time to graduate
    Mean 2.00 semesters (1.00 years), median 2, 90th percentile 2.

    semesters  students  so far
            2       100  100.0%  ########################################

    No one course's timetable or failures delay graduation.
    Courses that cause the same delay hide each other, so change them together in one --try.

    None of the single changes that were tried saves time.

    """)
}

test "electives and choices are ranked like other courses and prerequisites" with scenarios {
  options = `-n 2003 --top 6`
  expect run(two_groups, options) == success("""
    8 courses, 18 to 20 credits. Simulated 2,003 students with seed 1.

    Time to graduate
    Mean 4.57 semesters (2.29 years), median 4, 90th percentile 6.

    semesters  students  so far
            4     1,186   59.2%  ########################################
            5       600   89.2%  #####################
            6       128   95.6%  #####
            7        73   99.2%  ###
       over 7        16  100.0%  #

    Courses that cost the most semesters per student

    course       taught       pass  timetable  failing   both    +/-
    Databases    fall only     91%      0.710    0.114  0.782  0.032
    Learning     spring only   88%      0.172    0.113  0.210  0.020
    Programming  every term    85%      0.000    0.176  0.176  0.022
    Statistics   spring only   90%      0.100    0.036  0.137  0.017
    Probability  fall only     70%      0.000    0.081  0.081  0.014
    Algebra      every term    80%      0.000    0.069  0.069  0.017

    Changes that would save the most semesters per student

    change                           now                        saved    +/-  sooner  later
    offer Databases in spring        fall only                  0.710  0.027   63.0%   0.0%
    waive Statistics for Learning    Statistics or Probability  0.682  0.022   66.8%   0.1%
    move Databases to spring         fall only                  0.606  0.029   57.7%   3.4%
    offer Learning in fall           spring only                0.172  0.018   16.5%   0.3%
    move Learning to fall            spring only                0.145  0.019   15.9%   2.1%
    waive Programming for Databases  needed                     0.136  0.017   12.0%   0.0%

    """)
}

test "the rankings are for the students who arrive with credit" with scenarios {
  degree = """
    term fall 8
    term spring 8
    course Programming1 4 60% fall
    course Calculus1 4 78% fall spring
    course Programming2 4 82% fall spring needs Programming1
    course DataStructures 4 80% fall spring needs Programming2
    course Systems 4 72% spring needs DataStructures
    course Capstone 4 97% fall spring needs Systems Calculus1
    """

  options = `--passed Programming1 -n 2000 --top 4`
  expect run(degree, options) == success("""
    Students arrive with 4 credits: Programming1.

    6 courses, 24 credits. Simulated 2,000 students with seed 1.

    Time to graduate
    Mean 6.06 semesters (3.03 years), median 5, 90th percentile 9.

    semesters  students  so far
            5     1,235   61.8%  ########################################
            6        43   63.9%  ##
            7       491   88.5%  ################
            8        18   89.3%  #
            9       140   96.3%  #####
           10         1   96.4%  #
           11        54   99.1%  ##
      over 11        18  100.0%  #

    Courses that cost the most semesters per student

    course          taught       pass  timetable  failing   both    +/-
    Systems         spring only   72%      1.113    0.790  1.505  0.069
    DataStructures  every term    80%      0.000    0.165  0.165  0.026
    Programming2    every term    82%      0.000    0.132  0.132  0.023
    Capstone        every term    97%      0.000    0.035  0.035  0.009

    Changes that would save the most semesters per student

    change                                 now          saved    +/-  sooner  later
    waive DataStructures for Systems       needed       2.045  0.023   99.5%   0.0%
    waive Programming2 for DataStructures  needed       1.714  0.033   85.9%   0.0%
    offer Systems in fall                  spring only  1.113  0.038   79.8%   0.0%
    waive Systems for Capstone             needed       1.027  0.009   99.5%   0.0%

    """)
}

test "nobody hurries for an elective of a group that credit fills" with scenarios {
  options = `--passed X -n 100`
  expect run(one_of_two, options) == success("""
    Students arrive with 3 credits: X.

    4 courses, 9 credits. Simulated 100 students with seed 1.

    Time to graduate
    Mean 2.00 semesters (1.00 years), median 2, 90th percentile 2.

    semesters  students  so far
            2       100  100.0%  ########################################

    No one course's timetable or failures delay graduation.
    Courses that cause the same delay hide each other, so change them together in one --try.

    Changes that would save the most semesters per student

    change                   now        saved    +/-  sooner  later
    allow 6 credits in fall  3 credits  1.000  0.000  100.0%   0.0%

    """)
}

test "a waived choice goes by its first course, even if credit rules that out" with scenarios {
  degree = """
    term fall 6
    term spring 6
    group G 1 of X Y
    course X 3 100% fall
    course Y 3 100% fall
    course B 3 100% spring
    course Z 3 100% fall spring needs Y or B
    """

  expect run(degree, `--passed X -n 1`) == success("""
    Students arrive with 3 credits: X.

    4 courses, 9 credits. Simulated 1 student with seed 1.

    Time to graduate
    Mean 3.00 semesters (1.50 years), median 3, 90th percentile 3.

    semesters  students  so far
            3         1  100.0%  ########################################

    Courses that cost the most semesters per student

    course  taught       pass  timetable  failing   both  +/-
    B       spring only  100%      1.000    0.000  1.000    ?

    Changes that would save the most semesters per student

    change           now          saved  +/-  sooner  later
    offer B in fall  spring only  1.000    ?  100.0%   0.0%
    move B to fall   spring only  1.000    ?  100.0%   0.0%
    waive Y for Z    Y or B       1.000    ?  100.0%   0.0%

    """)
}

const over_the_limit = """
  term fall 9
  term winter 0
  term summer 3
  course Thesis 6 100% summer fall winter summer
  course Essay 3 100% fall summer
  course Lab 1 100% winter summer
  """

test "offerings over the limit are the file's, whatever is brought or proposed" with scenarios {
  options = each(
    "",
    "--passed Thesis",
    `--try "cancel Lab in winter"`,
    `--try "offer Essay in winter, allow 2 credits in summer"`,
  )

  expect run(over_the_limit, "-n 1 {options}").stdout.contains("""
    3 courses, 10 credits. Simulated 1 student with seed 1.
    Thesis can't be taken in winter: it has 6 credits, and the limit is 0.
    Thesis can't be taken in summer: it has 6 credits, and the limit is 3.
    Lab can't be taken in winter: it has 1 credit, and the limit is 0.

    Time to graduate
    """)

  transcript = run(over_the_limit, "--student 1 {options}").stdout
  expect transcript.contains("graduates") and not transcript.contains("can't be taken")
}
