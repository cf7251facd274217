import ./degree_file

fn one_course() -> Degree {
  degree_file.parse("term fall 3\nterm spring 3\ncourse A 3 50% spring")
}

test "the slowest students share a row" {
  graduations = Graduations { by_term: [0, 0, 1200, 0, 785, 0, 10, 5, 0] }
  expect time_to_graduate(one_course(), graduations) == """
    Time to graduate
    Mean 2.82 semesters (1.41 years), median 2, 90th percentile 4.

    semesters  students  so far
            2     1,200   60.0%  ########################################
            3         0   60.0%
            4       785   99.3%  ###########################
       over 4        15  100.0%  #

    """
}

test "students who never graduate aren't hidden" {
  expect time_to_graduate(one_course(), Graduations { by_term: [0, 0, 3, 1] }) == """
    Time to graduate
    Mean 2.25 semesters (1.13 years), median 2, 90th percentile over 2.
    1 student hadn't graduated after 2 semesters. They count as 3, so the mean is too low and savings may be missed.

    semesters  students  so far
            2         3   75.0%  ########################################
       over 2         1  100.0%  ##############

    """
}

test "a failed course earns nothing" {
  terms: List<List<Attempt>> = [[], [Attempt { course: 0, is_passed: false }]]
  expect transcript("Student 1", one_course(), terms) == """
    Student 1 hasn't graduated after 2 semesters

    year  term    earned  courses
       1  fall         0  -
       1  spring       0  A (failed)

    """
}
