// The transcripts that the command shows for --student.
import server/scenarios
import ../main { run, success }
import ./degrees {
  advanced_group, calculus_chain, one_choice, one_of_two, two_sequences, two_springs,
}

test "a student's transcript, with and without a change" with scenarios {
  expected = """
    Student 7 graduates after 4 semesters

    year  term    earned  courses
       1  fall         0  -
       1  spring       3  A
       2  fall         3  -
       2  spring       6  B

    With "offer A in fall", student 7 graduates after 2 semesters

    year  term    earned  courses
       1  fall         3  A
       1  spring       6  B

    """

  expect run(two_springs, `--student 7 --try "offer A in fall"`) == success(expected)
}

test "other commas are spaces, and a comment may say anything" with scenarios {
  degree = """
    #Commas, or comments, that are still fine.
    term fall 18
    term spring 18
    course A 3 100% spring
    course B 3 100% fall
    course C 3 100% fall
    course D 3 100% fall, spring needs A or B or C # was C#, or Java
    course E 3 100% spring needs B, C\t#both, not one or the other
    """

  options = `--student 1`
  expect run(degree, options) == success("""
    Student 1 graduates after 2 semesters

    year  term    earned  courses
       1  fall         6  B, C
       1  spring      15  A, D, E

    """)
}

test "a term or a group may be named \"or\", and a course \"needs\"" with scenarios {
  degree = "term fall 3\r\nterm or 3\r\ngroup or 1 of A, B\r\ncourse A 3 100% or\r\n"
    + "course B 2 100% fall\r\ncourse needs, 3 100% fall, or needs A or B\r\n"

  expect run(degree, `--student 1`) == success("""
    Student 1 graduates after 2 semesters

    year  term  earned  courses
       1  fall       2  B
       1  or         5  needs

    """)
}

test "a failed elective doesn't bind a student" with scenarios {
  degree = """
    term fall 9
    term spring 9
    course Statistics 3 100% spring
    course Probability 4 0.01% fall spring
    course Learning 3 100% fall spring needs Probability or Statistics
    group Stats 1 of Probability Statistics
    """

  options = `--student 1`
  expect run(degree, options) == success("""
    Student 1 graduates after 3 semesters

    year  term    earned  courses
       1  fall         0  Probability (failed)
       1  spring       3  Statistics
       2  fall         6  Learning

    """)
}

test "a student takes as many electives as each proposal asks for" with scenarios {
  degree = """
    term fall 12
    term spring 12
    group Arts 2 of Music Drama Film
    course Writing 3 100% fall spring
    course Film 3 100% fall spring
    course Drama 4 100% fall spring
    course Music 2 100% fall
    """

  options = `--student 1 --try "choose 1 from Arts" --try "choose 3 from Arts"`
  expect run(degree, options) == success("""
    Student 1 graduates after 1 semester

    year  term  earned  courses
       1  fall       8  Writing, Film, Music

    With "choose 1 from Arts", student 1 graduates after 1 semester

    year  term  earned  courses
       1  fall       5  Writing, Music

    With "choose 3 from Arts", student 1 graduates after 1 semester

    year  term  earned  courses
       1  fall      12  Writing, Film, Drama, Music

    """)
}

test "both transcripts start from the credit, which is listed once in the file's order"
    with scenarios {
  options = `--passed Calculus1 --passed Programming1 --student 1 --try "move Systems to fall"`
  expect run(two_sequences, options) == success("""
    Students arrive with 8 credits: Programming1, Calculus1.

    Student 1 graduates after 2 semesters

    year  term    earned  courses
       1  fall        16  Programming2, Calculus2
       1  spring      20  Systems

    With "move Systems to fall", student 1 graduates after 3 semesters

    year  term    earned  courses
       1  fall        16  Programming2, Calculus2
       1  spring      16  -
       2  fall        20  Systems

    """)
}

test "a course that's named twice counts once" with scenarios {
  expect run(two_springs, "--passed A --passed A --student 1") == success("""
    Students arrive with 3 credits: A.

    Student 1 graduates after 2 semesters

    year  term    earned  courses
       1  fall         3  -
       1  spring       6  B

    """)
}

test "credit meets a repeated prerequisite, and a bare \"needs\" asks for none" with scenarios {
  degree = """
    term fall 6
    term spring 6
    course A 3 100% spring needs
    course B 3 100% spring needs A A
    course C 3 100% fall needs
    """

  expect run(degree, `--passed A --passed A --student 1`) == success("""
    Students arrive with 3 credits: A.

    Student 1 graduates after 2 semesters

    year  term    earned  courses
       1  fall         6  C
       1  spring       9  B

    """)
}

test "credit for a course doesn't cover its prerequisites" with scenarios {
  options = `--passed Calculus2 --student 1`
  expect run(calculus_chain, options) == success("""
    Students arrive with 4 credits: Calculus2.

    Student 1 graduates after 4 semesters

    year  term    earned  courses
       1  fall         8  Physics
       1  spring      12  Writing
       2  fall        16  Calculus1
       2  spring      20  Optics

    """)
}

test "a course that students bring meets a choice at once" with scenarios {
  options = `--passed Statistics --student 1`
  expect run(one_choice, options) == success("""
    Students arrive with 1 credit: Statistics.

    Student 1 graduates after 2 semesters

    year  term    earned  courses
       1  fall         4  Learning
       1  spring       7  Probability

    """)
}

test "an elective that students bring counts toward its group" with scenarios {
  options = `--passed Web --student 1`
  expect run(advanced_group, options) == success("""
    Students arrive with 3 credits: Web.

    Student 1 graduates after 2 semesters

    year  term    earned  courses
       1  fall         7  Lab, Databases
       1  spring      10  Project

    """)
}

test "a higher count makes a filled group's electives urgent again" with scenarios {
  options = `--passed X --student 1 --try "waive A for Y" --try "choose 2 from G"`
  expect run(one_of_two, options) == success("""
    Students arrive with 3 credits: X.

    Student 1 graduates after 2 semesters

    year  term    earned  courses
       1  fall         6  B
       1  spring       9  A

    With "waive A for Y", student 1 graduates after 2 semesters

    year  term    earned  courses
       1  fall         6  B
       1  spring       9  A

    With "choose 2 from G", student 1 graduates after 3 semesters

    year  term    earned  courses
       1  fall         6  A
       1  spring       9  Y
       2  fall        12  B

    """)
}

test "a lower count that credit fills takes away the group's urgency" with scenarios {
  options = `--passed X --student 1 --try "choose 1 from G"`
  expect run(one_of_two.replace("G 1 of", "G 2 of"), options) == success("""
    Students arrive with 3 credits: X.

    Student 1 graduates after 3 semesters

    year  term    earned  courses
       1  fall         6  A
       1  spring       9  Y
       2  fall        12  B

    With "choose 1 from G", student 1 graduates after 2 semesters

    year  term    earned  courses
       1  fall         6  B
       1  spring       9  A

    """)
}
