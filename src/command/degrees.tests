// The degrees that the command's tests share.

// Nobody fails, so the results can be worked out by hand. B waits a year for its second spring.
pub const two_springs = """
  term fall 6
  term spring 6
  course A 3 100% spring
  course B 3 100% spring needs A
  """

pub const two_groups = """
  term fall 7
  term spring 7
  course Programming 4 85% fall spring
  course Algebra 3 80% fall spring
  course Probability 3 70% fall needs Algebra
  course Statistics 4 90% spring needs Algebra
  course Learning 3 88% spring needs Statistics or Probability Programming
  course Databases 3 91% fall needs Programming
  course Web 2 95% fall spring needs Databases
  course Capstone 3 97% fall spring needs Learning or Databases Statistics or Probability
  group Stats 1 of Probability Statistics
  group Advanced 2 of Databases Web Learning
  """

pub const two_sequences = """
  term fall 8
  term spring 8
  course Programming1 4 100% fall spring
  course Calculus1 4 100% fall spring
  course Programming2 4 100% fall spring needs Programming1
  course Calculus2 4 100% fall spring needs Calculus1
  course Systems 4 100% spring needs Programming2
  """

pub const advanced_group = """
  term fall 6
  term spring 6
  group Advanced 2 of Databases Graphics Web
  course Lab 1 100% fall
  course Databases 3 100% fall
  course Graphics 3 100% fall
  course Web 3 100% spring
  course Project 3 100% fall spring needs Lab
  """

pub const one_choice = """
  term fall 3
  term spring 3
  course Learning 3 100% fall spring needs Probability or Statistics
  course Probability 3 100% fall spring
  course Statistics 1 100% spring
  """

pub const one_of_two = """
  term fall 3
  term spring 3
  group G 1 of X Y
  course A 3 100% fall spring
  course B 3 100% fall
  course X 3 100% fall spring
  course Y 3 100% spring needs A
  """

pub const calculus_chain = """
  term fall 4
  term spring 4
  course Writing 4 100% fall spring
  course Calculus1 4 100% fall spring
  course Calculus2 4 50% spring needs Calculus1
  course Physics 4 100% fall spring needs Calculus2
  course Optics 4 100% fall spring needs Physics
  """
