# The computing degree as its catalog has it, with two elective groups and choices of prerequisites.

term fall    18
term spring  18

#      name      count
group  Stats     1 of  Probability Statistics
group  Advanced  6 of  Databases Theory Networks Compilers Security Learning Graphics Web Vision Robotics

#       code            credits  pass  taught
course  Programming1    4        84%   fall spring
course  Programming2    4        82%   fall spring  needs Programming1
course  Calculus1       4        78%   fall spring
course  Calculus2       4        76%   fall spring  needs Calculus1
course  DiscreteMath    3        81%   fall spring
course  LinearAlgebra   3        85%   fall spring  needs Calculus1
course  Probability     3        84%   fall         needs Calculus2
course  Statistics      3        88%   spring       needs Calculus1
course  DataStructures  4        80%   fall spring  needs Programming2 DiscreteMath
course  Architecture    4        86%   fall spring  needs Programming2
course  Systems         4        72%   spring       needs DataStructures Architecture
course  Algorithms      4        79%   fall spring  needs DataStructures
course  Databases       3        91%   fall         needs DataStructures
course  Theory          3        85%   spring       needs DiscreteMath Algorithms
course  Software        3        94%   fall spring  needs DataStructures
course  OperatingSys    4        83%   fall spring  needs Systems
course  Networks        3        89%   fall spring  needs Systems
course  Compilers       4        87%   fall         needs Systems Theory
course  Security        3        90%   fall spring  needs Networks
course  Learning        3        88%   spring       needs Probability or Statistics LinearAlgebra
course  Graphics        3        90%   fall         needs DataStructures LinearAlgebra
course  Web             3        94%   fall spring  needs Databases or Networks
course  Vision          3        86%   spring       needs Graphics or Learning
course  Robotics        3        89%   fall         needs Physics1 Algorithms or Systems
course  Capstone1       3        97%   fall spring  needs OperatingSys Software
course  Capstone2       3        98%   fall spring  needs Capstone1
course  Physics1        4        83%   fall spring  needs Calculus1
course  Physics2        4        85%   fall spring  needs Physics1
course  Writing         3        95%   fall spring
course  TechWriting     3        96%   fall spring  needs Writing
course  Ethics          3        97%   fall         needs Writing
course  Speaking        3        97%   fall spring
course  History         3        94%   fall spring
course  Economics       3        92%   fall spring
course  Arts            3        97%   fall spring
course  Minor1          3        93%   fall spring
course  Minor2          3        93%   fall spring
course  Minor3          3        93%   fall spring
course  Minor4          3        92%   fall spring  needs DataStructures
course  Minor5          3        92%   fall spring  needs DataStructures
course  Seminar         3        99%   fall spring  needs Software
