41 courses, 119 to 120 credits. Simulated 300 students with seed 1.

Time to graduate
Mean 9.63 semesters (4.82 years), median 9, 90th percentile 12.

semesters  students  so far
        7        11    3.7%  ####
        8        52   21.0%  #################
        9       128   63.7%  ########################################
       10        36   75.7%  ############
       11        37   88.0%  ############
       12         7   90.3%  ###
       13        19   96.7%  ######
       14         5   98.3%  ##
       15         4   99.7%  ##
  over 15         1  100.0%  #

Courses that cost the most semesters per student

course          taught       pass  timetable  failing   both    +/-
Systems         spring only   72%      0.720    0.647  1.003  0.160
Programming2    every term    82%      0.000    0.250  0.250  0.076
DataStructures  every term    80%      0.000    0.230  0.230  0.070

Changes that would save the most semesters per student

change                            now          saved    +/-  sooner  later
waive Systems for OperatingSys    needed       1.140  0.130   66.3%   0.7%
waive OperatingSys for Capstone1  needed       0.793  0.100   58.7%   4.3%
offer Systems in fall             spring only  0.720  0.098   52.3%   0.0%
