36 courses, 120 credits. Simulated 300 students with seed 1.

Time to graduate
Mean 9.96 semesters (4.98 years), median 9, 90th percentile 13.

semesters  students  so far
        7         5    1.7%  ##
        8        46   17.0%  #################
        9       112   54.3%  ########################################
       10        36   66.3%  #############
       11        53   84.0%  ###################
       12        10   87.3%  ####
       13        26   96.0%  ##########
       14         5   97.7%  ##
       15         6   99.7%  ###
  over 15         1  100.0%  #

Courses that cost the most semesters per student

course          taught       pass  timetable  failing   both    +/-
Systems         spring only   72%      0.577    0.530  0.770  0.149
Programming2    every term    82%      0.000    0.237  0.237  0.074
DataStructures  every term    80%      0.000    0.203  0.203  0.065

Changes that would save the most semesters per student

change                               now          saved    +/-  sooner  later
waive Programming1 for Programming2  needed       0.650  0.092   44.3%   0.3%
offer Systems in fall                spring only  0.577  0.096   40.3%   0.0%
waive Systems for OperatingSys       needed       0.473  0.075   40.0%   0.7%
