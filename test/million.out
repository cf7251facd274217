36 courses, 120 credits. Simulated 1,000,000 students with seed 1.

Time to graduate
Mean 9.90 semesters (4.95 years), median 9, 90th percentile 12.

semesters  students  so far
        7    11,214    1.1%  ##
        8   163,449   17.5%  #################
        9   395,833   57.0%  ########################################
       10   100,271   67.1%  ###########
       11   191,628   86.2%  ####################
       12    37,869   90.0%  ####
       13    61,233   96.1%  #######
       14    11,224   97.3%  ##
       15    16,910   99.0%  ##
       16     3,092   99.3%  #
  over 16     7,277  100.0%  #

Courses that cost the most semesters per student

course          taught       pass  timetable  failing   both    +/-
Systems         spring only   72%      0.579    0.575  0.787  0.003
DataStructures  every term    80%      0.000    0.211  0.211  0.001
Programming2    every term    82%      0.000    0.195  0.195  0.001

Changes that would save the most semesters per student

change                               now          saved    +/-  sooner  later
waive Programming1 for Programming2  needed       0.646  0.002   41.8%   0.6%
offer Systems in fall                spring only  0.579  0.002   38.2%   0.3%
waive Systems for OperatingSys       needed       0.450  0.001   37.6%   0.4%
