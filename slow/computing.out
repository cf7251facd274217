36 courses, 120 credits. Simulated 5,000,000 students with seed 1.

Time to graduate
Mean 9.90 semesters (4.95 years), median 9, 90th percentile 13.

semesters   students  so far
        7     55,768    1.1%  ##
        8    818,491   17.5%  #################
        9  1,974,206   57.0%  ########################################
       10    503,338   67.0%  ###########
       11    957,081   86.2%  ####################
       12    189,940   90.0%  ####
       13    307,522   96.1%  #######
       14     56,577   97.3%  ##
       15     85,052   99.0%  ##
       16     15,495   99.3%  #
  over 16     36,530  100.0%  #

Courses that cost the most semesters per student

course          taught       pass  timetable  failing   both    +/-
Systems         spring only   72%      0.581    0.578  0.790  0.001
DataStructures  every term    80%      0.000    0.211  0.211  0.001
Programming2    every term    82%      0.000    0.195  0.195  0.001
Programming1    every term    84%      0.000    0.169  0.169  0.000
Theory          spring only   85%      0.098    0.142  0.138  0.001
OperatingSys    every term    83%      0.000    0.133  0.133  0.000
Compilers       fall only     87%      0.081    0.125  0.125  0.000
Architecture    every term    86%      0.000    0.107  0.107  0.000
Algorithms      every term    79%      0.000    0.065  0.065  0.000
Probability     fall only     84%      0.023    0.035  0.035  0.000

Changes that would save the most semesters per student

change                                 now          saved    +/-  sooner  later
waive Programming1 for Programming2    needed       0.646  0.001   41.8%   0.6%
offer Systems in fall                  spring only  0.581  0.001   38.3%   0.3%
waive Systems for OperatingSys         needed       0.451  0.001   37.7%   0.4%
waive OperatingSys for Capstone1       needed       0.401  0.001   34.5%   0.9%
waive Capstone1 for Capstone2          needed       0.354  0.000   35.2%   0.5%
pass 86% in Systems                    72%          0.351  0.001   13.9%   0.0%
waive Programming2 for DataStructures  needed       0.274  0.001   18.1%   0.6%
waive Algorithms for Theory            needed       0.248  0.001   15.9%   0.4%
waive DataStructures for Algorithms    needed       0.247  0.001   16.0%   0.4%
waive Theory for Compilers             needed       0.197  0.000   15.8%   0.3%
