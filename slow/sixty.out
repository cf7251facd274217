60 courses, 199 credits. Simulated 1,000,000 students with seed 1.

Time to graduate
Mean 22.91 terms (7.64 years), median 22, 90th percentile 28.

  terms  students  so far
     16       485    0.0%  #
     17    15,924    1.6%  ####
     18     7,885    2.4%  ##
     19   114,329   13.9%  #######################
     20   176,606   31.5%  ###################################
     21    21,385   33.7%  #####
     22   206,817   54.3%  ########################################
     23   141,344   68.5%  ############################
     24    14,152   69.9%  ###
     25   114,765   81.4%  #######################
     26    63,009   87.7%  #############
     27     6,641   88.3%  ##
     28    47,708   93.1%  ##########
     29    24,074   95.5%  #####
     30     2,629   95.8%  #
     31    17,994   97.6%  ####
     32     8,602   98.4%  ##
     33       992   98.5%  #
     34     6,316   99.2%  ##
over 34     8,343  100.0%  ##

Courses that cost the most terms per student

course  taught                pass  timetable  failing   both    +/-
C201    fall and spring only   71%      0.425    0.271  0.546  0.002
C502    fall only              75%      0.335    0.529  0.500  0.003
C406    fall and spring only   68%      0.332    0.332  0.526  0.002
C108    spring only            79%      0.464    0.185  0.514  0.002
C603    spring only            67%      0.393    0.490  0.495  0.003
C104    fall and spring only   82%      0.349    0.132  0.458  0.002
C203    fall and spring only   67%      0.276    0.160  0.394  0.002
C101    fall only              72%      0.299    0.347  0.347  0.003
C306    fall and spring only   70%      0.240    0.246  0.344  0.002
C202    spring only            97%      0.305    0.014  0.312  0.002

Changes that would save the most terms per student

change                      now                   saved    +/-  sooner  later
waive C306 for C406         needed                0.818  0.003   32.4%   3.2%
allow 21 credits in fall    18 credits            0.771  0.002   37.8%   0.1%
waive C301 for C407         needed                0.648  0.003   27.9%   2.5%
waive C201 for C306         needed                0.628  0.003   25.9%   2.9%
waive C406 for C502         needed                0.600  0.003   26.6%   6.4%
allow 21 credits in spring  18 credits            0.466  0.002   25.7%   0.1%
waive C502 for C603         needed                0.450  0.003   17.9%   2.3%
waive C108 for C203         needed                0.447  0.002   21.1%   2.0%
waive C207 for C301         needed                0.435  0.002   21.2%   2.5%
offer C201 in summer        fall and spring only  0.425  0.002   20.8%   0.5%
