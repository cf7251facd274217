# A made-up degree of 60 courses in eight levels, with a small summer term. It's for timing.

term fall    18
term spring  18
term summer  7

course  C101  3  72%  fall
course  C102  4  78%  fall spring
course  C103  4  92%  fall
course  C104  4  82%  fall spring
course  C105  3  85%  fall spring summer
course  C106  3  89%  fall
course  C107  3  98%  fall spring
course  C108  4  79%  spring
course  C201  4  71%  fall spring         needs C101 C105
course  C202  4  97%  spring              needs C106
course  C203  4  67%  fall spring         needs C105 C108
course  C204  3  88%  fall spring         needs C103 C107
course  C205  3  96%  fall                needs C107
course  C206  3  97%  fall spring         needs C103 C107
course  C207  4  97%  fall                needs C104
course  C301  3  65%  fall spring         needs C204 C207
course  C302  3  92%  fall spring         needs C103 C205
course  C303  3  97%  fall spring         needs C201 C205
course  C304  3  94%  fall spring         needs C101 C203
course  C305  3  70%  fall spring         needs C201 C202
course  C306  3  70%  fall spring         needs C201 C206
course  C307  3  76%  fall spring         needs C105 C202
course  C308  3  82%  fall spring summer  needs C203
course  C401  3  66%  fall spring summer  needs C301 C306
course  C402  3  81%  fall spring summer  needs C305
course  C403  3  79%  fall spring         needs C307
course  C404  4  97%  fall                needs C303
course  C405  3  98%  fall spring         needs C308
course  C406  4  68%  fall spring         needs C306 C307
course  C407  3  69%  fall spring summer  needs C301
course  C501  4  81%  fall spring summer  needs C106 C406
course  C502  4  75%  fall                needs C107 C406 C407
course  C503  4  77%  fall spring         needs C102 C302 C405
course  C504  4  71%  fall spring summer  needs C107 C304 C404
course  C505  4  83%  fall spring         needs C101 C203 C404
course  C506  3  86%  fall                needs C304 C407
course  C507  4  87%  fall spring summer  needs C407
course  C508  3  69%  fall spring         needs C303 C402 C404
course  C601  3  82%  fall spring summer  needs C503
course  C602  3  72%  fall spring         needs C307 C506
course  C603  3  67%  spring              needs C502
course  C604  3  72%  fall spring         needs C503
course  C605  3  70%  fall spring         needs C502 C507
course  C606  3  71%  fall spring         needs C407 C502
course  C607  3  91%  fall spring         needs C501
course  C701  4  75%  fall                needs C602
course  C702  4  89%  fall                needs C107 C203 C602
course  C703  4  85%  fall spring         needs C302 C605
course  C704  3  83%  spring              needs C601
course  C705  3  69%  fall spring summer  needs C403 C603
course  C706  3  99%  fall spring         needs C302 C601
course  C707  3  84%  fall spring         needs C204 C603
course  C708  3  70%  spring              needs C607
course  C801  3  67%  fall spring         needs C207 C402 C706
course  C802  3  99%  fall spring summer  needs C301 C307 C705
course  C803  3  66%  fall spring         needs C704
course  C804  3  66%  fall spring         needs C702
course  C805  3  71%  fall spring summer  needs C501 C708
course  C806  3  74%  fall spring         needs C703
course  C807  3  73%  fall spring         needs C107 C705
