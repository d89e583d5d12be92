Job 1: accepted [2828, 1726, 927]
  bob-1  valid, in quorum  [2828, 1726, 927]
  cy-1   no result         -
  ann-1  valid, in quorum  [2831, 1727, 925]  asked because a result is overdue

Host   Kind    Record  Valid  Invalid  Credit
ann-1  honest  good        1        0      10
bob-1  honest  good        1        0      10
cy-1   slow    good        0        0       0

Jobs:     1 accepted (0 wrong), 0 undecided
Uploads:  2 stored, 1 ignored as repeats
Messages: 2057 sent, 214 lost, 195 duplicated
Crashes:  0 of the validator, 136 of hosts
Gave up:  on 0 of the jobs, and on 1 of the assignments
