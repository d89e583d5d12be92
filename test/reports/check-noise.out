Job 1: undecided, because results conflict (check)
  ann-1  pending  [1745, 3061, 3176]
  bob-1  pending  [1746, 3075, 3175]

Host   Kind    Record  Valid  Invalid  Credit
ann-1  honest  good        0        0       0
bob-1  honest  good        0        0       0

Jobs:     0 accepted (0 wrong), 1 undecided
Uploads:  2 stored, 0 ignored as repeats
Messages: 1650 sent, 171 lost, 154 duplicated
Crashes:  0 of the validator, 0 of hosts
Checks:   on 1 of the jobs, failed by 0 of the results
Banned:   0 of the owners
Suspect:  0 of the answers (0 wrong)
