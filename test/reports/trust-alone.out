Job 1: undecided, because agreeing machines share an owner
  lab-1  pending  [1740, 3065, 3179]
  lab-2  pending  [1740, 3069, 3179]

Host   Kind    Record  Valid  Invalid  Credit
lab-1  honest  good        0        0       0
lab-2  honest  good        0        0       0

Jobs:     0 accepted (0 wrong), 1 undecided
Uploads:  2 stored, 0 ignored as repeats
Messages: 1650 sent, 171 lost, 154 duplicated
Crashes:  0 of the validator, 0 of hosts
Trusted:  lab, in 0 of the quorums
