Job 1: accepted [2828, 1723, 925]
  dee-1  valid, in quorum  [2829, 1725, 927]
  cy-1   valid, in quorum  [2829, 1727, 924]
  ann-1  valid, in quorum  [2828, 1723, 925]

Job 2: accepted [6167, 5254, 4362]
  bob-1  valid, in quorum  [6167, 5254, 4362]
  lab-1  valid, in quorum  [6171, 5255, 4363]

Host   Kind    Record  Valid  Invalid  Credit
lab-1  honest  good        1        0      10
ann-1  honest  good        1        0      10
bob-1  honest  good        1        0      10
cy-1   honest  good        1        0      10
dee-1  honest  good        1        0      10

Jobs:     2 accepted (0 wrong), 0 undecided
Uploads:  5 stored, 1 ignored as repeats
Messages: 36 sent, 7 lost, 5 duplicated
Crashes:  0 of the validator, 0 of hosts
Trusted:  lab, in 1 of the quorums
