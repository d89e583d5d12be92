Job 1: accepted [828, 6253, 1713]
  ann-1  valid, in quorum  [828, 6253, 1713]
  dee-1  valid, in quorum  [831, 6255, 1711]

Job 2: accepted [8287, 159, 7881]
  mal-1  invalid           [6515, 7092, 1298]
  cy-1   valid, in quorum  [8287, 161, 7879]
  ann-1  valid, in quorum  [8287, 159, 7881]   asked because a result is overdue
  mal-2  invalid, late     [6515, 7092, 1298]  asked because results conflict
  dee-1  valid, late       [8286, 163, 7880]   asked because results conflict

Host   Kind    Record  Valid  Invalid  Credit
cy-1   slow    good        1        0      10
mal-1  cheat   poor        0        1       0
mal-2  cheat   poor        0        1       0
ann-1  honest  good        2        0      20
bob-1  honest  good        0        0       0
dee-1  faulty  good        2        0      20

Jobs:     2 accepted (0 wrong), 0 undecided
Uploads:  7 stored, 2 ignored as repeats
Messages: 141 sent, 18 lost, 14 duplicated
Crashes:  0 of the validator, 0 of hosts
