Job 1: undecided, because a result is overdue
  ann-1  pending    [1740, 3065, 3179]
  eve-1  no result  -

Job 2: undecided, because there are too few results
  ann-1  pending  [7611, 9488, 3459]

Host   Kind     Record  Valid  Invalid  Credit
ann-1  honest   good        0        0       0
eve-1  quitter  good        0        0       0

Jobs:     0 accepted (0 wrong), 2 undecided
Uploads:  2 stored, 0 ignored as repeats
Messages: 840 sent, 84 lost, 73 duplicated
Crashes:  1 of the validator, 0 of hosts
