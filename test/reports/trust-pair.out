Job 1: accepted [1740, 3069, 3179]
  lab-1  valid, in quorum  [1740, 3065, 3179]
  ann-1  valid, in quorum  [1740, 3069, 3179]

Job 2: accepted [7610, 9486, 3461]
  ann-1  valid, in quorum  [7610, 9486, 3461]
  lab-1  valid, in quorum  [7611, 9488, 3459]

Host   Kind    Record  Valid  Invalid  Credit
lab-1  honest  good        2        0      20
ann-1  honest  good        2        0      20

Jobs:     2 accepted (0 wrong), 0 undecided
Uploads:  4 stored, 1 ignored as repeats
Messages: 21 sent, 1 lost, 4 duplicated
Crashes:  0 of the validator, 0 of hosts
Trusted:  lab, in 2 of the quorums
