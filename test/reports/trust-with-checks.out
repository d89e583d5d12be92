Job 1: accepted [1738, 3066, 3179] (check)
  lab-1  valid, in quorum  [1740, 3065, 3179]
  ann-1  valid, in quorum  [1738, 3066, 3179]

Job 2: accepted [7611, 9488, 3459]
  mal-1  invalid           [9983, 6262, 3424]
  lab-1  valid, in quorum  [7611, 9488, 3459]
  ann-1  valid, in quorum  [7611, 9484, 3461]  asked because results conflict

Host   Kind    Record  Valid  Invalid  Credit
lab-1  honest  good        2        0      20
mal-1  cheat   poor        0        1       0
ann-1  honest  good        2        0      20

Jobs:     2 accepted (0 wrong), 0 undecided
Uploads:  5 stored, 3 ignored as repeats
Messages: 56 sent, 5 lost, 9 duplicated
Crashes:  0 of the validator, 0 of hosts
Trusted:  lab, in 2 of the quorums
Checks:   on 1 of the jobs, failed by 0 of the results
Banned:   0 of the owners
Suspect:  0 of the answers (0 wrong)
