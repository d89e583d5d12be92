Job 1: accepted [8043, 8314, 1436] (check)
  dee-1  valid, in quorum  [8043, 8314, 1436]
  ann-1  valid, in quorum  [8045, 8312, 1440]

Job 2: accepted [8903, 6871, 3040] (check)
  eve-1  valid, in quorum       [8903, 6871, 3040]
  dee-1  invalid, failed check  []
  ann-1  valid, in quorum       [8907, 6871, 3039]

Job 3: undecided, because a host has a poor record (check)
  ann-1  pending                [491, 1180, 379]
  eve-1  pending, failed check  []
  dee-1  pending                [492, 1176, 376]

Job 4: accepted [5394, 9, 9244] (check)
  dee-1  valid, in quorum  [5396, 10, 9243]
  eve-1  valid, in quorum  [5394, 9, 9244]

Host   Kind    Record  Valid  Invalid  Credit
ann-1  honest  good        2        0      20
dee-1  faulty  poor        2        1      20
eve-1  faulty  good        2        0      20

Jobs:     3 accepted (0 wrong), 1 undecided
Uploads:  10 stored, 2 ignored as repeats
Messages: 2476 sent, 244 lost, 197 duplicated
Crashes:  0 of the validator, 0 of hosts
Checks:   on 4 of the jobs, failed by 2 of the results
Banned:   0 of the owners
Suspect:  0 of the answers (0 wrong)
