Job 1: undecided when the run gave up

Host   Kind     Record  Valid  Invalid  Credit
ann-1  honest   good        0        0       0
ann-2  honest   good        0        0       0
bob-1  honest   good        0        0       0
cy-1   slow     good        0        0       0
dee-1  faulty   good        0        0       0
eve-1  quitter  good        0        0       0
mal-1  cheat    good        0        0       0
mal-2  cheat    good        0        0       0

Jobs:     0 accepted (0 wrong), 1 undecided
Uploads:  0 stored, 0 ignored as repeats
Messages: 14408 sent, 14408 lost, 0 duplicated
Crashes:  0 of the validator, 0 of hosts
Trusted:  bob, in 0 of the quorums
Gave up:  on 1 of the jobs, and on 0 of the assignments
