Job 1: undecided when the run gave up

Job 2: undecided when the run gave up

Job 3: undecided when the run gave up

Host   Kind     Record  Valid  Invalid  Credit
eve-1  quitter  good        0        0       0
cy-1   slow     good        0        0       0

Jobs:     0 accepted (0 wrong), 3 undecided
Uploads:  0 stored, 0 ignored as repeats
Messages: 3602 sent, 3602 lost, 0 duplicated
Crashes:  0 of the validator, 0 of hosts
Gave up:  on 3 of the jobs, and on 0 of the assignments
