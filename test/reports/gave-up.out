Job 1: undecided when the run gave up

Job 2: undecided when the run gave up

Host   Kind    Record  Valid  Invalid  Credit
ann-1  honest  good        0        0       0
bob-1  honest  good        0        0       0

Jobs:     0 accepted (0 wrong), 2 undecided
Uploads:  0 stored, 0 ignored as repeats
Messages: 3602 sent, 3602 lost, 0 duplicated
Crashes:  0 of the validator, 0 of hosts
Gave up:  on 2 of the jobs, and on 0 of the assignments
