Job 1: undecided when the run gave up (check)

Job 2: undecided when the run gave up

Job 3: undecided when the run gave up (check)

Host   Kind    Record  Valid  Invalid  Credit
ann-1  honest  good        0        0       0

Jobs:     0 accepted (0 wrong), 3 undecided
Uploads:  0 stored, 0 ignored as repeats
Messages: 1801 sent, 1801 lost, 0 duplicated
Crashes:  0 of the validator, 0 of hosts
Checks:   on 2 of the jobs, failed by 0 of the results
Banned:   0 of the owners
Suspect:  0 of the answers (0 wrong)
Gave up:  on 3 of the jobs, and on 0 of the assignments
