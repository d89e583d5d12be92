Job 1: undecided, because there are too few results

Host   Kind     Record  Valid  Invalid  Credit
eve-1  quitter  good        0        0       0

Jobs:     0 accepted (0 wrong), 1 undecided
Uploads:  0 stored, 0 ignored as repeats
Messages: 1801 sent, 1801 lost, 0 duplicated
Crashes:  0 of the validator, 0 of hosts
