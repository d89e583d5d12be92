Job 1: accepted [8550] (check)
  mal-1  valid, failed check  [5749]
  oz-1   valid, in quorum     [8550]
  ned-1  valid, in quorum     [9343]

Host   Kind   Record  Valid  Invalid  Credit
mal-1  cheat  banned      1        0      10
ned-1  cheat  good        1        0      10
oz-1   cheat  good        1        0      10

Jobs:     1 accepted (0 wrong), 0 undecided
Uploads:  3 stored, 4 ignored as repeats
Messages: 41 sent, 2 lost, 5 duplicated
Crashes:  0 of the validator, 0 of hosts
Checks:   on 1 of the jobs, failed by 1 of the results
Banned:   1 of the owners
Suspect:  0 of the answers (0 wrong)
