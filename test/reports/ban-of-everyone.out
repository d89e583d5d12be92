Job 1: undecided, because there are too few results (check)
  mal-1  pending, failed check  [2240, 7388, 1742]
  max-1  pending, failed check  [2240, 7388, 1742]

Job 2: accepted [7235, 2309, 8866], but the truth is [7609, 9486, 3460] (suspect)
  max-1  valid, in quorum  [7235, 2309, 8866]
  mal-1  valid, in quorum  [7235, 2309, 8866]

Job 3: undecided, because there are too few results (check)
  max-1  pending, failed check  [6860, 1818, 5397]
  mal-1  pending, failed check  [6860, 1818, 5397]

Job 4: undecided, because there are too few results

Host   Kind      Record  Valid  Invalid  Credit
mal-1  colluder  banned      1        0      10
max-1  colluder  banned      1        0      10

Jobs:     1 accepted (1 wrong), 3 undecided
Uploads:  6 stored, 6 ignored as repeats
Messages: 1700 sent, 176 lost, 157 duplicated
Crashes:  0 of the validator, 0 of hosts
Checks:   on 2 of the jobs, failed by 4 of the results
Banned:   2 of the owners
Suspect:  1 of the answers (1 wrong)
