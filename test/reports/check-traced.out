    0.2s  job 1 goes to mal-1, because there are too few results
    0.2s  job 1 goes to ann-1, because there are too few results
    0.2s  job 2 goes to bob-1, because there are too few results
    0.2s  job 2 goes to max-1, because there are too few results
    7.7s  max-1 uploads [7235, 2309, 8866] for job 2
    7.7s  max-1 uploads job 3 unasked, which is refused
    7.7s  max-1 uploads job 2 again, which is ignored
    9.5s  mal-1 uploads [2240, 7388, 1742] for job 1
    9.5s  mal-1 fails the check on job 1
    9.5s  mal is banned
    9.5s  mal-1 uploads job 2 unasked, which is refused
   14.3s  ann-1 uploads [1738, 3066, 3179] for job 1
   14.7s  bob-1 uploads [7610, 9486, 3461] for job 2
   14.9s  job 2 goes to ann-1, because results conflict
   15.4s  job 1 goes to bob-1, because there are too few results
   18.5s  bob-1 uploads job 2 again, which is ignored
   25.0s  mal-1 uploads job 1 again, which is ignored
   30.3s  ann-1 uploads [7611, 9484, 3461] for job 2
   30.3s  job 2 is accepted from bob-1, ann-1
   31.6s  bob-1 uploads [1738, 3065, 3179] for job 1
   31.6s  job 1 is accepted from ann-1, bob-1

Job 1: accepted [1738, 3066, 3179] (check)
  mal-1  invalid, failed check  [2240, 7388, 1742]
  ann-1  valid, in quorum       [1738, 3066, 3179]
  bob-1  valid, in quorum       [1738, 3065, 3179]

Job 2: accepted [7610, 9486, 3461]
  bob-1  valid, in quorum  [7610, 9486, 3461]
  max-1  invalid           [7235, 2309, 8866]
  ann-1  valid, in quorum  [7611, 9484, 3461]  asked because results conflict

Host   Kind      Record  Valid  Invalid  Credit
mal-1  colluder  banned      0        1       0
max-1  colluder  poor        0        1       0
ann-1  honest    good        2        0      20
bob-1  honest    good        2        0      20

Jobs:     2 accepted (0 wrong), 0 undecided
Uploads:  6 stored, 3 ignored as repeats
Messages: 48 sent, 0 lost, 0 duplicated
Crashes:  0 of the validator, 0 of hosts
Checks:   on 1 of the jobs, failed by 1 of the results
Banned:   1 of the owners
Suspect:  0 of the answers (0 wrong)
