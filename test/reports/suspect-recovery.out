Job 1: accepted [2829, 1727, 924] (check)
  bob-1  valid, in quorum       [2829, 1727, 924]
  max-1  invalid, failed check  [365, 6153, 55]
  mal-1  invalid, failed check  [365, 6153, 55]
  ann-1  valid, in quorum       [2827, 1725, 928]

Job 2: accepted [6943, 9806, 5378], but the truth is [6169, 5256, 4363] (suspect)
  ann-1  invalid           [6167, 5254, 4362]
  mal-1  valid, in quorum  [6943, 9806, 5378]
  max-1  valid, in quorum  [6943, 9806, 5378]  asked because results conflict

Job 3: accepted [5511, 2726, 5231]
  max-1  invalid           [3700, 9885, 8421]
  ann-1  valid, in quorum  [5511, 2726, 5231]
  bob-1  valid, in quorum  [5510, 2725, 5234]  asked because results conflict

Job 4: accepted [2314, 8691, 799] (check)
  bob-1  valid, in quorum       [2314, 8691, 799]
  mal-1  invalid, failed check  [2602, 6602, 8404]
  max-1  invalid, failed check  [2602, 6602, 8404]
  ann-1  valid, in quorum       [2314, 8690, 802]   asked because a host has a poor record

Job 5: accepted [8587, 7290, 2898]
  max-1  invalid           [4476, 9009, 6793]
  bob-1  valid, in quorum  [8587, 7290, 2898]
  ann-1  valid, in quorum  [8591, 7289, 2897]

Job 6: accepted [4971, 246, 5534]
  ann-1  valid, in quorum  [4970, 246, 5534]
  bob-1  valid, in quorum  [4971, 246, 5534]

Job 7: accepted [3867, 8912, 1370] (check)
  bob-1  valid, in quorum  [3867, 8912, 1370]
  ann-1  valid, in quorum  [3865, 8911, 1369]

Job 8: accepted [5817, 5245, 1720]
  bob-1  valid, in quorum  [5817, 5245, 1720]
  ann-1  valid, in quorum  [5818, 5245, 1717]

Host   Kind      Record  Valid  Invalid  Credit
mal-1  colluder  banned      1        2      10
max-1  colluder  banned      1        4      10
ann-1  honest    good        7        1      70
bob-1  honest    good        7        0      70

Jobs:     8 accepted (1 wrong), 0 undecided
Uploads:  23 stored, 18 ignored as repeats
Messages: 196 sent, 19 lost, 17 duplicated
Crashes:  0 of the validator, 1 of hosts
Checks:   on 3 of the jobs, failed by 4 of the results
Banned:   2 of the owners
Suspect:  1 of the answers (1 wrong)
