Job 1: accepted [703, 3749, 8890]
  bob-1  valid, in quorum  [707, 3749, 8888]
  lab-2  valid, in quorum  [703, 3749, 8890]

Job 2: accepted [65, 1526, 2230]
  lab-1  invalid           [65]
  ann-1  valid, in quorum  [65, 1526, 2230]
  lab-2  valid, in quorum  [64, 1526, 2234]  asked because results conflict

Job 3: accepted [5823, 1271, 4526]
  lab-1  invalid, late     [1726, 1271, 4528]
  ann-1  valid, in quorum  [5823, 1271, 4526]
  lab-2  valid, in quorum  [5822, 1274, 4526]  asked because a host has a poor record

Host   Kind    Record  Valid  Invalid  Credit
lab-1  faulty  poor        0        2       0
lab-2  honest  good        3        0      30
ann-1  honest  good        2        0      20
bob-1  honest  good        1        0      10

Jobs:     3 accepted (0 wrong), 0 undecided
Uploads:  8 stored, 1 ignored as repeats
Messages: 54 sent, 6 lost, 3 duplicated
Crashes:  0 of the validator, 2 of hosts
Trusted:  lab, in 3 of the quorums
