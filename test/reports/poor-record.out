Job 1: accepted [8658, 9714, 1612]
  bob-1  valid, in quorum  [8658, 9714, 1612]
  dee-1  invalid           []
  ann-1  valid, in quorum  [8660, 9716, 1613]  asked because results conflict

Job 2: accepted [3245, 1517, 4015]
  ann-1  valid, in quorum  [3245, 1517, 4015]
  bob-1  valid, in quorum  [3245, 1520, 4017]

Job 3: accepted [2604, 2021, 80]
  dee-1  valid             [2605, 2022, 81]
  ann-1  valid, in quorum  [2604, 2021, 80]
  bob-1  valid, in quorum  [2606, 2022, 79]  asked because a host has a poor record

Host   Kind    Record  Valid  Invalid  Credit
ann-1  honest  good        3        0      30
bob-1  honest  good        3        0      30
dee-1  faulty  poor        1        1      10

Jobs:     3 accepted (0 wrong), 0 undecided
Uploads:  8 stored, 2 ignored as repeats
Messages: 54 sent, 5 lost, 4 duplicated
Crashes:  0 of the validator, 1 of hosts
