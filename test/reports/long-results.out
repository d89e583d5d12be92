Job 1: accepted [1740, 3069, 3179, 963, 1087, 4456, 3713, 7855, 4207, 345, 3525, 4893]
  a1-1  valid, in quorum  [1740, 3065, 3179, 962, 1088, 4458, 3711, 7855, 4207, 344, 3528, 4891]
  a6-1  valid, in quorum  [1737, 3068, 3181, 962, 1088, 4455, 3711, 7856, 4206, 348, 3528, 4892]
  a3-1  valid, in quorum  [1738, 3066, 3179, 964, 1088, 4454, 3713, 7853, 4209, 346, 3525, 4892]
  a4-1  valid, in quorum  [1739, 3067, 3181, 964, 1086, 4454, 3711, 7855, 4206, 344, 3524, 4893]
  a8-1  valid, in quorum  [1739, 3068, 3182, 964, 1087, 4454, 3713, 7853, 4209, 344, 3524, 4890]
  a7-1  valid, in quorum  [1737, 3065, 3181, 963, 1085, 4455, 3714, 7857, 4210, 346, 3526, 4890]
  a5-1  valid, in quorum  [1739, 3065, 3179, 960, 1088, 4454, 3711, 7855, 4207, 345, 3525, 4889]
  a2-1  valid, in quorum  [1740, 3069, 3179, 963, 1087, 4456, 3713, 7855, 4207, 345, 3525, 4893]

Job 2: accepted [7609, 9485, 3462, 1462, 4598, 4484, 8010, 4819, 1026, 2619, 9055, 3272]
  f2-1   invalid           [7609, 9485, 3459, 1461]
  mal-1  invalid           [2660, 8840, 5921, 5959, 2639, 8180, 2611, 3035, 1872, 1626, 115, 1444]
  f1-1   valid, in quorum  [7609, 9485, 3462, 1462, 4598, 4484, 8010, 4819, 1026, 2619, 9055, 3272]
  a2-1   valid, in quorum  [7610, 9488, 3459, 1464, 4595, 4485, 8009, 4821, 1029, 2620, 9055, 3271]
  a8-1   valid, in quorum  [7611, 9485, 3458, 1463, 4598, 4485, 8010, 4820, 1027, 2618, 9053, 3272]
  a5-1   valid, in quorum  [7609, 9485, 3461, 1463, 4599, 4486, 8010, 4821, 1027, 2620, 9055, 3270]
  a6-1   valid, in quorum  [7609, 9487, 3462, 1460, 4595, 4482, 8009, 4821, 1028, 2620, 9054, 3272]
  a3-1   valid, in quorum  [7610, 9485, 3462, 1461, 4598, 4484, 8007, 4818, 1026, 2617, 9056, 3271]
  a1-1   valid, in quorum  [7609, 9486, 3461, 1460, 4598, 4484, 8010, 4822, 1025, 2618, 9053, 3269]  asked because results conflict
  a7-1   valid, in quorum  [7609, 9484, 3459, 1464, 4597, 4482, 8007, 4822, 1028, 2620, 9056, 3270]  asked because results conflict

Host   Kind    Record  Valid  Invalid  Credit
a1-1   honest  good        2        0      20
a2-1   honest  good        2        0      20
a3-1   honest  good        2        0      20
a4-1   honest  good        1        0      10
a5-1   honest  good        2        0      20
a6-1   honest  good        2        0      20
a7-1   honest  good        2        0      20
a8-1   honest  good        2        0      20
f1-1   faulty  good        1        0      10
f2-1   faulty  poor        0        1       0
mal-1  cheat   poor        0        1       0

Jobs:     2 accepted (0 wrong), 0 undecided
Uploads:  18 stored, 4 ignored as repeats
Messages: 152 sent, 11 lost, 14 duplicated
Crashes:  0 of the validator, 2 of hosts
