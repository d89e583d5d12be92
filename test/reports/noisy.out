Job 1: accepted [1739, 3068, 3183, 964, 1087, 4454]
  a1-1  valid, in quorum  [1741, 3065, 3179, 962, 1089, 4458]
  a6-1  valid, in quorum  [1737, 3068, 3181, 962, 1089, 4454]
  a3-1  valid, in quorum  [1738, 3066, 3179, 965, 1089, 4453]
  a4-1  valid, in quorum  [1739, 3068, 3181, 965, 1086, 4453]
  a8-1  valid, in quorum  [1739, 3068, 3183, 964, 1087, 4454]

Job 2: accepted [7608, 9484, 3459, 1460, 4599, 4481]
  a7-1   valid, in quorum  [7607, 9484, 3462, 1463, 4596, 4482]
  a5-1   valid, in quorum  [7610, 9483, 3458, 1459, 4600, 4481]
  a2-1   valid, in quorum  [7612, 9484, 3461, 1463, 4596, 4485]
  a10-1  valid, in quorum  [7608, 9484, 3459, 1460, 4599, 4481]
  a9-1   valid, in quorum  [7609, 9485, 3463, 1462, 4599, 4484]

Job 3: accepted [7780, 4373, 7599, 9560, 5085, 2029]
  a10-1  valid, in quorum  [7780, 4373, 7599, 9560, 5085, 2029]
  a8-1   valid             [7776, 4371, 7597, 9557, 5083, 2034]
  a5-1   valid, in quorum  [7778, 4369, 7599, 9559, 5081, 2029]
  a4-1   invalid           [7778, 4367, 7597, 9557, 5086, 2029]
  a3-1   valid, in quorum  [7775, 4371, 7600, 9558, 5085, 2028]
  a6-1   valid, in quorum  [7775, 4372, 7602, 9562, 5083, 2031]  asked because results conflict
  a1-1   valid, in quorum  [7778, 4369, 7598, 9562, 5084, 2032]  asked because results conflict

Host   Kind    Record  Valid  Invalid  Credit
a1-1   honest  good        2        0      20
a2-1   honest  good        1        0      10
a3-1   honest  good        2        0      20
a4-1   honest  poor        1        1      10
a5-1   honest  good        2        0      20
a6-1   honest  good        2        0      20
a7-1   honest  good        1        0      10
a8-1   honest  good        2        0      20
a9-1   honest  good        1        0      10
a10-1  honest  good        2        0      20

Jobs:     3 accepted (0 wrong), 0 undecided
Uploads:  17 stored, 3 ignored as repeats
Messages: 188 sent, 16 lost, 17 duplicated
Crashes:  0 of the validator, 3 of hosts
