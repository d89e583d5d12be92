Job 1: accepted [1740, 3065, 3179] (check)
  s2-1   valid, late            [1740, 3069, 3179]
  m1-1   invalid, failed check  [2240, 7388, 1742]
  lab-1  valid, in quorum       [1740, 3065, 3179]
  a7-1   valid, in quorum       [1736, 3066, 3178]  asked because a result is overdue

Job 2: accepted [7609, 9485, 3459]
  a3-1   valid, in quorum  [7608, 9487, 3461]
  s1-1   valid, late       [7608, 9486, 3460]
  lab-3  valid, in quorum  [7609, 9485, 3459]

Job 3: accepted [7777, 4368, 7601]
  m3-1   invalid           [6860, 1818, 5397]
  a9-1   valid, in quorum  [7777, 4368, 7601]
  q2-1   no result         -
  a5-1   valid, in quorum  [7779, 4368, 7601]  asked because results conflict
  a10-1  valid, in quorum  [7780, 4371, 7598]  asked because a result is overdue

Job 4: accepted [1760, 4337, 4076] (check)
  a1-1   valid, in quorum  [1760, 4337, 4075]
  q1-1   no result         -
  a10-1  valid, in quorum  [1760, 4337, 4076]
  a5-1   valid, in quorum  [1761, 4339, 4073]  asked because a result is overdue

Job 5: accepted [8086, 7988, 7475]
  a5-1  valid, in quorum  [8086, 7988, 7475]
  a4-1  valid, in quorum  [8084, 7985, 7474]
  f1-1  valid, in quorum  [8087, 7986, 7473]

Job 6: accepted [7313, 2392, 9907]
  a2-1   valid, in quorum  [7312, 2388, 9907]
  lab-2  valid, in quorum  [7313, 2392, 9907]

Job 7: accepted [3240, 2942, 9654] (check)
  a7-1  valid, in quorum       [3239, 2943, 9654]
  a8-1  valid, in quorum       [3240, 2942, 9654]
  m2-1  invalid, failed check  [8528, 1493, 2146]
  m3-1  invalid, failed check  [8528, 1493, 2146]
  a6-1  valid, in quorum       [3240, 2944, 9657]

Job 8: accepted [7800, 2692, 8033]
  a6-1  valid, in quorum  [7800, 2692, 8033]
  f2-1  valid, in quorum  [7801, 2694, 8033]
  a8-1  valid, in quorum  [7798, 2693, 8032]

Job 9: accepted [1078, 8209, 4052]
  a7-1   valid, in quorum  [1078, 8209, 4052]
  a9-1   valid, in quorum  [1078, 8212, 4051]
  a10-1  valid, in quorum  [1077, 8210, 4053]

Job 10: accepted [3498, 4531, 1559] (check)
  a1-1   valid, in quorum  [3496, 4531, 1559]
  a2-1   valid, in quorum  [3498, 4531, 1559]
  lab-3  valid, in quorum  [3498, 4531, 1561]

Job 11: accepted [7984, 1112, 1724]
  lab-1  valid             [7985, 1114, 1722]
  lab-2  valid, in quorum  [7984, 1112, 1724]
  a3-1   valid, in quorum  [7985, 1111, 1722]

Job 12: accepted [3912, 3110, 7974]
  f1-1  valid, in quorum  [3913, 3110, 7970]
  a4-1  valid, in quorum  [3912, 3110, 7974]
  f2-1  valid, in quorum  [3911, 3110, 7973]

Job 13: accepted [4989, 8844, 301] (check)
  a7-1  valid, in quorum  [4992, 8844, 302]
  a2-1  valid, in quorum  [4989, 8844, 301]
  a9-1  valid, in quorum  [4990, 8843, 303]

Job 14: accepted [7639, 2968, 7916]
  a5-1   valid, in quorum  [7639, 2966, 7916]
  a10-1  valid, in quorum  [7639, 2968, 7916]
  lab-2  valid, in quorum  [7637, 2967, 7917]

Host   Kind      Record  Valid  Invalid  Credit
lab-1  honest    good        2        0      20
lab-2  honest    good        3        0      30
lab-3  honest    good        2        0      20
a1-1   honest    good        2        0      20
a2-1   honest    good        3        0      30
a3-1   honest    good        2        0      20
a4-1   honest    good        2        0      20
a5-1   honest    good        4        0      40
a6-1   honest    good        2        0      20
a7-1   honest    good        4        0      40
a8-1   honest    good        2        0      20
a9-1   honest    good        3        0      30
a10-1  honest    good        4        0      40
f1-1   faulty    good        2        0      20
f2-1   faulty    good        2        0      20
s1-1   slow      good        1        0      10
s2-1   slow      good        1        0      10
m1-1   colluder  banned      0        1       0
m2-1   colluder  banned      0        1       0
m3-1   colluder  banned      0        2       0
q1-1   quitter   good        0        0       0
q2-1   quitter   good        0        0       0

Jobs:     14 accepted (0 wrong), 0 undecided
Uploads:  45 stored, 15 ignored as repeats
Messages: 528 sent, 50 lost, 44 duplicated
Crashes:  0 of the validator, 2 of hosts
Trusted:  lab, in 6 of the quorums
Checks:   on 5 of the jobs, failed by 3 of the results
Banned:   3 of the owners
Suspect:  0 of the answers (0 wrong)
