Job 1: accepted [1739, 3067, 3181] (check)
  mal-1  invalid, failed check  [8025, 5898, 5011]
  mal-3  valid, in quorum       [1738, 3066, 3179]
  ann-1  valid, in quorum       [1739, 3067, 3181]

Job 2: accepted [7610, 9484, 3459] (check)
  bob-1  valid, in quorum       [7610, 9484, 3459]
  mal-2  invalid, failed check  [2161, 8063, 2003]
  mal-1  invalid, failed check  [2161, 8063, 2003]
  ann-1  valid, in quorum       [7609, 9484, 3459]

Job 3: accepted [7780, 4368, 7599] (check)
  mal-2  invalid, failed check  [1015, 5845, 3709]
  bob-1  valid, in quorum       [7780, 4368, 7599]
  ann-1  valid, in quorum       [7776, 4368, 7598]

Job 4: accepted [1758, 4336, 4073] (check)
  bob-1  valid, in quorum  [1758, 4336, 4073]
  ann-1  valid, in quorum  [1758, 4338, 4075]

Host   Kind    Record  Valid  Invalid  Credit
mal-1  cheat   banned      0        2       0
mal-2  cheat   banned      0        2       0
mal-3  honest  banned      1        0      10
ann-1  honest  good        4        0      40
bob-1  honest  good        3        0      30

Jobs:     4 accepted (0 wrong), 0 undecided
Uploads:  12 stored, 6 ignored as repeats
Messages: 104 sent, 6 lost, 10 duplicated
Crashes:  0 of the validator, 0 of hosts
Checks:   on 4 of the jobs, failed by 4 of the results
Banned:   1 of the owners
Suspect:  0 of the answers (0 wrong)
