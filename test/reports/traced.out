    0.2s  job 1 goes to mal-1, because there are too few results
    0.2s  job 1 goes to ann-1, because there are too few results
    7.2s  mal-1 uploads job 2 unasked, which is refused
    7.2s  mal-1 uploads [3660, 5213, 1435] for job 1
    7.2s  mal-1 uploads job 1 again, which is ignored
    7.4s  the validator crashes
   12.4s  the validator restarts from its journal
   15.5s  ann-1 uploads [1707, 6655, 9450] for job 1
   23.4s  job 1 goes to bob-1, because results conflict
   39.4s  bob-1 uploads [1707, 6655, 9450] for job 1
   39.4s  job 1 is accepted from ann-1, bob-1

Job 1: accepted [1707, 6655, 9450]
  mal-1  invalid           [3660, 5213, 1435]
  ann-1  valid, in quorum  [1707, 6655, 9450]
  bob-1  valid, in quorum  [1707, 6655, 9450]  asked because results conflict

Host   Kind    Record  Valid  Invalid  Credit
ann-1  honest  good        1        0      10
bob-1  honest  good        1        0      10
mal-1  cheat   poor        0        1       0

Jobs:     1 accepted (0 wrong), 0 undecided
Uploads:  3 stored, 1 ignored as repeats
Messages: 39 sent, 1 lost, 2 duplicated
Crashes:  1 of the validator, 0 of hosts
