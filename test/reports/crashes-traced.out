    0.3s  job 1 goes to ann-1, because there are too few results
    0.3s  job 1 goes to bob-1, because there are too few results
   14.7s  bob-1 uploads [3783, 8285, 7374] for job 1
   15.3s  job 2 goes to bob-1, because there are too few results
   16.4s  the validator crashes
   21.4s  the validator restarts from its journal
   21.4s  ann-1 uploads [3781, 8287, 7376] for job 1
   21.4s  job 1 is accepted from bob-1, ann-1
   22.4s  ann-1 uploads job 1 again, which is ignored
   22.8s  job 2 goes to ann-1, because there are too few results
   26.5s  ann-1 crashes
   28.4s  bob-1 crashes
   62.5s  bob-1 uploads [3565, 9475, 4581] for job 2
   62.5s  ann-1 uploads [3565, 9475, 4583] for job 2
   62.5s  job 2 is accepted from bob-1, ann-1
   62.5s  the validator crashes
   64.6s  bob-1 crashes
   67.5s  the validator restarts from its journal

Job 1: accepted [3783, 8285, 7374]
  ann-1  valid, in quorum  [3781, 8287, 7376]
  bob-1  valid, in quorum  [3783, 8285, 7374]

Job 2: accepted [3565, 9475, 4581]
  bob-1  valid, in quorum  [3565, 9475, 4581]
  ann-1  valid, in quorum  [3565, 9475, 4583]

Host   Kind    Record  Valid  Invalid  Credit
ann-1  honest  good        2        0      20
bob-1  honest  good        2        0      20

Jobs:     2 accepted (0 wrong), 0 undecided
Uploads:  4 stored, 1 ignored as repeats
Messages: 35 sent, 3 lost, 4 duplicated
Crashes:  2 of the validator, 3 of hosts
