    0.2s  job 1 goes to eve-1, because there are too few results
    0.2s  job 1 goes to bob-1, because there are too few results
    0.2s  job 2 goes to cy-1, because there are too few results
    0.2s  job 2 goes to ann-1, because there are too few results
    0.2s  job 3 goes to ann-2, because there are too few results
    0.2s  job 3 goes to flo-1, because there are too few results
   12.2s  ann-2 uploads [7779, 4368, 7599] for job 3
   12.6s  ann-1 uploads [7610, 9486, 3461] for job 2
   12.6s  ann-1 uploads job 2 again, which is ignored
   12.9s  bob-1 uploads [1737, 3068, 3181] for job 1
   12.9s  bob-1 uploads job 1 again, which is ignored
   12.9s  job 4 goes to ann-1, because there are too few results
   13.4s  job 4 goes to bob-1, because there are too few results
   14.1s  ann-2 uploads job 3 again, which is ignored
   27.8s  bob-1 uploads [1761, 4336, 4073] for job 4
   27.8s  bob-1 uploads job 4 again, which is ignored
   30.3s  ann-1 uploads [1759, 4335, 4073] for job 4
   30.3s  job 4 is accepted from bob-1, ann-1
   61.5s  job 1 goes to ann-1, because a result is overdue
   63.0s  ann-1 crashes
   67.1s  job 2 goes to ann-2, because a result is overdue
   70.1s  job 2 goes to bob-1, because a result is overdue
   76.5s  ann-2 uploads [7611, 9484, 3459] for job 2
   85.0s  bob-1 uploads [7607, 9488, 3462] for job 2
   85.0s  job 2 is accepted from ann-1, bob-1
   85.5s  job 3 goes to bob-1, because a result is overdue
   93.0s  ann-1 uploads [1736, 3065, 3182] for job 1
   93.0s  job 1 is accepted from bob-1, ann-1
  100.2s  bob-1 uploads [7778, 4370, 7601] for job 3
  100.2s  job 3 is accepted from ann-2, bob-1
  100.2s  bob-1 uploads job 3 again, which is ignored
  105.3s  cy-1 uploads [7609, 9485, 3459] for job 2

Job 1: accepted [1737, 3068, 3181]
  eve-1  no result         -
  bob-1  valid, in quorum  [1737, 3068, 3181]
  ann-1  valid, in quorum  [1736, 3065, 3182]  asked because a result is overdue

Job 2: accepted [7610, 9486, 3461]
  cy-1   valid, late       [7609, 9485, 3459]
  ann-1  valid, in quorum  [7610, 9486, 3461]
  ann-2  valid             [7611, 9484, 3459]  asked because a result is overdue
  bob-1  valid, in quorum  [7607, 9488, 3462]  asked because a result is overdue

Job 3: accepted [7779, 4368, 7599]
  ann-2  valid, in quorum  [7779, 4368, 7599]
  flo-1  no result         -
  bob-1  valid, in quorum  [7778, 4370, 7601]  asked because a result is overdue

Job 4: accepted [1761, 4336, 4073]
  ann-1  valid, in quorum  [1759, 4335, 4073]
  bob-1  valid, in quorum  [1761, 4336, 4073]

Host   Kind     Record  Valid  Invalid  Credit
eve-1  quitter  good        0        0       0
flo-1  quitter  good        0        0       0
cy-1   slow     good        1        0      10
ann-1  honest   good        3        0      30
ann-2  honest   good        2        0      20
bob-1  honest   good        4        0      40

Jobs:     4 accepted (0 wrong), 0 undecided
Uploads:  10 stored, 5 ignored as repeats
Messages: 98 sent, 6 lost, 10 duplicated
Crashes:  0 of the validator, 1 of hosts
