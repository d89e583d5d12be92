    0.2s  job 1 goes to ann-1, because there are too few results
    0.2s  job 1 goes to max-1, because there are too few results
    0.2s  job 2 goes to mal-1, because there are too few results
    0.2s  job 2 goes to bob-1, because there are too few results
    9.1s  mal-1 uploads job 3 unasked, which is refused
    9.1s  mal-1 uploads [3489, 8763, 9589] for job 2
    9.1s  mal-1 uploads job 2 again, which is ignored
    9.4s  job 3 goes to mal-1, because there are too few results
    9.8s  max-1 uploads [3571, 690, 8509] for job 1
    9.8s  max-1 fails the check on job 1
    9.8s  max-1 uploads job 1 again, which is ignored
   10.1s  max-1 uploads job 2 unasked, which is refused
   10.5s  job 3 goes to max-1, because there are too few results
   14.5s  ann-1 uploads [1707, 6021, 3777] for job 1
   15.0s  job 4 goes to ann-1, because there are too few results
   15.0s  bob-1 uploads [3772, 3641, 8047] for job 2
   15.6s  job 1 goes to bob-1, because there are too few results
   16.1s  mal-1 uploads [2572, 4288, 8588] for job 3
   16.1s  mal-1 uploads job 3 again, which is ignored
   16.4s  mal-1 uploads job 4 unasked, which is refused
   16.6s  job 4 goes to mal-1, because there are too few results
   18.1s  max-1 uploads job 4 unasked, which is refused
   18.3s  max-1 uploads [2572, 4288, 8588] for job 3
   18.3s  job 3 is accepted from mal-1, max-1
   19.0s  job 2 goes to max-1, because results conflict
   23.7s  mal-1 uploads [1107, 3907, 680] for job 4
   23.7s  mal-1 fails the check on job 4
   23.7s  mal-1 uploads job 4 again, which is ignored
   25.3s  max-1 uploads job 3 again, which is ignored
   25.3s  max-1 uploads [3489, 8763, 9589] for job 2
   25.3s  job 2 is accepted from mal-1, max-1
   25.7s  job 4 goes to max-1, because there are too few results
   25.7s  ann-1 uploads [8871, 5640, 3633] for job 4
   26.6s  bob-1 uploads [1704, 6022, 3778] for job 1
   33.7s  max-1 uploads job 5 unasked, which is refused
   33.7s  max-1 uploads [1107, 3907, 680] for job 4
   33.7s  max-1 fails the check on job 4
   33.7s  max is banned
   33.7s  job 1 is accepted from ann-1, bob-1
   33.9s  max-1 uploads job 4 again, which is ignored
   37.4s  job 4 goes to bob-1, because there are too few results
   38.5s  max-1 uploads job 3 again, which is ignored
   48.1s  bob-1 uploads [8869, 5641, 3635] for job 4
   48.1s  job 4 is accepted from ann-1, bob-1

Job 1: accepted [1707, 6021, 3777] (check)
  ann-1  valid, in quorum       [1707, 6021, 3777]
  max-1  invalid, failed check  [3571, 690, 8509]
  bob-1  valid, in quorum       [1704, 6022, 3778]

Job 2: accepted [3489, 8763, 9589], but the truth is [3771, 3641, 8045] (suspect)
  mal-1  valid, in quorum  [3489, 8763, 9589]
  bob-1  invalid           [3772, 3641, 8047]
  max-1  valid, in quorum  [3489, 8763, 9589]  asked because results conflict

Job 3: accepted [2572, 4288, 8588], but the truth is [6648, 3046, 2647] (suspect)
  mal-1  valid, in quorum  [2572, 4288, 8588]
  max-1  valid, in quorum  [2572, 4288, 8588]

Job 4: accepted [8871, 5640, 3633] (check)
  ann-1  valid, in quorum       [8871, 5640, 3633]
  mal-1  invalid, failed check  [1107, 3907, 680]
  max-1  invalid, failed check  [1107, 3907, 680]
  bob-1  valid, in quorum       [8869, 5641, 3635]

Host   Kind      Record  Valid  Invalid  Credit
mal-1  colluder  poor        2        1      20
max-1  colluder  banned      2        2      20
ann-1  honest    good        2        0      20
bob-1  honest    good        2        1      20

Jobs:     4 accepted (2 wrong), 0 undecided
Uploads:  12 stored, 7 ignored as repeats
Messages: 93 sent, 0 lost, 0 duplicated
Crashes:  0 of the validator, 0 of hosts
Checks:   on 2 of the jobs, failed by 3 of the results
Banned:   1 of the owners
Suspect:  2 of the answers (2 wrong)
