# Accepting volunteers' results

A volunteer protein folding project hands out jobs to machines that may be slow, faulty or dishonest.
Its *validator* has to decide which of their results to believe, and whom to give credit. This
program is such a validator, with a simulation to try it in. You choose the volunteers, and it runs
them over a network that loses and repeats messages, crashes them and the validator, and reports what
was accepted and who was paid. The science, the network and the disk are all made up, so it sends
nothing and writes no file.

Each machine is a *host*, and belongs to an *owner*. A result is a list of whole-number scores, and
two results *match* if each score is within `--tolerance` of the other's. A job is settled by a
*quorum*, which is `--quorum` results (2 by default) that all match one another and all come from
different owners. One of those becomes the job's answer for good. Until then, the validator asks for
more results when they conflict, share an owner, are overdue or come from hosts with poor records.

## Running it
`stet build` writes the program to tmp/main. This run has three jobs and four hosts, two of which
are ann's. The same command always prints the same report.

    tmp/main --seed 2 --jobs 3 ann:honest ann:slow bob:faulty mal:cheat

It prints:

    Job 1: accepted [2828, 1725, 927]
      mal-1  invalid           [8391, 7152, 5601]
      ann-2  valid, late       [2828, 1723, 925]
      ann-1  valid, in quorum  [2828, 1725, 927]   asked because a host has a poor record
      bob-1  valid, in quorum  [2830, 1726, 924]   asked because a host has a poor record

    Job 2: undecided, because results conflict
      bob-1  pending  [6167, 5254, 5386]
      ann-1  pending  [6171, 5255, 4363]
      mal-1  pending  [4094, 3231, 2714]  asked because results conflict
      ann-2  pending  [6170, 5256, 4364]  asked because results conflict

    Job 3: accepted [5507, 2727, 5234]
      mal-1  invalid           [3071, 8772, 7253]
      bob-1  valid, in quorum  [5507, 2727, 5234]
      ann-1  valid, in quorum  [5507, 2726, 5234]  asked because results conflict

    Host   Kind    Record  Valid  Invalid  Credit
    ann-1  honest  good        2        0      20
    ann-2  slow    good        1        0      10
    bob-1  faulty  good        2        0      20
    mal-1  cheat   poor        0        2       0

    Jobs:     2 accepted (0 wrong), 1 undecided
    Uploads:  11 stored, 3 ignored as repeats
    Messages: 3442 sent, 347 lost, 331 duplicated
    Crashes:  2 of the validator, 0 of hosts

### Reading the report
**Each job** has its answer, or the reason that it has none. If an answer is *wrong*, with a score
further from the truth than `--tolerance` plus `--noise`, the line gives the truth too. Below it is a
row for each host that was asked, in order, where ann-2 is ann's second host. The row says why the
host was asked, unless there were just too few results, and what came of it:
- A result is *valid* if it matches the answer, and *invalid* if it doesn't. Those that settled the
  job are *in quorum*.
- A result is *late* if it came after the answer, whether or not it met its one-minute deadline. It's
  judged like any other, so the slow ann-2 is still paid for job 1.
- A result is *pending* while its job has no answer, and earns nothing. On job 2, bob spoiled a score
  and mal forged them all. Only ann's hosts agree, and one owner can't settle a job.
- A host has *no result* if none of its uploads for the job was stored.

**The table** counts each host's verdicts, and gives it 10 credits for each valid result. A host's
record is *poor* while more than one in five of its verdicts are invalid, as mal-1's is, and otherwise
*good*. A result from a host with a poor record counts for only half in a quorum.

**The totals** count the answers, and the faults that the run came through. An upload that's repeated
is ignored, so it's never paid twice.

### Choosing the hosts and faults
`tmp/main --help` lists the options, which set the rules and how often each fault happens. With
`--trace`, the program first prints each event as it happens, as in
[test/reports/traced.out](test/reports/traced.out). Give each host as OWNER:KIND, or give none to get
a mix of eight.

| Kind | What it does |
|-|-|
| honest | Returns the true scores, give or take `--noise` |
| slow | The same, but after its deadline |
| faulty | Spoils a third of its results |
| cheat | Forges the same scores as its owner's other cheats, and uploads more than it should |
| colluder | Cheats, with the same forgeries as other owners' colluders |
| quitter | Takes one assignment, and disappears |

As many colluding owners as `--quorum` can get a wrong answer accepted. The validator can't know
that, but the simulation does, and the report says so. Records and credit can be unfair too:
- **A host that blocks a job keeps a good record,** since a job with no answer has no verdicts. With
  `--jobs 1000 --quorum 3 a:honest b:honest c:faulty`, 348 jobs stay undecided, and nobody is paid
  for them, but c has no invalid result.
- **`--noise` over half of `--tolerance` can cost honest hosts their credit and their records,** since
  two honest results may then fail to match.

## Spot checks and bans
With `--check N`, the validator knows the true scores of jobs 1, 1+N, 1+2N and so on. It hands those
out like any others. A result that would be a wrong answer to one *fails*, and joins no quorum. Once
`--strikes` of an owner's results have failed (3 by default), the owner is banned for good: they get
no new work, and none of their results joins a quorum.

    hosts="$(seq -f 'a%g:honest' 70) $(seq -f 'm%g:colluder' 30)"
    tmp/main --jobs 10000 $hosts             # 725 answers are wrong
    tmp/main --jobs 10000 --check 10 $hosts  # 53 are

The second report ends with:

    Checks:   on 1000 of the jobs, failed by 90 of the results
    Banned:   30 of the owners
    Suspect:  53 of the answers (53 wrong)

An answer is *suspect* once an owner in its quorum is banned, unless its job is a check. Its verdicts
then no longer count in whether a record is poor, so the honest hosts that it outvoted recover. The
report marks each `(check)`, `(suspect)`, `failed check` and `banned`, and `--trace` shows each
failure and ban as it happens.

What checks can't do:
- **Answers that were accepted before a ban stay wrong.** They're marked suspect, but aren't folded
  again, and their credit stands. A cheat who meets too few checks is never banned, so a wrong answer
  may not be marked at all.
- **One faulty machine can get its owner banned,** and the owner's honest machines with it. Answers
  that they helped to settle are then suspect, even if they're right.
- **A ban may give cheats their good records back.** It sets aside the invalid verdicts on suspect
  answers as well as the valid ones, even where the answer was right.

## A trusted owner
With `--trust OWNER`, a result from one of that owner's hosts counts as two of the `--quorum` results
that a job needs. With `--quorum 3`, one volunteer's matching result then settles the job, and with
`--quorum 4` it takes two. It counts the same in whether a job needs another result, and in the reason.

    hosts="lab:honest lab:honest lab:honest lab:honest $(seq -f 'a%g:honest' 4)"
    tmp/main --jobs 10000 --quorum 3 $hosts              # 39,920 results are stored
    tmp/main --jobs 10000 --quorum 3 --trust lab $hosts  # 23,888 are

After `Crashes:`, the second report counts the accepted jobs with one of the lab's hosts in their quorum:

    Trusted:  lab, in 9645 of the quorums

`--trust` needs a `--quorum` of at least 3, and an owner who has a host in the run. Jobs still go to
the first host that asks, and volunteers can settle one without the trusted owner. The answer needn't
be that owner's, and their results earn the usual credit.
- **A trusted host with a poor record counts for half of one result,** like any other, until its
  record recovers. The owner's other hosts still count as two. Checks and bans apply to them all.
- **A bad trusted host needs one accomplice fewer.** With `--quorum 3`, it and one colluder can get a
  wrong answer accepted.
- **A job may go to many of one owner's machines, though only one can count.** That's so for any
  owner, trusted or not, who has far more machines than the others.

## Practical limits
Nothing stops the options from asking for more time or memory than there is. Times vary by machine.
- A run of 100,000 jobs takes about 3 seconds and 250 MB, and a million take ten times as much.
  `--scores 1000000` takes 2 seconds and 630 MB. A run that has no memory left exits with 102.
- A large crowd adds little. 100,000 jobs take under 1 second with 8 honest hosts, and 2 to 3 with
  20,000. With `--check 10` and 10,000 hosts of mixed kinds, they take 2.
- A large quorum of long results that match is quick too. `--jobs 100 --quorum 90 --scores 1000` takes
  2 seconds with 90 honest owners. So does `--jobs 1000 --quorum 20 --scores 1000` with 30, whether or
  not a few faulty hosts and cheats join them.
- Many crashes make a large run slow, since each restart replays the whole journal. `--jobs 100000
  --crashes 1000` takes 40 to 60 seconds, against 3 or 4.
- Checks add little time, and often save some. But banned hosts go on asking for work, so a run is
  slower if bans leave a few hosts to do it all while hundreds wait. With one honest owner and 300
  colluders, 20,000 jobs take under 1 second without checks, and 6 with `--check 10`.
- Jobs that hundreds of hosts work on are much slower: twice the hosts can take eight times as long.
  A job that can't be settled goes to every host, so in a crowd of thousands even one takes minutes.
- The search for a quorum can take exponential time when many results match some of the others but
  not all, as honest ones do once `--noise` is over half of `--tolerance`. With 300 honest owners,
  `--jobs 10 --noise 4 --scores 10` takes 0.1 seconds with a quorum of 8, 1 with a quorum of 10, and
  over 2 with one of 14.

## When a run gives up
A run ends when all of its work is done. It also ends once nothing has been saved for a simulated
hour, even if its hosts are still trying, as with `--loss 95 --jobs 1000 ann:honest bob:honest`.
- It gave up on a job that has no answer, if some host that isn't a quitter or banned has no stored
  result for it, whether or not that host was asked or could have completed a quorum. The job's line
  is then `Job 491: undecided when the run gave up`.
- It gave up on an assignment that has no stored result, if its host isn't a quitter, whether or not
  the job has an answer or the host is banned.

If it gave up on anything, the report has one more line at its end:

    Gave up:  on 526 of the jobs, and on 1 of the assignments

## What's proved
`stet prove` shows that each of these holds for every input, and not just for those that a test tries.
The proofs are about calls that return. They don't rule out running out of memory, or a panic anywhere
but in comparing two results.

Most are about the *ledger*, where the validator keeps its assignments, results and answers. They
take each host's owner as given, so one person who uses two names counts as two owners. It's only
tested that the command line's owners and options, such as `--trust` and `--check`, reach the ledger,
and that the report prints what the ledger holds.

### Answers and credit
These hold whatever hosts upload.
- Every accepted answer is a result from its quorum. Every pair in that quorum matches directly, and
  comes from different owners. So fewer owners than a quorum can't settle a job among themselves,
  counting a trusted owner as two.
- A quorum's results add up to at least `--quorum`. A result counts as one, or as two if it's the
  trusted owner's. But it counts as half, whoever owns it, if its host's record is poor when the job
  is settled.
- However many machines they run, the trusted owner never settles a job alone. A group that has none
  of their hosts is a quorum exactly when it would be without `--trust`.
- The ledger accepts any quorum that's proposed for an undecided job, unless that quorum has a failed
  result or a banned owner. Its first result is the answer. That the validator finds and proposes a
  quorum, and which result it puts first, are only tested.
- Nothing that the ledger does changes or drops an assignment, a stored result or an accepted answer.
- An assignment's first upload is taken, however late it is, and a later one changes nothing. It's
  marked late exactly when the job already had its answer.
- A result is valid exactly when it matches the accepted answer, and a host's credit is 10 for each
  of its valid assignments, counted once. No verdict is reversed, and no credit is taken back.

The first three hold because the ledger checks each quorum that's proposed to it, on every call.

### Checks and bans
These too hold whatever hosts upload.
- A result fails exactly when its job is a check, and it has the wrong number of scores or one
  further from the truth than the tolerance plus the noise.
- No failed result is in a quorum, and no check is accepted with a wrong answer.
- An owner is banned exactly when `--strikes` of their hosts' assignments have failed results. So
  one whose results are all near enough to the truth is never banned. That honest and slow hosts
  send only such results is only tested.
- A ban is never lifted. From then on the owner gets no new assignment, and is in no new quorum.
- A record is poor exactly when more than one in five of its verdicts are invalid, leaving out those
  on suspect answers. Weighing the open jobs again after a ban is only tested.

The ledger keeps failed results and banned owners out by checking each assignment and quorum that's
proposed to it, on every call.

### Replies and crashes
- The validator acknowledges an upload exactly when it's for one of that host's assignments, and
  stores the scores of the first one. Handling a message never stores a result that wasn't in it.
- Replaying the validator's journal entries gives the very same ledger, credit included.
- Entries that were synced read back as they were written, whatever bytes a crash left after them.
- After any series of messages and crashes, a restart keeps every assignment, result, answer and ban
  from the last sync, with their verdicts and credit. So does the ledger that the report is made from.
- Every assignment or acknowledgment that's on its way to a host has been synced.

These stop at the simulated disk, where a crash never damages what was synced. They rely on the
standard library's claims about its checksum and its encoding, and suppose that a replay has the
memory to finish. A restart may also add to the ledger, from entries that weren't synced but
survived, or by settling a job. What it adds is proved to obey the rules above for answers, credit,
checks and bans. But it's only tested that a restart drops a garbled entry, invents no result, and
adds nothing after a crash that lost nothing. So is the loop that takes the simulation from one
message or crash to the next.

### Giving up
- The jobs that a run gave up on, and the number of assignments, are worked out from its final ledger
  exactly as "When a run gives up" says. Counting those jobs and printing them are only tested.
- The simulation calls an unfinished run over only when nothing is waiting to be saved, and the last
  save was over an hour ago. Telling that a run has finished is only tested, and so is the loop that
  stops it.

## What's only tested
`stet test --scripts` runs the tests. Many use an *auditor*, which has its own copy of the rules. It
follows random runs of up to eight hosts, with crashes and with lost, repeated and reordered messages.
It also predicts the validator's reply to each of a series of random requests. It does both for plain
runs, for runs with checks, and for runs with a trusted owner. The tests check the following, and no
proof does.

The validator settles jobs when it should:
- It finds a quorum whenever there is one, and accepts it at once. The search is compared with trying
  every subset, and one that remembers its comparisons is compared with one that doesn't.
- The answer is the quorum's earliest result from a host with a good record, if it has one.
- A restart succeeds, drops a torn or garbled entry, and makes again an acceptance that the crash cut
  off. A test tears the journal at every byte.

It asks for results when it should:
- It asks exactly when a job needs another result, and gives the right reason and deadline. A trusted
  result counts as two in both the need and the reason.
- Each host is given the first job that needs it, and none is left idle while a job that it could help
  has no quorum on its way. Runs with thousands of hosts are only compared with stored checksums.
- A host has one assignment at a time, and an owner gets at most two copies of a job in a minute.
- No job waits for a banned owner, whose hosts still finish what they hold. A reason leaves out failed
  results and banned owners.

The simulation and the command do as they say:
- The options and the hosts' owners reach the rules as they were given, and a refused number is told
  only its true limits.
- The hosts behave as their kinds should, and crash as often as the options say. The network loses and
  repeats messages at its given rates, and the clock keeps events in order.
- Each line of the report says what happened, even in a run that gives up, and each reply agrees with
  the events before it.
- The trace shows each failure and each ban once, just after its upload, whatever crashes. Its wording
  is compared with stored runs.
- A run stops once its work is done or its quiet hour is up, and neither sooner nor later. It's
  compared with a run that's timed by watching the disk.
- The command exits with 3 if its help, report or trace can't be written.
- A large crowd, or a large quorum of long results, costs little more for its size than a small one.

## The code
| In src/ | |
|-|-|
| scores, quorum, record, checks, ledger | The rules |
| search, review_queue, scheduler, backlog, job_set, validator | What the validator decides |
| server, journal, host, protocol | The nodes, and their messages |
| scenario, agenda, network, disk, folding, progress, simulation | The simulated world |
| main, roster, report, work_left, output | The command |
| proofs/journal, proofs/ledger | Those modules' longer lemmas. Other proofs are beside their code |
| auditor.tests | The tests' own copy of the rules |
| random_runs.tests, samples.tests | The scenarios and the small project that tests share |
| whole_reports.tests | Commands whose whole output is stored in test/reports |

The scripts in test/ run the built program, and test/helpers.sh says which one a new test belongs in.
