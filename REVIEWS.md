# Reviews

## 2027-01-08, at dcd4ca3
Two bugs: one of speed, and a small one in an exit code. No verdict, credit or reason broke the
rules in NOTES.md.

### Bugs
**1. A run with thousands of hosts takes minutes.**

    tmp/main --jobs 100000 $(seq -f 'a%g:honest' 20000)

- Right: a few seconds. README.md gives about 4 for 100,000 jobs, and none of its slow cases applies:
  there are no checks, every result matches, and each job goes to about two hosts. Thousands of
  volunteers is an ordinary size for a folding project.
- Seen: a sound report after more than three minutes. The same 200,000 or so results are stored
  however many hosts there are, and the messages only grow from 1.1 to 1.5 million. The program was
  as slow before `--trust` was added.

| Hosts | 8 | 1,000 | 5,000 | 10,000 | 20,000 |
|-|-|-|-|-|-|
| Seconds | 1.6 | 7 | 30 | 83 | 192 to 211 |

**2. `--help` has the wrong exit code when it can't be written.**

    tmp/main --help > /dev/full

- Right: 3, which NOTES.md gives for output that can't be written, and which a report does exit with.
- Seen: "The program couldn't write its standard output.", and 101.

### For the owner to decide
README.md or NOTES.md names each of these but the last, so none is counted as a bug.
- **A lab host with a poor record counts for half of one result, where the ticket says two.** This is
  the open question in NOTES.md. An honest lab host gets such a record by being outvoted once at the
  start, and may never recover. With `--seed 3 --jobs 200 --quorum 3 --trust lab lab:honest ann:honest
  m1:colluder m2:colluder m3:colluder`, the lab is in no quorum and all 180 answers are wrong. Job 19
  stays undecided, though the lab and ann agree on it.
- **Three colluders can outvote the lab, and one is enough beside a bad lab machine.** With `--jobs
  1000 --quorum 3 --trust lab lab:colluder mal:colluder ann:honest bob:honest cy:honest`, 970 answers
  are wrong, and the honest hosts earn nothing. Without `--trust`, all 1,000 are right.
- **One faulty machine gets the whole lab banned for good.** With `--jobs 1000 --quorum 3 --trust lab
  --check 10 lab:faulty lab:honest lab:honest lab:honest ann:honest bob:honest`, 854 jobs stay
  undecided, and 131 right answers are marked suspect.
- **Wrong answers from before a ban stand, with their credit.** README.md's example leaves 53.
- **A result that fails a check can still be paid.** `--jobs 1000 --check 1 --strikes 1000 --tolerance
  300 --noise 100 --scores 1 a:faulty b:faulty c:faulty` has one that's both valid and failed.
- **A job goes to many of the lab's machines, though only one can count.** With `--quorum 3 --trust
  lab`, 100 lab machines and 4 volunteers store 258,119 results for 10,000 jobs.
- **A large quorum of noisy results is slow to find.** With 300 honest owners, `--jobs 10 --noise 4
  --scores 10 --quorum 14` takes 26 seconds.
- **Many crashes make a large run slow,** which README.md's limits don't mention. `--jobs 100000
  --crashes 1000` takes 49 seconds, against 3 with the default two.

### What was tried
- About 48,000 random traced runs, 34,000 of them with `--trust`, mixing every kind of host with
  checks, bans, noise, lost and repeated messages, and crashes. A separate model of the rules checked
  each assignment and its reason, each quorum and answer, that no quorum was left at the end, and the
  report's verdicts, credit, `Trusted:` and `Gave up:` lines. It found no difference. It left out
  assignments whose job had a deadline too near to tell from the trace's times.
- 3,000 random traced runs without `--trust` printed just what they did before the ticket, and
  100,000 jobs took about as long. The given cases pass, and README.md's counts for checks and trust
  are right.
- `--trust` with a missing, empty, unknown, repeated, capitalized, very long or non-UTF-8 name, with a
  host's name, and with too small a quorum. The largest value of each number but `--jobs` and
  `--scores`. A full and a closed output.
- About 400 timed runs, most of 10,000 to 100,000 jobs, with trusted owners of every kind, noise that
  keeps records near the line, one owner with hundreds of machines, and a thousand quitters.
