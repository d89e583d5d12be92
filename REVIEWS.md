# Reviews

## 2027-01-08, at dcd4ca3
Two bugs: one of speed, and a small one in an exit code. No verdict, credit or reason broke the
rules in NOTES.md.

### Bugs
**1. A run with thousands of hosts takes minutes.**

    tmp/main --jobs 100000 $(seq -f 'a%g:honest' 20000)

- Right: a few seconds. README.md gives about 4 for 100,000 jobs, and none of its slow cases applies:
  there are no checks, every result matches, and each job goes to about two hosts. Thousands of
  volunteers is an ordinary size for a folding project.
- Seen: a sound report after more than three minutes. The same 200,000 or so results are stored
  however many hosts there are, and the messages only grow from 1.1 to 1.5 million. The program was
  as slow before `--trust` was added.

| Hosts | 8 | 1,000 | 5,000 | 10,000 | 20,000 |
|-|-|-|-|-|-|
| Seconds | 1.6 | 7 | 30 | 83 | 192 to 211 |

**2. `--help` has the wrong exit code when it can't be written.**

    tmp/main --help > /dev/full

- Right: 3, which NOTES.md gives for output that can't be written, and which a report does exit with.
- Seen: "The program couldn't write its standard output.", and 101.

### For the owner to decide
README.md or NOTES.md names each of these but the last, so none is counted as a bug.
- **A lab host with a poor record counts for half of one result, where the ticket says two.** This is
  the open question in NOTES.md. An honest lab host gets such a record by being outvoted once at the
  start, and may never recover. With `--seed 3 --jobs 200 --quorum 3 --trust lab lab:honest ann:honest
  m1:colluder m2:colluder m3:colluder`, the lab is in no quorum and all 180 answers are wrong. Job 19
  stays undecided, though the lab and ann agree on it.
- **Three colluders can outvote the lab, and one is enough beside a bad lab machine.** With `--jobs
  1000 --quorum 3 --trust lab lab:colluder mal:colluder ann:honest bob:honest cy:honest`, 970 answers
  are wrong, and the honest hosts earn nothing. Without `--trust`, all 1,000 are right.
- **One faulty machine gets the whole lab banned for good.** With `--jobs 1000 --quorum 3 --trust lab
  --check 10 lab:faulty lab:honest lab:honest lab:honest ann:honest bob:honest`, 854 jobs stay
  undecided, and 131 right answers are marked suspect.
- **Wrong answers from before a ban stand, with their credit.** README.md's example leaves 53.
- **A result that fails a check can still be paid.** `--jobs 1000 --check 1 --strikes 1000 --tolerance
  300 --noise 100 --scores 1 a:faulty b:faulty c:faulty` has one that's both valid and failed.
- **A job goes to many of the lab's machines, though only one can count.** With `--quorum 3 --trust
  lab`, 100 lab machines and 4 volunteers store 258,119 results for 10,000 jobs.
- **A large quorum of noisy results is slow to find.** With 300 honest owners, `--jobs 10 --noise 4
  --scores 10 --quorum 14` takes 26 seconds.
- **Many crashes make a large run slow,** which README.md's limits don't mention. `--jobs 100000
  --crashes 1000` takes 49 seconds, against 3 with the default two.

### What was tried
- About 48,000 random traced runs, 34,000 of them with `--trust`, mixing every kind of host with
  checks, bans, noise, lost and repeated messages, and crashes. A separate model of the rules checked
  each assignment and its reason, each quorum and answer, that no quorum was left at the end, and the
  report's verdicts, credit, `Trusted:` and `Gave up:` lines. It found no difference. It left out
  assignments whose job had a deadline too near to tell from the trace's times.
- 3,000 random traced runs without `--trust` printed just what they did before the ticket, and
  100,000 jobs took about as long. The given cases pass, and README.md's counts for checks and trust
  are right.
- `--trust` with a missing, empty, unknown, repeated, capitalized, very long or non-UTF-8 name, with a
  host's name, and with too small a quorum. The largest value of each number but `--jobs` and
  `--scores`. A full and a closed output.
- About 400 timed runs, most of 10,000 to 100,000 jobs, with trusted owners of every kind, noise that
  keeps records near the line, one owner with hundreds of machines, and a thousand quitters.

## 2027-01-08, at cedeaba
A second review, of what the first didn't try. It found no new bug. The code hasn't changed, so the
two above are still open.

### For the owner to decide
Each of these follows the rules in NOTES.md, so none is counted as a bug.
- **Banning the lab can give colluders their good records back.** A ban sets aside the invalid
  verdicts on suspect answers too, and a trusted lab is in nearly every quorum. In this run, each
  colluder has had about 70 results judged against the lab's quorums when one faulty machine gets the
  lab banned. None of those counts any more, and the three settle 12 jobs wrongly before a check
  catches one of them. No answer was wrong before the ban, and none is without `--check`.

      tmp/main --seed 4533 --jobs 2000 --quorum 3 --trust lab --check 100 --strikes 1 lab:faulty \
        $(yes lab:honest | head -8) $(seq -f 'a%g:honest' 4) $(seq -f 'm%g:colluder' 3)

- **Checks can be too few to ban a cheat, and no message says so.** With `--seed 188 --jobs 1000
  --check 500 a:honest b:honest m:colluder n:colluder`, there are two checks, and a ban takes three
  strikes. The colluders fail both and keep good records. All 977 answers are wrong, and none is
  suspect. Over 200 seeds, a run averages 439 wrong answers, all unmarked, against 92 with `--check
  100`, all marked.
- **A host whose bad results block jobs keeps a perfect record,** since a job with no answer has no
  verdicts. With `--jobs 1000 --quorum 3 a:honest b:honest c:faulty`, c ends with a good record and no
  invalid result. 348 jobs stay undecided, and a and b earn nothing for them.
- **A second name lets the lab settle jobs alone.** With `--jobs 1000 --quorum 3 --trust lab
  lab:colluder lab2:colluder a:honest b:honest c:honest`, 970 answers are wrong. Without `--trust`,
  none is. So "never settles a job alone" depends on every lab machine being listed under one name.
- **Noise just over half the tolerance costs honest hosts their credit and records.** With `--jobs 1000
  --noise 3 --scores 10 --quorum 3` and four honest owners, one has 92 invalid results and a poor
  record, and 651 jobs stay undecided. README.md warns only that such noise is slow.
- **A large quorum of long results takes minutes, even if they all match.** With 90 honest owners,
  `--jobs 100 --quorum 90 --scores 1000` takes 260 seconds, against 1 with three scores. With 30,
  `--jobs 1000 --quorum 20 --scores 1000` takes 30. README.md warns only of hundreds of hosts on a job.

### What was tried
- About 14,000 random traced runs against a new model of the rules, 8,000 of them with 25 to 150
  hosts, and with quorums of up to 40. It checked that each quorum was accepted at once, and not just
  by the end, each answer, failure and ban, and every verdict and host in the report. Each report was
  the same without `--trace`, and with the owners renamed. It found no difference. It didn't check
  when or why the validator asks for a result, which the first review did.
- About 4,000 timed runs of 10,000 jobs with 3 to 30 hosts. None took over 9 seconds, and the 24 that
  were slowest for their size grew no faster than their jobs, up to 100,000. About 4,700 runs of 100
  jobs with 40 to 90 hosts. Eleven were stopped at 20 seconds: four with large quorums of long
  results, and seven with a tolerance in the thousands, where README.md says that the search is slow.
- A million jobs with 8 and with 100 hosts, and 40 million scores in a result. The largest `--jobs`
  and `--scores`, and a limit on memory, all of which exit with 102.
- About 40 odd command lines, a read-only output, and a full or closed standard error. The only flaw
  was in wording: `--quorum 4294967296` is told to be "from 0", though 0 and 1 are refused.
