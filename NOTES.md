# Notes

## Rules that must always hold
1. An answer is accepted only when enough volunteers agree on it: every two of them match directly,
   and no two of them have the same owner.
2. A host with a poor record never settles a job as easily as a host with a good one.
3. An accepted answer never changes, whatever is uploaded later and whenever the validator crashes.
4. Every result, however late, is judged against the accepted answer and nothing else.
5. An assignment earns credit at most once, however often it is uploaded, and only if it is valid.
6. A result that the validator has acknowledged is never lost.
7. While a job lacks a quorum, the validator keeps asking for more results.
8. A report says that the run gave up exactly when it left work that a host other than a quitter had
   still to do, and counts that work rightly. A banned owner's hosts have only the assignments that
   they hold still to do.
9. No run gives up until nothing has been saved for a full simulated hour.
10. From the moment of a ban, through any crash, that owner gets no new assignment, and none of
    their results helps to settle a job.
11. An owner is banned exactly when `--strikes` of their assignments have failed results, however
    often those are uploaded. So an owner whose hosts are all honest or slow is never banned.
12. No check is ever accepted with a wrong answer.
13. However many machines they run, the trusted owner never settles a job alone.
14. A quorum that has none of the trusted owner's hosts takes as much as it does without `--trust`.

## Other rules
- The disk is simulated, and the command writes no file.
- A record is poor while more than one in five of its judged results are invalid, and its host then
  counts for half. Verdicts on suspect answers are left out of that, whether valid or invalid.
- The trusted owner's results count as two only towards a quorum, in whether a job needs another
  result, and in the reason. They fail checks, earn credit and get their owner banned like any others.
- A late result earns credit if it matches the answer.
- The accepted answer is the quorum's earliest result from a host with a good record, or its earliest
  of all if it has no such host.
- A result with the wrong number of scores never joins a quorum. Like any other, it's pending until
  the job has an answer.
- A job that never gets an answer earns nobody credit.
- A new host has a good record, so it counts in full. A missed deadline doesn't count against a
  record. Records belong to hosts, while strikes and bans belong to owners.
- A host has one assignment at a time, and gets each job at most once. After a minute the validator
  stops counting on it, and asks another.
- A host is given the first job that needs it. A job needs another result while it would lack a
  quorum even if every result that it waits for agreed.
- A job waits only for each owner's first copy, and only until it has a result from that owner. So
  an owner holds it up for a minute at most, however many machines they have. A failed result ends
  the wait like any other, and no job waits for a banned owner.
- The reason for asking is the first of these that's true: there would be too few results even with
  the overdue ones, too many are overdue, results conflict, two of them share an owner, a host has a
  poor record. That leaves out failed results, and banned owners' results and assignments. The same
  goes for the reason that a job stays undecided.
- Records play no part in "too few" and "overdue". There each of the trusted owner's results and
  assignments counts as two, even from a poor host, so the reason names the record if that's the lack.
- A result is late if it comes after the job's answer, whether or not it met its deadline.
- The report calls an answer wrong if a score is further from the truth than the tolerance plus the
  noise.
- A result for a check fails as it's stored, late or not, if it has the wrong number of scores or
  would be a wrong answer. It never joins a quorum, but gets its verdict and credit like any other.
- A banned owner's host that asks for work is given the assignment that it already holds, if it has
  one, and otherwise nothing.
- An answer is suspect once an owner in its quorum is banned, unless its job is a check. The answer,
  its verdicts and their credit stand.
- After a ban, the open jobs are weighed again at once, from the lowest number up.
- An owner gets at most two copies of a job in any minute.
- If `--trust` is given more than once, the last one counts, as with the other options.
- The validator knows each host's real owner, and which host a message came from.
- An owner's name has only the letters a to z and digits, so that it has one spelling.
- A host has one chance to crash each time that it starts work. It then hears nothing for 20 seconds.
- A run ends when all of its work is done, or when nothing has been saved for a simulated hour. Jobs
  that are still open then count as undecided, whether or not the run gave up on them.
- The options get no upper limits to save time or memory. README.md gives the practical ones.
- The command exits with 0 whatever the verdicts are, with 2 for a mistake in its command line, with
  3 if it can't write its output, and with 102 if it runs out of memory. Output includes the help,
  and a pipe whose reader has gone, as after `| head`, is one that can't be written.
