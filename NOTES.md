# Notes

## Rules that must always hold
1. An answer is accepted only when enough volunteers agree on it: every two of them match directly,
   and no two of them have the same owner. So the trusted owner never settles a job alone, however
   many machines they run, and trust makes no difference to a quorum that has none of their hosts.
2. A host with a poor record never settles a job as easily as a host with a good one.
3. An accepted answer never changes, whatever is uploaded later and whenever the validator crashes.
   Every result, however late, is judged against that answer and nothing else.
4. An assignment earns credit at most once, however often it is uploaded, and only if it is valid.
5. A result that the validator has acknowledged is never lost.
6. While a job lacks a quorum, the validator keeps asking for more results.
7. An owner is banned exactly when `--strikes` of their assignments have failed results, however
   often those are uploaded, so one whose hosts are all honest or slow is never banned. From the
   moment of a ban, through any crash, that owner gets no new assignment, and none of their results
   helps to settle a job.
8. No check is ever accepted with a wrong answer.
9. No run gives up until nothing has been saved for a full simulated hour. Its report says that it
   gave up exactly when it left work that a host other than a quitter had still to do, and counts
   that work rightly. A banned owner's hosts have only the assignments that they hold still to do.

## Other rules

### Answers and records
- The accepted answer is the quorum's earliest result from a host with a good record, or its earliest
  of all if it has no such host.
- A result with the wrong number of scores never joins a quorum, and fails if its job is a check.
- A result fails a check as it's stored, late or not. It still gets its verdict and any credit.
- A new host's record is good, and a missed deadline doesn't count against it.
- After a ban, the open jobs are weighed again at once, from the lowest number up.

### Asking for results
- A host is given the first job that needs it. A job needs another result while it would lack a
  quorum even if every result that it waits for agreed.
- A host has one assignment at a time, and gets each job at most once. If it asks for work while it
  holds one, it's given that one again, even if its owner has been banned.
- An owner gets at most two copies of a job in any minute.
- A job waits only for each owner's first copy. It stops waiting after a minute, or once it has any
  result from that owner, or once they're banned. So an owner holds it up for a minute at most,
  however many machines they have.
- The reason for asking, or for a job's staying undecided, is the first of these that's true: there
  would be too few results even with the overdue ones, too many are overdue, results conflict, two of
  them share an owner, a host has a poor record. That leaves out failed results, and banned owners'
  results and assignments. The first two reasons count as if every record were good, so there each of
  the trusted owner's results and assignments counts as two, even from a poor host.

### The simulation and the command
- The validator knows each host's real owner, and which host a message came from.
- A host has one chance to crash each time that it starts work. It then hears nothing for 20 seconds.
- Jobs that are still open when a run ends count as undecided, whether or not it gave up on them.
- An owner's name has only the letters a to z and digits, so that it has one spelling.
- If an option is given more than once, the last one counts.
- The command exits with 0 whatever the verdicts are, with 2 for a mistake in its command line, and
  with 3 if it can't write its output. Output includes the help, and a pipe whose reader has gone, as
  after `| head`, is one that can't be written.
