# Accepting volunteers' results

A validator for a volunteer protein folding project. It accepts an answer to a job once enough
independent hosts agree, and asks for more results when they conflict, share an owner, are overdue
or come from hosts with poor records. The command runs the validator and its hosts over a simulated
network and disk, crashes them, and prints the verdicts and the credit earned.

## Running it
`stet build` writes the program to tmp/main.

    tmp/main                      # a mix of eight hosts
    tmp/main --help               # the quorum, the tolerance, the faults and the other options
    tmp/main --loss 50 --duplicates 50 --crashes 10
    tmp/main ann:honest ann:honest                       # one owner can't settle anything
    tmp/main mal:colluder max:colluder ann:slow bob:slow # two owners who collude can
    tmp/main --trace --jobs 1 --crashes 1 --seed 3 ann:honest bob:honest mal:cheat

The last of those prints [test/traced.out](test/traced.out), whose verdicts are:

    Job 1: accepted [1707, 6655, 9450]
      mal-1  invalid           [3660, 5213, 1435]
      ann-1  valid, in quorum  [1707, 6655, 9450]
      bob-1  valid, in quorum  [1707, 6655, 9450]  asked because results conflict

Give each host as OWNER:KIND.

| Kind | What it does |
|-|-|
| honest | Returns the true scores, give or take `--noise` |
| slow | The same, but after its deadline |
| faulty | Spoils a third of its results |
| cheat | Forges the same scores as its owner's other cheats, and uploads more than it should |
| colluder | Cheats, with the same forgeries as other owners' colluders |
| quitter | Takes one assignment, and disappears |

As many colluding owners as `--quorum` can get a wrong answer accepted. The validator can't know
that, but the simulation does, and the report says so. A run of 100,000 jobs takes about 3 seconds
and 370 MB.

## What's proved
These hold for the validator's ledger, whatever hosts upload:
- Every accepted answer is a result from its quorum. Every pair in that quorum matches directly, and
  comes from different owners. So fewer owners than `--quorum` can't settle a job among themselves.
- A quorum has at least `--quorum` hosts, and a host whose record was poor at the time counts for half.
- Nothing that the ledger does changes an accepted answer or a stored result.
- An assignment's first upload is taken, however late it is, and a later one changes nothing.
- A result is valid exactly when it matches the accepted answer, and a host's credit is 10 for each
  of its valid assignments, counted once.

The first two hold because the ledger checks each quorum that's proposed to it, on every call.

## What's only tested
- That a quorum is found whenever there is one. The search is compared with trying every subset.
- That answers, acknowledged results and credit survive crashes. The journal is torn at every byte,
  and an auditor with its own copy of the rules follows random runs with lost, repeated and
  reordered messages. Damage to what the disk had already synced isn't simulated.
- That the validator keeps asking until a job is settled, or every host has tried it.
- The hosts, the command line and the printed report.

## The code
| In src/ | |
|-|-|
| scores, quorum, record, ledger | The rules, and their proofs |
| search, scheduler, validator | What the validator decides |
| server, journal, host, protocol | The nodes, and their messages |
| agenda, network, disk, folding, simulation | The simulated world |
| main, roster, report | The command |
