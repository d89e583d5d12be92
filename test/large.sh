#!/bin/sh
# Runs the built program, $PROGRAM, on many jobs and on many hosts.
set -eu

# Checks how many jobs were accepted, and that the credit is 10 for each result that's shown as valid.
check_run() {
  jobs=$1
  shift
  "$PROGRAM" --jobs "$jobs" "$@" > out
  grep -qF "$jobs accepted (0 wrong), 0 undecided" out || { tail -4 out; exit 1; }
  awk '
    /^  / && $2 ~ /^valid/ { earned[$1] += 10 }
    /^[a-z0-9]+-[0-9]+ / { hosts += 1; if ($6 != earned[$1] + 0) { print "wrong credit: " $0; bad = 1 } }
    END { exit bad || hosts == 0 }
  ' out
}

# Prints 1,000 hosts of 300 owners. One of those owners cheats.
many_hosts() {
  awk 'BEGIN { for (i = 0; i < 1000; i++) print "o" i % 300 (i % 300 ? ":honest" : ":cheat") }'
}

check_run 100000 --crashes 10
check_run 20000 --quorum 3 $(many_hosts)
check_run 100000 --crashes 10 --check 10
check_run 20000 --quorum 3 --check 1 $(many_hosts)

# Takes how many honest owners there are and how many colluders, and then options. Every colluder
# has to be banned, and every wrong answer has to be suspect.
check_bans() {
  honest=$1 colluders=$2
  shift 2
  "$PROGRAM" "$@" $(seq -f 'a%g:honest' "$honest") $(seq -f 'm%g:colluder' "$colluders") > out
  grep -qF "Banned:   $colluders of the owners" out && grep -qF ' 0 undecided' out &&
    ! grep 'but the truth' out | grep -qv '(suspect)$' || { tail -8 out; exit 1; }
}

check_bans 70 30 --jobs 10000 --check 10
grep -qF '10000 accepted (53 wrong)' out || { echo "README.md has other totals:"; tail -7 out; exit 1; }
check_bans 300 700 --jobs 50000 --check 10 --crashes 20

lab="lab:honest lab:honest lab:honest lab:honest $(seq -f 'a%g:honest' 4)"
check_run 10000 --quorum 3 --trust lab $lab
grep -qF '23888 stored' out && grep -qF 'lab, in 9645 of' out ||
  { echo "README.md has other totals:"; tail -5 out; exit 1; }
check_run 100000 --quorum 3 --trust lab --crashes 10 --check 10 $lab
