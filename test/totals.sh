#!/bin/sh
# Checks what the reports add up to, in small runs and in runs of many jobs or many hosts. README.md
# quotes some of these totals.
. "$(dirname "$0")/helpers.sh"

run
expect_text '8 accepted (0 wrong), 0 undecided'

# With a noise of 3, two honest results of 200 scores are all but sure to be 6 apart somewhere.
run --scores 200 --noise 3 --tolerance 6 ann:honest bob:honest
expect_text ' 8 accepted (0 wrong), 0 undecided'
scores=$(head -1 out | awk -F, '{ print NF }')
[ "$scores" = 200 ] || fail "expected 200 scores, but got $scores"
run --scores 200 --noise 3 --tolerance 5 ann:honest bob:honest
expect_text ' 0 accepted (0 wrong), 8 undecided'

# These two hosts would settle every job in the end, but an hour goes by with nothing saved.
run --loss 95 --jobs 1000 ann:honest bob:honest
expect_text 'Job 491: undecided when the run gave up'
expect_text ' 474 accepted (0 wrong), 526 undecided'
expect_text 'Gave up:  on 526 of the jobs, and on 1 of the assignments'

# Takes a number of jobs, and then more arguments. Every job has to get a right answer, and the
# credit has to be 10 for each result that's shown as valid.
check_all_paid() {
  run --jobs "$@"
  expect_text "$1 accepted (0 wrong), 0 undecided"
  awk '
    /^  / && $2 ~ /^valid/ { earned[$1] += 10 }
    /^[a-z0-9]+-[0-9]+ / { hosts += 1; if ($6 != earned[$1] + 0) { print "wrong credit: " $0; bad = 1 } }
    END { exit bad || hosts == 0 }
  ' out || fail "the credit doesn't match the verdicts"
}

# These are 1,000 hosts of 300 owners. One of those owners cheats.
many=$(awk 'BEGIN { for (i = 0; i < 1000; i++) print "o" i % 300 (i % 300 ? ":honest" : ":cheat") }')

check_all_paid 100000 --crashes 10
check_all_paid 20000 --quorum 3 $many
check_all_paid 100000 --crashes 10 --check 10
check_all_paid 20000 --quorum 3 --check 1 $many

lab="$(machines lab honest 4) $(volunteers a honest 4)"
check_all_paid 10000 --quorum 3 --trust lab $lab
expect_text '23888 stored'
expect_text 'lab, in 9645 of'
check_all_paid 100000 --quorum 3 --trust lab --crashes 10 --check 10 $lab

# Takes how many honest owners there are and how many colluders, and then options. Every colluder
# has to be banned, and every wrong answer has to be suspect.
check_all_caught() {
  honest=$1 colluders=$2
  shift 2
  run "$@" $(volunteers a honest "$honest") $(volunteers m colluder "$colluders")
  expect_text "Banned:   $colluders of the owners"
  expect_text ' 0 undecided'
  if grep 'but the truth' out | grep -qv '(suspect)$'; then fail "a wrong answer isn't suspect"; fi
}

check_all_caught 70 30 --jobs 10000 --check 10
expect_text '10000 accepted (53 wrong)'
check_all_caught 300 700 --jobs 50000 --check 10 --crashes 20
