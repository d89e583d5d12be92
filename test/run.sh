#!/bin/sh
# Runs the built program, $PROGRAM, in an empty folder.
set -eu

expect_text() {
  grep -qF -- "$2" "$1" || { echo "expected '$2' in $1, which ends: $(tail "$1")"; exit 1; }
}

"$PROGRAM" > out
expect_text out '8 accepted (0 wrong), 0 undecided'

# With a noise of 3, two honest results of 200 scores are all but sure to be 6 apart somewhere.
"$PROGRAM" --scores 200 --noise 3 --tolerance 6 ann:honest bob:honest > out
expect_text out ' 8 accepted (0 wrong), 0 undecided'
scores=$(head -1 out | awk -F, '{ print NF }')
[ "$scores" = 200 ] || { echo "expected 200 scores, but got $scores"; exit 1; }
"$PROGRAM" --scores 200 --noise 3 --tolerance 5 ann:honest bob:honest > out
expect_text out ' 0 accepted (0 wrong), 8 undecided'

# These two hosts would settle every job in the end, but an hour goes by with nothing saved.
"$PROGRAM" --loss 95 --jobs 1000 ann:honest bob:honest > out
expect_text out 'Job 491: undecided when the run gave up'
expect_text out ' 474 accepted (0 wrong), 526 undecided'
expect_text out 'Gave up:  on 526 of the jobs, and on 1 of the assignments'

code=0
"$PROGRAM" ann:lazy 2> err || code=$?
[ "$code" = 2 ] || { echo "expected exit code 2, but got $code"; exit 1; }
expect_text err 'the kinds are'

code=0
"$PROGRAM" --help > /dev/full 2> err || code=$?
[ "$code" = 3 ] || { echo "expected exit code 3, but got $code"; exit 1; }
expect_text err 'the output is incomplete'
