#!/bin/sh
# Runs the built program, $PROGRAM, on jobs that hundreds of hosts work on. No run should take more
# than a few seconds, and each is stopped after 30 seconds of processor time.
set -eu
ulimit -t 30

# Prints 400 hosts of one kind, shared among some number of owners.
crowd() {
  awk -v owners="$1" -v kind="$2" 'BEGIN { for (i = 0; i < 400; i++) print "o" i % owners ":" kind }'
}

# Takes the crowd's owners and kind, how many jobs should be accepted, and any more arguments.
check_run() {
  owners=$1 kind=$2 accepted=$3
  shift 3
  "$PROGRAM" "$@" $(crowd "$owners" "$kind") > out && grep -qF " $accepted accepted (0 wrong)" out ||
    { echo "too slow or wrong: $owners owners of $kind hosts, with $*"; exit 1; }
}

for count in 2 20 200 400; do
  check_run "$count" honest 1 --jobs 1 --quorum "$count" mal:cheat
  check_run "$count" slow 1 --jobs 1 --quorum "$count"
  check_run "$count" cheat 0 --jobs 1
  check_run "$count" honest 1 --jobs 1 --quorum $((count + 1)) --trust o1
  check_run "$count" honest 0 --jobs 1 --quorum $((count + 1)) --trust lab lab:cheat
  for each_kind in honest faulty colluder quitter; do
    check_run "$count" "$each_kind" 0 --jobs 1 --quorum $((count + 1))
  done
done

check_run 1 honest 400 --jobs 400 bob:honest
