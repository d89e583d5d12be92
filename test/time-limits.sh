#!/bin/sh
# Checks that runs with many hosts, or large quorums, end in time and with the right report. None
# should take more than a few seconds, and each is stopped at a limit on its processor time.
. "$(dirname "$0")/helpers.sh"

# Takes a number of owners who share 400 hosts, the hosts' kind, how many jobs should be accepted,
# and any more arguments.
check_400_hosts() {
  owners=$1 kind=$2 accepted=$3
  shift 3
  run "$@" $(seq 0 399 | awk -v owners="$owners" -v kind="$kind" '{ print "o" $1 % owners ":" kind }')
  grep -qF " $accepted accepted (0 wrong)" out || fail "$owners owners should settle $accepted"
}

# Jobs that hundreds of hosts work on
ulimit -t 30
for count in 2 20 200 400; do
  check_400_hosts "$count" honest 1 --jobs 1 --quorum "$count" mal:cheat
  check_400_hosts "$count" slow 1 --jobs 1 --quorum "$count"
  check_400_hosts "$count" cheat 0 --jobs 1
  check_400_hosts "$count" honest 1 --jobs 1 --quorum $((count + 1)) --trust o1
  check_400_hosts "$count" honest 0 --jobs 1 --quorum $((count + 1)) --trust lab lab:cheat
  for each_kind in honest faulty colluder quitter; do
    check_400_hosts "$count" "$each_kind" 0 --jobs 1 --quorum $((count + 1))
  done
done

check_400_hosts 1 honest 400 --jobs 400 bob:honest

# Thousands of hosts
ulimit -t 15
run --jobs 100000 $(volunteers a honest 20000)
expect_checksum d53fe818fa6d
run --jobs 100000 $(volunteers a honest 5000)
expect_checksum 3b26979f786c
run --jobs 100000 --check 10 $(volunteers a honest 9000) $(volunteers f faulty 300) \
  $(volunteers s slow 300) $(volunteers c cheat 200) $(volunteers q quitter 200)
expect_checksum d6239ebd7dc2

# Large quorums of long results
run --jobs 100 --quorum 90 --scores 1000 $(volunteers a honest 90)
expect_checksum 8a04be11b27c
run --jobs 1000 --quorum 20 --scores 1000 $(volunteers a honest 30)
expect_checksum b1bcfbea01f3
run --jobs 1000 --quorum 20 --scores 1000 $(volunteers a honest 30) f1:faulty f2:faulty m:cheat
expect_checksum 76d6f0761760
