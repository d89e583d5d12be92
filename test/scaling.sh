#!/bin/sh
# Runs the built program, $PROGRAM, on a small run and a large one of each shape. A run's time has
# to follow its traffic, so any work that grows with the crowd, in any part of the program, fails
# this. It compares processor times on one machine, and so doesn't depend on that machine's speed.
set -eu
ulimit -t 120

# A large run fits less well in the processor's caches, which is all that this allows for.
most_slowdown=5
failed=0

# Runs the program, and prints the microseconds that it took for each message that was sent.
cost() {
  ("$PROGRAM" "$@" > out && times) > spent || { echo "too slow, or failed" >&2; echo 1000000; return; }
  messages=$(awk '/^Messages:/ { print $2 }' out)
  tail -1 spent | awk -F'[ms ]' -v messages="$messages" '{
    print ($1 * 60 + $2 + $4 * 60 + $5) * 1000000 / messages
  }'
}

# Takes what was run, and the costs of its small and large runs.
compare() {
  echo "$1: $2 and $3 microseconds"
  awk -v small="$2" -v large="$3" -v most="$most_slowdown" 'BEGIN { exit large > small * most }' ||
    { echo "  the large run is too slow"; failed=1; }
}

# Takes a number of hosts, and a mix such as "lab:honest=75 :slow=25", which gives each group's
# percentage of them. In a group with no owner's name, each host has its own owner.
crowd() {
  echo "$2" | awk -v size="$1" -F'[ =]' '{
    for (i = 1; i < NF; i += 2) {
      for (n = 0; n < size * $(i + 1) / 100; n++) print ($i ~ /^:/ ? "o" owners++ : "") $i
    }
  }'
}

# Takes a mix, and then options.
check_crowd() {
  mix=$1
  shift
  small=$(cost --jobs 10000 "$@" $(crowd 100 "$mix"))
  large=$(cost --jobs 50000 "$@" $(crowd 10000 "$mix"))
  compare "$mix $*" "$small" "$large"
}

check_crowd ":honest=100"
check_crowd ":honest=40 :slow=30 :quitter=30"
check_crowd ":honest=20 :faulty=80"
check_crowd ":honest=70 :colluder=30" --check 10 --strikes 1
check_crowd "lab:honest=80 :honest=20"
check_crowd "lab:honest=30 uni:honest=30 :honest=40" --quorum 4 --trust lab

exit "$failed"
