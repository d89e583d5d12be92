#!/bin/sh
# Times a small run and a large one of each shape. A message has to cost about as much in a large
# crowd as in a small one, and a long result little more in a large quorum. This compares processor
# times on one machine, and so doesn't depend on its speed.
set -eu
ulimit -t 120

failed=0

# Takes the name of one of the report's totals, and then the arguments. Prints the microseconds that
# the run took for each thing in that total.
cost() {
  total=$1
  shift
  ("$PROGRAM" "$@" > out && times) > spent || { echo "too slow, or failed" >&2; echo 1000000; return; }
  count=$(awk -v total="$total:" '$1 == total { print $2 }' out)
  tail -1 spent | awk -F'[ms ]' -v count="$count" '{
    print ($1 * 60 + $2 + $4 * 60 + $5) * 1000000 / count
  }'
}

# Takes what was run, the costs of its small and large runs, and the most that their ratio may be.
compare() {
  echo "$1: $2 and $3 microseconds"
  awk -v small="$2" -v large="$3" -v most="$4" 'BEGIN { exit large > small * most }' ||
    { echo "  the large run is too slow"; failed=1; }
}

# Takes a number of hosts, and a mix such as "lab:honest=75 :slow=25", which gives each group's
# percentage of them. In a group with no owner's name, each host has its own owner.
mix_of() {
  echo "$2" | awk -v size="$1" -F'[ =]' '{
    for (i = 1; i < NF; i += 2) {
      for (n = 0; n < size * $(i + 1) / 100; n++) print ($i ~ /^:/ ? "o" owners++ : "") $i
    }
  }'
}

# Takes a mix, and then options.
check_crowd() {
  mix=$1
  shift
  small=$(cost Messages --jobs 10000 "$@" $(mix_of 100 "$mix"))
  large=$(cost Messages --jobs 50000 "$@" $(mix_of 10000 "$mix"))
  compare "$mix $*" "$small" "$large" 5  # A large run fits less well in the processor's caches.
}

check_crowd ":honest=100"
check_crowd ":honest=40 :slow=30 :quitter=30"
check_crowd ":honest=20 :faulty=80"
check_crowd ":honest=70 :colluder=30" --check 10 --strikes 1
check_crowd "lab:honest=80 :honest=20"
check_crowd "lab:honest=30 uni:honest=30 :honest=40" --quorum 4 --trust lab

# Takes a mix of 100 hosts, a large quorum, and then options.
check_quorum() {
  mix=$1 quorum=$2
  shift 2
  small=$(cost Uploads --scores 1000 --jobs 600 --quorum 3 "$@" $(mix_of 100 "$mix"))
  large=$(cost Uploads --scores 1000 --jobs 30 --quorum "$quorum" "$@" $(mix_of 100 "$mix"))
  compare "$mix --quorum $quorum $*" "$small" "$large" 12  # Each pair is still compared once.
}

check_quorum ":honest=100" 70
check_quorum ":honest=100" 101
check_quorum ":honest=55 :faulty=35 :cheat=10" 60
check_quorum ":honest=70 :colluder=20 :slow=10" 60 --check 3
check_quorum "lab:honest=20 :honest=80" 70 --trust lab

exit "$failed"
