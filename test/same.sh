#!/bin/sh
# Runs the built program, $PROGRAM, on crowds that are too large for the auditor, and compares each
# trace and report with a checksum. These only change when a rule, or the output's wording, does.
set -eu

# Takes a checksum, and then the arguments.
check_run() {
  expected=$1
  shift
  found=$("$PROGRAM" --trace "$@" | cksum | cut -d' ' -f1)
  [ "$found" = "$expected" ] || { echo "expected the checksum $expected, but got $found"; exit 1; }
}

# Takes a kind and a count, and gives each of those hosts its own owner.
crowd() { seq -f "$1%g:$1" "$2"; }

# Takes an owner, a kind and a count.
machines() { yes "$1:$2" | head -n "$3"; }

mixed="$(crowd honest 600) $(crowd faulty 150) $(crowd slow 50) $(crowd colluder 150) $(crowd quitter 50)"
lab="$(machines lab honest 300) $(machines lab faulty 10) $(crowd honest 40) $(crowd slow 10)"
long="$(crowd honest 24) $(crowd faulty 6) $(crowd cheat 2) $(machines lab honest 3)"

check_run 1398354708 --jobs 10000 --crashes 0 $mixed
check_run 44227807 --jobs 10000 --crashes 20 --check 10 --strikes 1 $mixed
check_run 753677472 --jobs 10000 --crashes 5 --check 4 --quorum 3 --noise 3 --loss 40 $mixed
check_run 4093349957 --jobs 1000 --crashes 5 $lab
check_run 213427020 --jobs 1000 --crashes 0 --quorum 4 --trust lab --check 10 --strikes 8 $lab
check_run 4015042998 --jobs 60 --crashes 5 --quorum 20 --scores 100 --check 5 $long
check_run 167461345 --jobs 60 --crashes 0 --quorum 8 --scores 10 --noise 3 --trust lab $long
