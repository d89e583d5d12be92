#!/bin/sh
# Compares the trace and report of each of these runs with a checksum. Their crowds are too large for
# the auditor.
. "$(dirname "$0")/helpers.sh"

# Takes a kind and a count, and names the volunteers after their kind.
of_kind() { volunteers "$1" "$1" "$2"; }

mixed="$(of_kind honest 600) $(of_kind faulty 150) $(of_kind slow 50) $(of_kind colluder 150)
  $(of_kind quitter 50)"
lab="$(machines lab honest 300) $(machines lab faulty 10) $(of_kind honest 40) $(of_kind slow 10)"
long="$(of_kind honest 24) $(of_kind faulty 6) $(of_kind cheat 2) $(machines lab honest 3)"

run --trace --jobs 10000 --crashes 0 $mixed
expect_checksum 8797fe35ebaf
run --trace --jobs 10000 --crashes 20 --check 10 --strikes 1 $mixed
expect_checksum 7a67cf3a75f6
run --trace --jobs 10000 --crashes 5 --check 4 --quorum 3 --noise 3 --loss 40 $mixed
expect_checksum 819005e91650
run --trace --jobs 1000 --crashes 5 $lab
expect_checksum 522076b3d9d5
run --trace --jobs 1000 --crashes 0 --quorum 4 --trust lab --check 10 --strikes 8 $lab
expect_checksum 205128632987
run --trace --jobs 60 --crashes 5 --quorum 20 --scores 100 --check 5 $long
expect_checksum 3b5346904ac2
run --trace --jobs 60 --crashes 0 --quorum 8 --scores 10 --noise 3 --trust lab $long
expect_checksum 7f14a208ab5d
