#!/bin/sh
# Runs the built program, $PROGRAM, on runs that have to take under 15 seconds of processor time,
# and compares each report with a checksum.
set -eu
ulimit -t 15

# Takes a checksum, and then the arguments.
check_run() {
  expected=$1
  shift
  "$PROGRAM" "$@" > out || { echo "too slow, or failed: $1 $2 $3 $4 and $(($# - 4)) more"; exit 1; }
  [ "$(md5sum < out | cut -c1-12)" = "$expected" ] || { echo "another report:"; tail -8 out; exit 1; }
}

check_run d53fe818fa6d --jobs 100000 $(seq -f 'a%g:honest' 20000)
check_run 3b26979f786c --jobs 100000 $(seq -f 'a%g:honest' 5000)
check_run d6239ebd7dc2 --jobs 100000 --check 10 $(seq -f 'a%g:honest' 9000) \
  $(seq -f 'f%g:faulty' 300) $(seq -f 's%g:slow' 300) $(seq -f 'c%g:cheat' 200) \
  $(seq -f 'q%g:quitter' 200)

check_run 8a04be11b27c --jobs 100 --quorum 90 --scores 1000 $(seq -f 'a%g:honest' 90)
check_run b1bcfbea01f3 --jobs 1000 --quorum 20 --scores 1000 $(seq -f 'a%g:honest' 30)
check_run 76d6f0761760 --jobs 1000 --quorum 20 --scores 1000 $(seq -f 'a%g:honest' 30) \
  f1:faulty f2:faulty m:cheat
