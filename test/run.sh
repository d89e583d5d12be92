#!/bin/sh
# Runs the built program, $PROGRAM, in an empty folder.
set -eu

expect_text() {
  grep -qF -- "$2" "$1" || { echo "expected '$2' in $1, which ends: $(tail "$1")"; exit 1; }
}

"$PROGRAM" > out
expect_text out '8 accepted (0 wrong), 0 undecided'

code=0
"$PROGRAM" ann:lazy 2> err || code=$?
[ "$code" = 2 ] || { echo "expected exit code 2, but got $code"; exit 1; }
expect_text err 'the kinds are'
