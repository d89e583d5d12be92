# What the scripts here share. Each runs the built program, $PROGRAM, in an empty folder. A test that
# doesn't need the real program, or a large run, belongs in a .tests file in src. Otherwise:
#
#   exit-codes.sh     how the program exits when something goes wrong
#   totals.sh         what a report adds up to, such as its answers, credit and bans
#   pinned-traces.sh  that every line of a large run's trace is as it was
#   time-limits.sh    that a run ends within so many seconds
#   cost-ratios.sh    that a large run costs little more, for its size, than a small one
set -eu

# Takes a prefix, a kind and a count, and prints that many hosts. Each has its own owner, whose name
# is the prefix and a number.
volunteers() { seq -f "$1%g:$2" "$3"; }

# Takes an owner, a kind and a count, and prints that many of the owner's hosts.
machines() { yes "$1:$2" | head -n "$3"; }

# Runs the program with these arguments, and leaves its output in the file `out`.
run() {
  last_run=$(echo "$*" | cut -c1-120)
  "$PROGRAM" "$@" > out || fail "it was too slow, or failed"
}

# Takes what's wrong with the last run, and ends the script.
fail() {
  printf '%s\n  %s. Its output ends:\n' "$last_run" "$1"
  tail -8 out | cut -c1-120
  exit 1
}

# Takes some text that the last run should have printed.
expect_text() { grep -qF -- "$1" out || fail "expected '$1'"; }

# Takes the first 12 digits of the md5sum of all that the last run should have printed. That only
# changes when a rule, or the output's wording, does.
expect_checksum() {
  found=$(md5sum < out | cut -c1-12)
  [ "$found" = "$1" ] || fail "expected the checksum $1, but got $found"
}
