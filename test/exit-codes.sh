#!/bin/sh
# Checks the exit code and the message for a mistake in the command line, and for output that's lost.
set -eu
failed=0

# Takes an exit code, some of its message, and then a command.
expect_exit() {
  expected=$1 message=$2 code=0
  shift 2
  "$@" 2> err || code=$?
  [ "$code" = "$expected" ] && grep -qF "$message" err ||
    { echo "$*: exit code $code, and: $(cat err)"; failed=1; }
}

expect_exit 2 'the kinds are' "$PROGRAM" ann:lazy

# Descriptor 4 is a pipe whose reader has gone.
mkfifo pipe
exec 3<> pipe 4> pipe 3<&-

full() { "$@" > /dev/full; }
closed() { "$@" >&-; }
read_only() { "$@" 1< /dev/null; }
broken_pipe() { "$@" >&4; }

# Each kind of output, with each way that writing it can fail
for arguments in --help -h "--jobs 1" "--jobs 5000" "--trace --jobs 1" "--trace --jobs 5000"; do
  for output in full closed read_only broken_pipe; do
    expect_exit 3 'the output is incomplete' "$output" "$PROGRAM" $arguments
  done
done

exit "$failed"
