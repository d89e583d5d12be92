#!/bin/sh
# Runs the built program, $PROGRAM, with each kind of output, and each way that writing it can fail.
# It always has to exit with 3, and say that the output is incomplete.
set -eu
failed=0

# Descriptor 4 is a pipe whose reader has gone.
mkfifo pipe
exec 3<> pipe 4> pipe 3<&-

full() { "$@" > /dev/full; }
closed() { "$@" >&-; }
read_only() { "$@" 1< /dev/null; }
broken_pipe() { "$@" >&4; }

for arguments in --help -h "--jobs 1" "--jobs 5000" "--trace --jobs 1" "--trace --jobs 5000"; do
  for output in full closed read_only broken_pipe; do
    code=0
    "$output" "$PROGRAM" $arguments 2> err || code=$?
    [ "$code" = 3 ] && grep -qF 'the output is incomplete' err ||
      { echo "$arguments, $output: exit code $code, and: $(cat err)"; failed=1; }
  done
done

exit "$failed"
