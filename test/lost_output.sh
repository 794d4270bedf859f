#!/bin/sh
# Checks what the built program does when its standard output can't be written.
set -eu
. "$(dirname "$0")/helpers.sh"

[ -c /dev/full ] || skip "there is no /dev/full"

# This parser rejects everything, which is right for the first two cases of seed 1, and wrong for
# the third.
echo "exit 65" > 1
: > invalid
"$PROGRAM" generate 1 3 > valid
run="run --parser sh --addresses 1 --seed 1 --timeout 60s"
replay="replay --parser sh --timeout 60s"

# A full disk is trouble, whether or not the parser passed, and findings are still saved.
to_full_disk() { "$PROGRAM" "$@" > /dev/full 2> err; }
for command in "$run --cases 2" "$run --cases 3" "$replay invalid" "$replay valid" \
  "generate 1 1" --help; do
  attempt to_full_disk $command
  expect_code 2
  [ "$(grep -c "^busfuzz: .*standard output.*the disk is full" err)" = 1 ] ||
    fail "$command: the full disk wasn't reported just once"
done
[ "$(ls findings | wc -l)" -eq 3 ]
[ "$(wc -c < findings/seed-1-case-3.bin)" -eq 8 ]

# A closed pipe ends the program by SIGPIPE, with no word about its output.
mkfifo pipe
exec 3<> pipe 4> pipe 3<&-
to_closed_pipe() { "$PROGRAM" "$@" >&4 2> err; }
for command in "$run --cases 3" "$replay invalid" "$replay valid" --help; do
  attempt to_closed_pipe $command
  expect_code 141
  if grep output err; then exit 1; fi
done
