#!/bin/sh
# Checks what the built program does when its standard output can't be written.
set -eu

if [ ! -c /dev/full ]; then
  echo "there is no /dev/full" > "$SKIP_FILE"
  exit 0
fi

# The parser is sh, which runs the file that's named after its address. This one rejects everything,
# which is right for the first two cases of seed 1, and wrong for the third.
echo "exit 65" > 1
: > invalid
"$PROGRAM" generate 1 3 > valid
run="run --parser sh --addresses 1 --seed 1 --timeout 60s"
replay="replay --parser sh --timeout 60s"

# A full disk is trouble, whether or not the parser passed, and findings are still saved.
for command in "$run --cases 2" "$run --cases 3" "$replay invalid" "$replay valid" \
  "generate 1 1" --help; do
  code=0
  "$PROGRAM" $command > /dev/full 2> err || code=$?
  [ "$code" = 2 ] || { echo "$command: exit code $code"; cat err; exit 1; }
  [ "$(grep -c "^busfuzz: .*standard output.*the disk is full" err)" = 1 ] || { cat err; exit 1; }
done
[ "$(ls findings | wc -l)" -eq 3 ]
[ "$(wc -c < findings/seed-1-case-3.bin)" -eq 8 ]

# A closed pipe ends the program by SIGPIPE, with no word about its output.
mkfifo pipe
exec 3<> pipe 4> pipe 3<&-
for command in "$run --cases 3" "$replay invalid" "$replay valid" --help; do
  code=0
  "$PROGRAM" $command >&4 2> err || code=$?
  [ "$code" = 141 ] || { echo "$command: exit code $code"; cat err; exit 1; }
  if grep output err; then exit 1; fi
done
