#!/bin/sh
# Checks with real processes that no address is shared, and that no parser outlives its attach.
set -eu
. "$(dirname "$0")/helpers.sh"

need flock

# This parser locks its address, and leaves a process behind that holds the lock too. Depending on
# the descriptor's size, it then configures, rejects, crashes or hangs.
cat > parser <<'END'
#!/bin/sh
exec 9> "lock-$1"
flock -n 9 || echo "$1" >> shared
sleep 100 &
size=$(wc -c)
if [ "$size" -lt "$HANGS_BELOW" ]; then echo "$1" >> hanging; wait; fi
if [ "$size" -lt 20 ]; then kill -SEGV $$; fi
if [ "$size" -lt 40 ]; then exit 0; fi
exit 65
END
chmod +x parser

expect_nothing_shared_or_left() {
  [ ! -e shared ] || fail "these addresses were shared: $(cat shared)"
  for lock in lock-*; do flock -n "$lock" true || fail "a process still holds $lock"; done
  expect_match "^audit passed"
}

export HANGS_BELOW=4
expect_exit 1 run --parser ./parser --seed 1 --cases 60 -j 8 --addresses 5 --timeout 1s
expect_match "^FAILED: hung"
expect_match "^FAILED: crashed with signal 11"
expect_nothing_shared_or_left

# SIGTERM, while four parsers hang.
: > hanging
HANGS_BELOW=65536
four_are_hanging() { [ "$(wc -l < hanging)" -ge 4 ]; }
start_busfuzz run --parser ./parser --seed 1 --cases 4 --timeout 60s
wait_until four_are_hanging
kill -TERM "$fuzzer"
attempt wait "$fuzzer"
expect_code 143
expect_line "addresses: 4 claimed = 0 configured + 4 released"
expect_nothing_shared_or_left

# The parser disappears while the bus is being filled, as in a rebuild. The copies that had crashed
# by then are counted and saved. That's about 63, but on a busy machine some may still be running.
printf '#!/bin/sh\n[ $1 = 63 ] && rm p\nexit 3\n' > p
chmod +x p
expect_exit 2 run --parser ./p --seed 1 -j 127 --addresses 127 --timeout 60s -o rebuilt
expect_line "busfuzz: can't run the parser: no such file or folder" err
tried=$(tried_cases)
[ "$tried" -ge 32 ] || fail "crashes were lost"
[ "$(awk '/^  [0-9]+ case/ { sum += $1 } END { print sum }' out)" = "$tried" ]
[ "$(ls rebuilt/*.bin | wc -l)" -eq "$(grep -c "^FAILED" out)" ]
