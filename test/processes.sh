#!/bin/sh
# Checks with real processes that no address is shared, and that no parser outlives its attach.
set -eu

if ! command -v flock > /dev/null; then
  echo "there is no flock" > "$SKIP_FILE"
  exit 0
fi

# This parser locks its address, and leaves a process behind that holds the lock too. Depending on
# the descriptor's size, it then configures, rejects, crashes or hangs.
cat > parser <<'END'
#!/bin/sh
exec 9> "lock-$1"
flock -n 9 || echo "$1" >> shared
sleep 100 &
size=$(wc -c)
if [ "$size" -lt "$HANGS_BELOW" ]; then echo "$1" >> hanging; wait; fi
if [ "$size" -lt 20 ]; then kill -SEGV $$; fi
if [ "$size" -lt 40 ]; then exit 0; fi
exit 65
END
chmod +x parser

expect_nothing_shared_or_left() {
  [ ! -e shared ] || { echo "these addresses were shared: $(cat shared)"; exit 1; }
  for lock in lock-*; do
    flock -n "$lock" true || { echo "a process still holds $lock"; exit 1; }
  done
  grep -q "^audit passed" out || { cat out; exit 1; }
}

code=0
HANGS_BELOW=4 "$PROGRAM" run --parser ./parser --seed 1 --cases 60 -j 8 --addresses 5 \
  --timeout 1s > out || code=$?
[ "$code" = 1 ]
grep -q "^FAILED: hung" out
grep -q "^FAILED: crashed with signal 11" out
expect_nothing_shared_or_left

# SIGTERM, while four parsers hang.
: > hanging
HANGS_BELOW=65536 "$PROGRAM" run --parser ./parser --seed 1 --cases 4 --timeout 60s > out 2> err &
fuzzer=$!
for _ in $(seq 300); do
  [ "$(wc -l < hanging)" -lt 4 ] || break
  sleep 0.1
done
kill -TERM "$fuzzer"
code=0
wait "$fuzzer" || code=$?
[ "$code" = 143 ]
grep -qx "addresses: 4 claimed = 0 configured + 4 released" out
expect_nothing_shared_or_left

# The parser disappears while the bus is being filled, as in a rebuild. The copies that had crashed
# by then are counted and saved. That's about 63, but on a busy machine some may still be running.
printf '#!/bin/sh\n[ $1 = 63 ] && rm p\nexit 3\n' > p
chmod +x p
code=0
"$PROGRAM" run --parser ./p --seed 1 -j 127 --addresses 127 --timeout 60s -o rebuilt > out 2> err ||
  code=$?
[ "$code" = 2 ]
grep -qx "busfuzz: can't run the parser: no such file or folder" err
tried=$(sed -n 's/^tried \([0-9]*\) case.*/\1/p' out)
[ "$tried" -ge 32 ] || { cat out; exit 1; }
[ "$(awk '/^  [0-9]+ case/ { sum += $1 } END { print sum }' out)" = "$tried" ]
[ "$(ls rebuilt/*.bin | wc -l)" -eq "$(grep -c "^FAILED" out)" ]
