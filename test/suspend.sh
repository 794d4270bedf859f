#!/bin/sh
# Checks with real processes that suspending the fuzzer doesn't change its result. The parser is sh,
# which runs the file that's named after its address.
set -eu

top=$PWD
begin() { cd "$(mktemp -d "$top/case.XXXXXX")"; }

# Runs the program with its process ID in the file fuzzer, and checks its exit code and one line.
expect() {
  expected_code=$1 line=$2
  shift 2
  code=0
  sh -c 'echo $$ > fuzzer; exec "$@"' sh "$PROGRAM" "$@" --parser sh > out 2> err || code=$?
  [ "$code" = "$expected_code" ] && grep -q "^$line" out ||
    { echo "$*: exit code $code"; cat out; tail -c 500 err; exit 1; }
}

# This parser is correct, but its first copy stops the fuzzer for longer than the timeout, and
# meanwhile writes more than a pipe holds.
for command in "run --addresses 1 --seed 1 --cases 2" "replay 1"; do
  begin
  cat > 1 <<'END'
cat > /dev/null
mkdir once 2>/dev/null || exit 65
(sleep 3; kill -CONT $(cat fuzzer)) &
kill -STOP $(cat fuzzer)
head -c 200000 /dev/zero >&2
wait
sleep 0.1
exit 65
END
  expect 0 '\(0 findings\|passed\)' $command --timeout 2s
done

# A real hang is timed out, even if the fuzzer never runs for a whole timeout at a stretch.
begin
cat > 1 <<'END'
for _ in $(seq 100); do
  kill -STOP $(cat fuzzer)
  sleep 0.1
  kill -CONT $(cat fuzzer)
  sleep 0.1
done
END
# The parser may be killed just as it stops the fuzzer, so this resumes it too.
(for _ in $(seq 60); do sleep 1; [ ! -e done ] || break; kill -CONT "$(cat fuzzer)" || true; done) &
expect 1 "FAILED: hung" replay 1 --timeout 1s
: > done
wait
