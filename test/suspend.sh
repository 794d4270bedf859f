#!/bin/sh
# Checks with real processes that suspending the fuzzer doesn't change its result.
set -eu
. "$(dirname "$0")/helpers.sh"

# Runs the program with its process ID in the file fuzzer, so that its parser can suspend it.
suspendable() { sh -c 'echo $$ > fuzzer; exec "$@"' sh "$PROGRAM" "$@" --parser sh > out 2> err; }

# This parser is correct, but its first copy stops the fuzzer for longer than the timeout, and
# meanwhile writes more than a pipe holds.
for command in "run --addresses 1 --seed 1 --cases 2" "replay 1"; do
  begin
  cat > 1 <<'END'
cat > /dev/null
mkdir once 2>/dev/null || exit 65
(sleep 3; kill -CONT $(cat fuzzer)) &
kill -STOP $(cat fuzzer)
head -c 200000 /dev/zero >&2
wait
sleep 0.1
exit 65
END
  attempt suspendable $command --timeout 2s
  expect_code 0
  expect_match '^\(0 findings\|passed\)'
done

# A real hang is timed out, even if the fuzzer never runs for a whole timeout at a stretch.
begin
cat > 1 <<'END'
for _ in $(seq 100); do
  kill -STOP $(cat fuzzer)
  sleep 0.1
  kill -CONT $(cat fuzzer)
  sleep 0.1
done
END
# The parser may be killed just as it stops the fuzzer, so this resumes it too.
(for _ in $(seq 60); do sleep 1; [ ! -e done ] || break; kill -CONT "$(cat fuzzer)" || true; done) &
attempt suspendable replay 1 --timeout 1s
expect_code 1
expect_match "^FAILED: hung"
: > done
wait
