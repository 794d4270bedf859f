#!/bin/sh
# Checks with real processes that one which outlives its kill never shares its address, and
# that the audit doesn't pass while it's running.
set -eu
. "$(dirname "$0")/helpers.sh"

need flock cc

# `hold PID SECONDS` keeps a process from dying for that long, as a stuck driver would.
cc -x c -o hold - <<'END'
#include <stdio.h>
#include <stdlib.h>
#include <sys/ptrace.h>
#include <unistd.h>

int main(int count, char **words) {
  if (count != 3) return 2;
  int is_held = ptrace(PTRACE_SEIZE, atoi(words[1]), 0, PTRACE_O_TRACEEXIT) == 0;
  fclose(fopen(is_held ? "held" : "refused", "w"));
  if (is_held) sleep(atoi(words[2]));
}
END

# This parser locks its address, and its first copy runs $FIRST.
cat > parser <<'END'
#!/bin/sh
exec 9> "lock-$1"
flock -n 9 || echo "$1" >> shared
if mkdir first 2> /dev/null; then eval "$FIRST"; fi
exit 65
END
chmod +x parser

# Fuzzes with one address. The process that $1 names in the file pid is held for $2 seconds.
fuzz() {
  rm -rf first pid held shared
  export FIRST="$1"
  start_busfuzz run --parser ./parser --seed 1 --cases 2 --addresses 1 --timeout 2s
  wait_until test -s pid
  ./hold "$(cat pid)" "$2" &
  holder=$!
  attempt wait "$fuzzer"
  kill "$holder" 2> /dev/null || true
  wait "$holder" 2> /dev/null || true
  [ ! -e refused ] || skip "ptrace isn't allowed"
  [ ! -e shared ] || fail "$1: the address was shared"
  flock -w 30 lock-1 true
}

# Checks that the audit's lines are the failures for just these addresses.
expect_audit_fails_for() {
  for address in "$@"; do
    echo "AUDIT FAILED: address $address was released while its parser may still be running"
  done > expected
  grep -i "^audit" out | diff expected -
}

# A parser that hangs and can't be killed stops the run.
fuzz 'echo $$ > pid; exec sleep 100' 60
expect_code 2
expect_match "couldn't be killed" err
expect_line "0 findings"
expect_line "addresses: 1 claimed = 0 configured + 1 released"
expect_audit_fails_for 1

# So does a process that a parser leaves behind, even if that parser answered in time.
fuzz 'sleep 100 & echo $! > pid; until [ -e held ] || [ -e refused ]; do sleep 0.05; done' 60
expect_code 2
expect_match "process $(cat pid), .* couldn't be killed" err
expect_match "^tried 1 case,"
expect_audit_fails_for 1

# One that's only slow to die is waited for, and the run goes on.
fuzz 'echo $$ > pid; exec sleep 100' 5
expect_code 1
expect_match "^tried 2 cases"
expect_match "^audit passed"

# So is a parser that kills the process that watches it, and leaves another running.
fuzz 'sleep 2 & echo $! > pid; until [ -e held ] || [ -e refused ]; do sleep 0.05; done
  kill -KILL $PPID' 0
expect_code 1
expect_match "^tried 2 cases"
expect_match "^audit passed"

# Another parser isn't blocked on its standard error meanwhile, so it doesn't seem to hang.
cat > talker <<'END'
#!/bin/sh
if [ "$1" = 1 ] && mkdir orphaned 2> /dev/null; then
  sleep 5 &
  kill -KILL $PPID
elif [ "$1" = 2 ] && mkdir talked 2> /dev/null; then
  sleep 1
  head -c 1000000 /dev/zero >&2
fi
exit 65
END
chmod +x talker
expect_exit 1 run --parser ./talker --seed 1 --cases 2 --timeout 4s -o talks
expect_line "1 finding"
expect_match "^FAILED: crashed with signal 9"

# A signal ends a run that has a finding and three parsers, of which one can't be killed.
cat > stubborn <<'END'
#!/bin/sh
if mkdir crashed 2> /dev/null; then exit 3; fi
echo $$ > "pid-$1"
exec sleep 100
END
chmod +x stubborn
rm -f held
start_busfuzz run --parser ./stubborn --seed 1 --cases 9 --jobs 3 --timeout 60s -o saved
for address in 1 2 3; do wait_until test -s "pid-$address"; done
./hold "$(cat pid-2)" 60 &
holder=$!
wait_until test -e held
kill -TERM "$fuzzer"
attempt wait "$fuzzer"
kill "$holder"
wait "$holder" 2> /dev/null || true
expect_code 143
expect_line "addresses: 4 claimed = 0 configured + 4 released"
expect_audit_fails_for 1 2 3
ls saved/seed-1-case-?.bin > /dev/null
