#!/bin/sh
# Checks --fail-fast with real processes.
set -eu
. "$(dirname "$0")/helpers.sh"

# A wrong answer ends the search.
begin
echo "exit 65" > 1
expect_output 1 run --parser sh --addresses 1 --seed 1 --cases 1000 --fail-fast <<'END'
seed 1
tried 3 cases, 1 of them valid, and stopped with 997 untried
FAILED: rejected a valid descriptor
  1 case, first case 3 at address 1, shrunk from 909 bytes to 8
  findings/seed-1-case-3.bin
1 finding
addresses: 5 claimed = 0 configured + 5 released
audit passed: 0 configured and 1 in the pool
END

# So does a crash, which is shrunk and saved as ever.
begin
cat > 1 <<'END'
n=$(wc -c)
echo "Assertion n > 30 failed" >&2
echo "size $n" >&2
exit 3
END
cat > 2 <<'END'
ls findings
cat findings/*.txt findings/*.log
exit 65
END
: > empty
expect_output 1 run --parser sh --addresses 1 --seed 1 --cases 1000000 --fail-fast <<'END'
seed 1
tried 1 case, 0 of them valid, and stopped with 999,999 untried
FAILED: crashed with exit code 3: Assertion n > N failed
  1 case (0 valid), first case 1 at address 1, shrunk from 30 bytes to 9
  findings/seed-1-case-1.bin
1 finding
addresses: 6 claimed = 0 configured + 6 released
audit passed: 0 configured and 1 in the pool
END

expect_output 0 replay empty --parser sh --address 2 <<'END'
seed-1-case-1.bin
seed-1-case-1.log
seed-1-case-1.txt
failure: crashed with exit code 3: Assertion n > N failed
seed: 1
case: 1
mutations: wrong_kind
address: 1
reproducer: shrunk from 30 bytes to 9
hex: 090001010a63c39f79
label: a descriptor with a record that runs past the end of its parent
Assertion n > 30 failed
size 9
passed: rejected a descriptor that is shorter than a header
END

# A failure on the last case leaves none untried.
begin
echo "exit 65" > 1
expect_output 1 run --parser sh --addresses 1 --seed 1 --cases 3 --fail-fast <<'END'
seed 1
tried 3 cases, 1 of them valid
FAILED: rejected a valid descriptor
  1 case, first case 3 at address 1, shrunk from 909 bytes to 8
  findings/seed-1-case-3.bin
1 finding
addresses: 5 claimed = 0 configured + 5 released
audit passed: 0 configured and 1 in the pool
END

# With no failure, every case and check is tried.
begin
echo "exit 65" > 1
expect_output 0 run --parser sh --addresses 1 --seed 1 --cases 2 --fail-fast <<'END'
seed 1
tried 2 cases, 0 of them valid
tried 18 checks
0 findings
addresses: 20 claimed = 0 configured + 20 released
audit passed: 0 configured and 1 in the pool
END

# A failure that doesn't repeat has still ended the search.
begin
cat > 1 <<'END'
[ $(wc -c) -eq 6 ] && mkdir once 2>/dev/null && exit 3
exit 65
END
expect_output 1 run --parser sh --addresses 1 --seed 1 --cases 10 --fail-fast <<'END'
seed 1
tried 2 cases, 0 of them valid, and stopped with 8 untried
FAILED: crashed with exit code 3 on a descriptor whose declared length isn't its byte count
  1 case, first case 2 at address 1, left at 6 bytes, since the failure didn't always repeat
  findings/seed-1-case-2.bin
1 finding
addresses: 10 claimed = 0 configured + 10 released
audit passed: 0 configured and 1 in the pool
END

# A hang ends it too.
begin
cat > 1 <<'END'
[ $(wc -c) -eq 6 ] && exec sleep 30
exit 65
END
expect_output 1 run --parser sh --addresses 1 --seed 1 --cases 3 --timeout 1s --fail-fast <<'END'
seed 1
tried 2 cases, 0 of them valid, and stopped with 1 untried
FAILED: hung on a descriptor whose declared length isn't its byte count
  1 case, first case 2 at address 1, already minimal at 6 bytes
  findings/seed-1-case-2.bin
1 finding
addresses: 10 claimed = 0 configured + 10 released
audit passed: 0 configured and 1 in the pool
END

# Only a run takes the option.
begin
echo "exit 65" > 1
: > empty
expect_output 2 replay empty --parser sh --fail-fast < /dev/null
expect_match --fail-fast err

# A failure is heard while the other parsers are being started, long before there are 127.
begin
expect_exit 1 run --parser false --seed 1 -j 127 --addresses 127 --timeout 60s --fail-fast
tried=$(tried_cases)
[ "$tried" -lt 127 ] || fail "the bus was filled"
expect_match ", and stopped with $((1000 - tried)) untried$"
