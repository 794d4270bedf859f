#!/bin/sh
# Checks with real processes the checks that follow a run's cases.
set -eu
. "$(dirname "$0")/helpers.sh"

# A parser that passes every case is given each check, in order.
begin
cat > 1 <<'END'
od -An -v -tx1 | tr -d ' \n' >> seen
echo >> seen
exit 65
END
cat > 2 <<'END'
tail -n +3 seen
exit 65
END
: > empty
expect_output 0 run --parser sh --addresses 1 --seed 1 --cases 2 <<'END'
seed 1
tried 2 cases, 0 of them valid
tried 18 checks
0 findings
addresses: 20 claimed = 0 configured + 20 released
audit passed: 0 configured and 1 in the pool
END

expect_output 0 replay empty --parser sh --address 2 <<'END'
0f0001010000000007000300000000
10000101000000000800010000000000
15000101000000000d000201000800010000000000
1c0001010000000014000201000f0003010000000800010000000000
190001010000000011000201000c0003010000000500020000
1b0001010000000013000201000e00030100000007000300000000
180001010000000010000201000b00030100000004000400
0500020000
07000300000000
04000400
32000101000000002a00020100250002010020000201001b00020100160002010011000201000c0002010007000300000000
2f00010100000000270002010022000201001d00020100180002010013000201000e00020100090002010004000400
0e0001010000000006000401c0af
0f0001010000000007000401e080af
100001010000000008000401f08080af
0f0001010000000007000401edb080
100001010000000008000401f8908080
0e0001010000000006000401c328
passed: rejected a descriptor that is shorter than a header
END

# Failing checks are grouped, shrunk and saved as cases are.
begin
cat > 1 <<'END'
n=$(wc -c)
[ $n = 15 ] && exit 0
[ $n = 28 ] || [ $n = 50 ] || exit 65
echo "Assertion a" >&2
exit 3
END
cat > 2 <<'END'
cat findings/check-1.txt findings/check-4.txt findings/check-4.log
exit 65
END
: > empty
expect_output 1 run --parser sh --addresses 1 --seed 1 --cases 2 <<'END'
seed 1
tried 2 cases, 0 of them valid
tried 18 checks
FAILED: configured a descriptor with a record where its kind may not be
  1 check, first check 1 at address 1, already minimal at 15 bytes
  findings/check-1.bin
FAILED: crashed with exit code 3: Assertion a
  2 checks (0 valid), first check 4 at address 1, already minimal at 28 bytes
  findings/check-4.bin
FAILED: configured a descriptor with a string that isn't UTF-8
  2 checks, first check 14 at address 1, already minimal at 15 bytes
  findings/check-14.bin
3 findings
addresses: 43 claimed = 6 configured + 37 released
audit passed: 1 configured and 0 in the pool
END

expect_output 0 replay empty --parser sh --address 2 <<'END'
failure: configured a descriptor with a record where its kind may not be
check: 1
address: 1
reproducer: already minimal at 15 bytes
hex: 0f0001010000000007000300000000
failure: crashed with exit code 3: Assertion a
check: 4
address: 1
reproducer: already minimal at 28 bytes
hex: 1c0001010000000014000201000f0003010000000800010000000000
label: a descriptor with a record where its kind may not be
Assertion a
passed: rejected a descriptor that is shorter than a header
END

# With --fail-fast, the untried checks aren't counted.
begin
cat > 1 <<'END'
[ $(wc -c) = 21 ] && exit 0
exit 65
END
expect_output 1 run --parser sh --addresses 1 --seed 1 --cases 2 --fail-fast <<'END'
seed 1
tried 2 cases, 0 of them valid
tried 3 checks
FAILED: configured a descriptor with a record where its kind may not be
  1 check, first check 3 at address 1, already minimal at 21 bytes
  findings/check-3.bin
1 finding
addresses: 10 claimed = 2 configured + 8 released
audit passed: 1 configured and 0 in the pool
END

# A check that's a fluke gives way to a later one, which keeps an earlier reproducer.
begin
cat > 1 <<'END'
n=$(wc -c)
[ $n = 5 ] && mkdir once 2>/dev/null && exit 3
[ $n = 7 ] && exit 3
exit 65
END
mkdir -p findings
printf "an earlier reproducer" > findings/check-9.bin
expect_output 1 run --parser sh --seed 1 --cases 1 --addresses 1 <<'END'
seed 1
tried 1 case, 0 of them valid
tried 18 checks
FAILED: crashed with exit code 3 on a descriptor with a record where its kind may not be
  2 checks, such as check 9 at address 1, already minimal at 7 bytes
  findings/check-9-2.bin
1 finding
addresses: 25 claimed = 0 configured + 25 released
audit passed: 0 configured and 1 in the pool
END

# A hang stops the checks too, and has no signature.
begin
cat > 1 <<'END'
[ $(wc -c) = 4 ] || exit 65
echo "Assertion a" >&2
exec sleep 30
END
expect_output 1 run --parser sh --seed 1 --cases 2 --addresses 1 --fail-fast <<'END'
seed 1
tried 2 cases, 0 of them valid
tried 10 checks
FAILED: hung on a descriptor with a record where its kind may not be
  1 check, first check 10 at address 1, already minimal at 4 bytes
  findings/check-10.bin
1 finding
addresses: 13 claimed = 0 configured + 13 released
audit passed: 0 configured and 1 in the pool
END
