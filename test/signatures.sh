#!/bin/sh
# Checks with real processes how crashes are told apart.
set -eu
. "$(dirname "$0")/helpers.sh"

# Two bugs with one exit code are two findings, each with its log.
begin
cat > 1 <<'END'
n=$(wc -c)
[ $n = 909 ] && exit 0
echo "ERROR: read $n bytes" >&2
if [ $n -ge 16 ]; then at="p.c:61 in parse_record"; else at="p.c:34 in parse_utf8"; fi
echo "SUMMARY: AddressSanitizer: heap-buffer-overflow $at" >&2
exit 1
END
expect_output 1 run --parser sh --seed 1 --cases 4 --addresses 1 <<'END'
seed 1
tried 4 cases, 1 of them valid
FAILED: crashed with exit code 1: SUMMARY: AddressSanitizer: heap-buffer-overflow p.c:61 in parse_record
  2 cases (0 valid), first case 1 at address 1, shrunk from 30 bytes to 16
  findings/seed-1-case-1.bin
FAILED: crashed with exit code 1: SUMMARY: AddressSanitizer: heap-buffer-overflow p.c:34 in parse_utf8
  1 case (0 valid), first case 2 at address 1, shrunk from 6 bytes to 4
  findings/seed-1-case-2.bin
2 findings
addresses: 28 claimed = 1 configured + 27 released
audit passed: 0 configured and 1 in the pool
END

cat > 2 <<'END'
cat > /dev/null
cat findings/seed-1-case-1.log findings/seed-1-case-1.txt findings/seed-1-case-2.log
exit 65
END
expect_output 0 replay findings/seed-1-case-1.bin --parser sh --address 2 <<'END'
ERROR: read 16 bytes
SUMMARY: AddressSanitizer: heap-buffer-overflow p.c:61 in parse_record
failure: crashed with exit code 1: SUMMARY: AddressSanitizer: heap-buffer-overflow p.c:61 in parse_record
seed: 1
case: 1
mutations: wrong_kind
address: 1
reproducer: shrunk from 30 bytes to 16
hex: 1000010145d1e5140800020a63c39f79
label: a descriptor with a record that runs past the end of its parent
ERROR: read 4 bytes
SUMMARY: AddressSanitizer: heap-buffer-overflow p.c:34 in parse_utf8
passed: rejected a descriptor with a record that runs past the end of its parent
END

# What varies between runs doesn't split a finding, and nor does the label.
begin
cat > 1 <<'END'
n=$(wc -c)
if [ $n = 6 ]; then
  echo "SUMMARY: AddressSanitizer: stack-overflow p.c:$$ in parse" >&2
else
  echo "thread 'main' ($$) panicked at utf8.rs:7:12: len $n at 0x${n}f" >&2
fi
exit 101
END
expect_output 1 run --parser sh --seed 1 --cases 4 --addresses 1 <<'END'
seed 1
tried 4 cases, 1 of them valid
FAILED: crashed with exit code 101: thread 'main' (N) panicked at utf8.rs:7:12: len N at N
  3 cases (1 valid), first case 1 at address 1, shrunk from 30 bytes to 9
  findings/seed-1-case-1.bin
FAILED: crashed with exit code 101: SUMMARY: AddressSanitizer: stack-overflow
  1 case (0 valid), first case 2 at address 1, already minimal at 6 bytes
  findings/seed-1-case-2.bin
2 findings
addresses: 17 claimed = 0 configured + 17 released
audit passed: 0 configured and 1 in the pool
END

# Only a crash has a signature, only from standard error, and its ending still counts.
begin
cat > 1 <<'END'
n=$(wc -c)
[ $n = 909 ] && exit 0
if [ $n = 8 ]; then echo "Assertion failed"; exit 3; fi
echo "Assertion failed" >&2
[ $n = 30 ] && exit 0
[ $n = 6 ] && kill -ABRT $$
exit 3
END
expect_output 1 run --parser sh --seed 1 --cases 5 --addresses 1 <<'END'
seed 1
tried 5 cases, 1 of them valid
FAILED: configured a descriptor with a record that runs past the end of its parent
  1 case, first case 1 at address 1, already minimal at 30 bytes
  findings/seed-1-case-1.bin
FAILED: crashed with signal 6: Assertion failed
  1 case (0 valid), first case 2 at address 1, already minimal at 6 bytes
  findings/seed-1-case-2.bin
FAILED: crashed with exit code 3: Assertion failed
  1 case (0 valid), first case 4 at address 1, shrunk from 18 bytes to 4
  findings/seed-1-case-4.bin
FAILED: crashed with exit code 3 on a descriptor whose declared length isn't its byte count
  1 case, first case 5 at address 1, already minimal at 8 bytes
  findings/seed-1-case-5.bin
4 findings
addresses: 104 claimed = 3 configured + 101 released
audit passed: 0 configured and 1 in the pool
END

# A last run with another signature is a fluke.
begin
cat > 1 <<'END'
n=$(wc -c)
[ $n = 909 ] && exit 0
[ $n = 30 ] || [ $n = 18 ] || exit 65
line=7
[ $n = 30 ] && ! mkdir once 2>/dev/null && line=8
echo "p.c:$line: Assertion failed" >&2
exit 3
END
expect_output 1 run --parser sh --seed 1 --cases 4 --addresses 1 <<'END'
seed 1
tried 4 cases, 1 of them valid
FAILED: crashed with exit code 3: p.c:7: Assertion failed
  2 cases (0 valid), such as case 4 at address 1, already minimal at 18 bytes
  findings/seed-1-case-4.bin
1 finding
addresses: 178 claimed = 1 configured + 177 released
audit passed: 0 configured and 1 in the pool
END

# A marker counts only if it's wholly in the last 65,536 bytes.
begin
cat > 1 <<'END'
n=$(wc -c)
[ $n = 30 ] || [ $n = 6 ] || exit 65
sleep 30 &
head -c 1000000 /dev/zero >&2
echo "Assertion a" >&2
if [ $n = 30 ]; then head -c 65524 /dev/zero >&2; else head -c 65525 /dev/zero >&2; fi
exit 3
END
expect_output 1 run --parser sh --seed 1 --cases 2 --addresses 1 <<'END'
seed 1
tried 2 cases, 0 of them valid
FAILED: crashed with exit code 3: Assertion a
  1 case (0 valid), first case 1 at address 1, already minimal at 30 bytes
  findings/seed-1-case-1.bin
FAILED: crashed with exit code 3 on a descriptor whose declared length isn't its byte count
  1 case, first case 2 at address 1, already minimal at 6 bytes
  findings/seed-1-case-2.bin
2 findings
addresses: 83 claimed = 0 configured + 83 released
audit passed: 0 configured and 1 in the pool
END
{ echo "Assertion a"; head -c 65524 /dev/zero; } | cmp - findings/seed-1-case-1.log
{ echo "ssertion a"; head -c 65525 /dev/zero; } | cmp - findings/seed-1-case-2.log

# Replay prints the same heading, and shows all of the output.
begin
cat > 1 <<'END'
cat > /dev/null
echo "read it"
echo "SUMMARY: UndefinedBehaviorSanitizer: undefined-behavior p.c:3:9" >&2
printf '\t p.c:3:9: runtime error: caf\303\251\t-12 + 3.5 in uint16_t \r\n' >&2
printf 'p.c:4:1: runtime error: later' >&2
kill -ILL $$
END
printf junk > d.bin
expect_output 1 replay d.bin --parser sh <<'END'
read it
FAILED: crashed with signal 4: p.c:3:9: runtime error: caf???-N + N.N in uint16_t
END
expect_match later err

# Markers replace the usual ones, and their order counts.
begin
cat > 1 <<'END'
n=$(wc -c)
echo "SUMMARY: AddressSanitizer: SEGV in memcpy" >&2
echo "    #0 0x7f$$ in memcpy" >&2
if [ $n -ge 20 ]; then
  echo "    #1 0x55$$ in parse_string (p+0x1a26)" >&2
  echo "    #2 0x55$$ in parse_record (p+0x1888)" >&2
fi
exit 1
END
expect_output 1 run --parser sh --seed 1 --cases 2 --addresses 1 \
  --marker ' in parse_' --marker ' in memcpy' <<'END'
seed 1
tried 2 cases, 0 of them valid
FAILED: crashed with exit code 1: #N N in parse_string (p+0x1a26)
  1 case (0 valid), first case 1 at address 1, shrunk from 30 bytes to 20
  findings/seed-1-case-1.bin
FAILED: crashed with exit code 1: SUMMARY: AddressSanitizer: SEGV in memcpy
  1 case (0 valid), first case 2 at address 1, shrunk from 6 bytes to 4
  findings/seed-1-case-2.bin
2 findings
addresses: 60 claimed = 0 configured + 60 released
audit passed: 0 configured and 1 in the pool
END

# A marker is matched byte for byte, even if it isn't UTF-8.
begin
cat > 1 <<'END'
printf 'cafe 1\ncaf\351 2\n' >&2
exit 1
END
expect_output 1 replay 1 --parser sh --marker "$(printf 'caf\351')" <<'END'
FAILED: crashed with exit code 1: caf? N
END

# A time of day doesn't split a crash. The descriptor's size stands in for the seconds.
begin
cat > 1 <<'END'
echo "15:57:$(wc -c) Assertion failed at p.c:33:7" >&2
exit 3
END
expect_output 1 run --parser sh --addresses 1 --seed 1 --cases 2 <<'END'
seed 1
tried 2 cases, 0 of them valid
FAILED: crashed with exit code 3: N:N:N Assertion failed at p.c:33:7
  2 cases (0 valid), first case 1 at address 1, shrunk from 30 bytes to 9
  findings/seed-1-case-1.bin
1 finding
addresses: 7 claimed = 0 configured + 7 released
audit passed: 0 configured and 1 in the pool
END
