# What the scripts in this folder share. Each starts in an empty folder, with the built program in
# $PROGRAM. This file has no #! line, so it isn't run as a test.
#
# Many scripts give sh as the parser, which then runs the file that's named after its address.

top=$PWD
example_parser=$(dirname "$0")/../examples/parser.c

# Moves to a new, empty folder.
begin() { cd "$(mktemp -d "$top/case.XXXXXX")"; }

skip() {
  echo "$1" > "$SKIP_FILE"
  exit 0
}

# Skips the script unless all of these commands are installed.
need() {
  for tool in "$@"; do command -v "$tool" > /dev/null || skip "there is no $tool"; done
}

# Ends the script with this message, and shows what the program last printed.
fail() {
  echo "$1"
  if [ -e out ]; then cat out; fi
  if [ -e err ]; then tail -c 2000 err; fi
  exit 1
}

# Runs a command that may fail, for `expect_code` to check.
attempt() {
  attempted=$* code=0
  "$@" || code=$?
}

expect_code() { [ "$code" = "$1" ] || fail "$attempted: exit code $code, and not $1"; }

# Runs the program, and keeps what it prints in the files out and err.
busfuzz() { "$PROGRAM" "$@" > out 2> err; }

# Does the same in the background. Its process ID is in $fuzzer.
start_busfuzz() {
  "$PROGRAM" "$@" > out 2> err &
  fuzzer=$!
}

# `expect_exit CODE ARGUMENTS...` runs the program, and checks its exit code.
expect_exit() {
  expected_code=$1
  shift
  attempt busfuzz "$@"
  expect_code "$expected_code"
}

# Like `expect_exit`, but also checks that the program prints just what's on standard input.
expect_output() {
  cat > expected
  expect_exit "$@"
  diff expected out
}

# These look in the file out, unless they're given another.
expect_line() { grep -qxF -- "$1" "${2:-out}" || fail "${2:-out} has no line '$1'"; }
expect_match() { grep -q -- "$1" "${2:-out}" || fail "nothing in ${2:-out} matches '$1'"; }

# Prints how many cases the last run tried, if that's under 1,000.
tried_cases() { sed -n 's/^tried \([0-9]*\) case.*/\1/p' out; }

# Runs a command until it succeeds, for up to 30 seconds.
wait_until() {
  for _ in $(seq 600); do
    if "$@"; then return; fi
    sleep 0.05
  done
  fail "gave up waiting for: $*"
}
