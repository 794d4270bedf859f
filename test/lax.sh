#!/bin/sh
# Checks that a parser fails if it ignores one of the format's rules. Each is the example parser with
# one edit.
set -eu

if ! command -v cc > /dev/null; then
  echo "there is no C compiler" > "$SKIP_FILE"
  exit 0
fi

source=$(dirname "$0")/../examples/parser.c

# Builds the example parser with this edit, and checks that it configures a descriptor with this flaw.
expect_caught() {
  sed "$1" "$source" > lax.c
  if cmp -s lax.c "$source"; then echo "$1 changed nothing"; exit 1; fi
  cc -o lax lax.c
  code=0
  "$PROGRAM" run --parser ./lax --seed 1 --cases 100 --timeout 60s > out || code=$?
  [ "$code" = 1 ] && grep -q "^FAILED: configured a descriptor $2" out ||
    { echo "$1: exit code $code"; cat out; exit 1; }
}

misplaced="with a record where its kind may not be"
not_utf8="with a string that isn't UTF-8"

# Any kind of record may be anywhere, and a character may be overlong.
expect_caught 's/!is_in_place/kind < 1 || kind > 4/' "$misplaced"
expect_caught 's/code < least\[more\]/code == 0/' "$not_utf8"
