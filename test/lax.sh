#!/bin/sh
# Checks that a parser fails if it ignores one of the format's rules. Each is the example parser
# with one edit.
set -eu
. "$(dirname "$0")/helpers.sh"

need cc

# Builds the example parser with this edit, and expects it to configure a descriptor with this flaw.
# A third argument gives it more cases, for a rule that no check tries and that few cases do.
expect_caught() {
  echo "trying $1"
  sed "$1" "$example_parser" > lax.c
  if cmp -s lax.c "$example_parser"; then fail "that edit changed nothing"; fi
  cc -o lax lax.c
  expect_exit 1 run --parser ./lax --seed 1 --cases "${3:-100}" --timeout 60s
  expect_match "^FAILED: configured a descriptor $2"
}

misplaced="with a record where its kind may not be"
not_utf8="with a string that isn't UTF-8"

# Any kind of record may be anywhere, and a character may be overlong.
expect_caught 's/!is_in_place/kind < 1 || kind > 4/' "$misplaced"
expect_caught 's/code < least\[more\]/code == 0/' "$not_utf8"

# Each kind in each place where README.md doesn't allow it, one at a time.
allowed="TOP-DEVICE DEVICE-FUNCTION DEVICE-STRING"
allowed="$allowed FUNCTION-FUNCTION FUNCTION-ENDPOINT FUNCTION-STRING"
for parent in TOP DEVICE FUNCTION ENDPOINT; do
  for kind in DEVICE FUNCTION ENDPOINT STRING; do
    case " $allowed " in *" $parent-$kind "*) continue ;; esac
    expect_caught "s/!is_in_place/!(is_in_place || (parent == $parent \&\& kind == $kind))/" \
      "$misplaced"
  done
done

# Each kind that can be deep, one level too deep.
for kind in FUNCTION ENDPOINT STRING; do
  expect_caught "s/depth > MAX_DEPTH/depth > MAX_DEPTH + (kind == $kind)/" \
    "whose records nest too deeply"
done

# Each of UTF-8's rules: the least code point of each size, either kind of surrogate, the last code
# point, the first byte and the bytes that follow it.
for more in 1 2 3; do
  expect_caught "s/code < least\[more\]/code < (more == $more ? 1 : least[more])/" "$not_utf8"
done
expect_caught 's/code >= 0xd800/code >= 0xdc00/' "$not_utf8"
expect_caught 's/code < 0xe000/code < 0xdc00/' "$not_utf8"
expect_caught 's/ || code > 0x10ffff//' "$not_utf8" 1000
expect_caught 's/ || code >= 0xf8//' "$not_utf8"
expect_caught 's/(text\[at\] & 0xc0) != 0x80/false/' "$not_utf8"
