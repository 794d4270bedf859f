#!/bin/sh
# Runs the built program on the example parser, which was written from the format's description and
# shares no code with the labels.
set -eu
. "$(dirname "$0")/helpers.sh"

need cc
cc -o correct "$example_parser"
cc -DBUGGY -o buggy "$example_parser"

# The rest of the line depends on the C library.
expect_assertion() { expect_match "^FAILED: crashed with signal 6: .*Assertion .*characters <= N"; }

# The correct parser agrees with every label, with the whole pool in use at once.
expect_exit 0 run --parser ./correct --seed 1 --cases 5000 -j 127 --addresses 127 --timeout 60s
expect_line "addresses: 5,018 claimed = 1,225 configured + 3,793 released"

# So --fail-fast tries every case too.
expect_exit 0 run --parser ./correct --seed 1 --cases 5000 -j 127 --addresses 127 --timeout 60s \
  --fail-fast
expect_line "tried 5,000 cases, 1,225 of them valid"

# Each planted bug is found, and each reproducer fails again in the same way.
expect_exit 1 run --parser ./buggy --seed 1 --cases 20 --timeout 2s
expect_line "FAILED: hung on a descriptor whose declared length isn't its byte count"
expect_assertion
expect_line "FAILED: configured a descriptor whose declared length isn't its byte count"
expect_line "3 findings"
[ "$(wc -c < findings/seed-1-case-13.bin)" -eq 9 ]
expect_match "Assertion .*characters <= 32" findings/seed-1-case-10.log
expect_line "label: a valid descriptor" findings/seed-1-case-10.txt
for note in findings/*.txt; do
  expect_exit 1 replay "${note%.txt}.bin" --parser ./buggy --timeout 2s
  expect_line "FAILED: $(sed -n 's/^failure: //p' "$note")"
  expect_exit 0 replay "${note%.txt}.bin" --parser ./correct --timeout 60s
done

# A finding's seed and number give the descriptor that it was shrunk from.
"$PROGRAM" generate 1 10 > original
expect_exit 1 replay original --parser ./buggy --timeout 60s
expect_assertion

# A parser inside the folder for findings is refused, with the reason (see NOTES.md).
expect_exit 2 run --parser ./correct --cases 5 --out .
expect_match "Move it out of the writable folder" err

# The parser stops reading long before the end of this.
head -c 50000000 /dev/zero > huge
expect_exit 0 replay huge --parser ./correct --timeout 60s
