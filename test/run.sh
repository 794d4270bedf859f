#!/bin/sh
# Tests the built program, $PROGRAM. It runs in an empty folder.
set -eu

"$PROGRAM" generate 7 12 > first
"$PROGRAM" generate 7 12 > second
test -s first
cmp first second
