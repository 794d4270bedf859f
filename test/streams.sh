#!/bin/sh
# Checks with real processes what a parser is given, and where its output goes.
set -eu
. "$(dirname "$0")/helpers.sh"

# This parser keeps what it was given, prints to both streams and rejects the descriptor.
cat > parser <<'END'
#!/bin/sh
echo "$@" > arguments
ulimit -H -c > core-limit
cat > received
cat received >> all-received
echo "parser's output"
echo "parser's error" >&2
exit 65
END
chmod +x parser

# A descriptor arrives whole, even one that is far more than a pipe holds, and replay shows output.
seq 200000 > long
expect_exit 0 replay long --parser ./parser --address 127 --timeout 60s
cmp long received
[ "$(cat arguments)" = 127 ]
expect_line "parser's output"
expect_line "parser's error" err

# A run sends the bytes that generate writes, discards the output and allows no core file.
seed=18446744073709551615
rm all-received
expect_exit 0 run --parser ./parser --seed $seed --cases 2 --jobs 1 --timeout 60s
for case in 1 2; do "$PROGRAM" generate $seed $case; done > generated
head -c "$(wc -c < generated)" all-received | cmp - generated
[ "$(cat core-limit)" = 0 ]
if grep "parser's" out err; then exit 1; fi

# Replay shows all of standard error, and not just the end that's kept.
cat > chatty <<'END'
#!/bin/sh
seq 200000 >&2
exit 65
END
chmod +x chatty
expect_exit 0 replay long --parser ./chatty --timeout 60s
cmp long err

# It waits for a reader that stalls, and so drops nothing.
"$PROGRAM" replay long --parser ./chatty --timeout 60s 2>&1 > out | { sleep 2; cmp long -; }
expect_match "^passed"

# A parser that writes a gigabyte isn't blocked, and one that never stops is timed out. Only the
# first copy does, so that the checks are quick.
cat > flood <<'END'
#!/bin/sh
if mkdir flooded 2> /dev/null; then yes | $LIMIT >&2; fi
exit 65
END
chmod +x flood
export LIMIT="head -c 1000000000"
expect_exit 0 run --parser ./flood --seed 1 --cases 1 --timeout 60s
rmdir flooded
LIMIT=cat
attempt "$PROGRAM" replay long --parser ./flood > out 2> /dev/null
expect_code 1
expect_match "^FAILED: hung"
