#!/bin/sh
# Checks with real processes what's saved when a failure needs its address, or a run has trouble.
set -eu
. "$(dirname "$0")/helpers.sh"

# A failure at one address only repeats in a replay at that address.
begin
cat > 1 <<'END'
[ $(wc -c) = 909 ] && exit 0
exit 65
END
echo "exit 3" > 2
expect_output 1 run --parser sh --seed 1 --cases 4 --addresses 2 --jobs 1 --out saved/a <<'END'
seed 1
tried 4 cases, 1 of them valid
FAILED: crashed with exit code 3 on a descriptor whose declared length isn't its byte count
  1 case, first case 4 at address 2, shrunk from 18 bytes to 4
  saved/a/seed-1-case-4.bin
1 finding
addresses: 8 claimed = 1 configured + 7 released
audit passed: 1 configured and 1 in the pool
END

expect_output 0 replay saved/a/seed-1-case-4.bin --parser sh <<'END'
passed: rejected a descriptor whose declared length isn't its byte count
END

expect_output 1 replay saved/a/seed-1-case-4.bin --parser sh --address 2 <<'END'
FAILED: crashed with exit code 3 on a descriptor whose declared length isn't its byte count
END

# If the parser disappears, the findings so far are saved, though they can't be shrunk.
# The replay writes that parser, p.
begin
cat > 1 <<'END'
printf '#!/bin/sh\n[ $(wc -c) = 6 ] && rm p\nexit 3\n' > p
chmod +x p
exit 0
END
: > empty
expect_output 1 replay empty --parser sh <<'END'
FAILED: configured a descriptor that is shorter than a header
END

expect_output 2 run --parser ./p --seed 1 --cases 10 --addresses 1 <<'END'
seed 1
tried 2 cases, 0 of them valid
FAILED: crashed with exit code 3 on a descriptor with a record that runs past the end of its parent
  1 case, first case 1 at address 1, partly shrunk from 30 bytes to 30
  findings/seed-1-case-1.bin
FAILED: crashed with exit code 3 on a descriptor whose declared length isn't its byte count
  1 case, first case 2 at address 1, partly shrunk from 6 bytes to 6
  findings/seed-1-case-2.bin
2 findings
addresses: 3 claimed = 0 configured + 3 released
audit passed: 0 configured and 1 in the pool
END
expect_match "can't run the parser" err

# A note that can't be saved is trouble, and the next finding is still saved.
begin
echo "exit 0" > 1
mkdir -p findings/seed-1-case-1.txt
: > findings/seed-1-case-1.txt/in-the-way
expect_output 2 run --parser sh --seed 1 --cases 2 --addresses 1 <<'END'
seed 1
tried 2 cases, 0 of them valid
FAILED: configured a descriptor with a record that runs past the end of its parent
  1 case, first case 1 at address 1, shrunk from 30 bytes to 9
FAILED: configured a descriptor whose declared length isn't its byte count
  1 case, first case 2 at address 1, shrunk from 6 bytes to 4
  findings/seed-1-case-2.bin
2 findings
addresses: 9 claimed = 9 configured + 0 released
audit passed: 1 configured and 0 in the pool
END
expect_match "seed-1-case-1.txt" err
