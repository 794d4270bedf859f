# Reviews

## 2027-01-07, at 537b310

Three bugs were seen. Below, `good` and `buggy` are examples/parser.c built without and with
`-DBUGGY`.

### Bugs

**1. After Ctrl-Z and `fg`, a correct parser is reported as hung.** Build `good` with this at the
top of `main`, so that it writes about 200 KB of tracing:

    for (int i = 0; i < 4000; i++) fprintf(stderr, "trace: step %d of the table setup, nothing wrong\n", i);

Run `busfuzz run --parser ./good --seed 1`, suspend it during the search (SIGTSTP to its process
group, as Ctrl-Z sends), and resume it 2 seconds later.

- *Right:* `0 findings` and exit code 0, as in 40 of 40 runs that weren't suspended. The parser
  needs a few milliseconds. NOTES.md says that a parser gets at least `--timeout`, and that it's
  never blocked however much it writes (rule 11).
- *Seen:* in 40 of 60 runs, exit code 1 and a saved finding such as `FAILED: hung on a valid
  descriptor`, marked as not repeating. The unchanged `good`, which writes nothing, got one in 1 of
  300 runs.

**2. Suspending and resuming a run sometimes ends it.** With the unchanged `good`:

    busfuzz run --parser ./good --seed 1 --cases 100000 & p=$!
    while sleep 0.1 && kill -STOP $p; do sleep 2; kill -CONT $p; done

- *Right:* the run carries on, tries every case and passes. Nothing is wrong with the parser or the
  machine, and a run can't be taken up again where it ended.
- *Seen:* `busfuzz: can't run the parser: its processes can't be watched: it's busy` and exit code
  2, with most cases untried, in 3 of 3 runs (after 8, 101 and 120 pauses). A single Ctrl-Z of 2
  seconds did it in 5 of 300 runs of 1,000 cases, and it never happened in 100 runs without one.

**3. If the parser disappears during a run, crashes that have already happened are lost.** A clean
or a rebuild does that. This parser crashes on every case, and removes itself at the 63rd:

    printf '#!/bin/sh\n[ $1 = 63 ] && rm p\nexit 3\n' > p; chmod +x p
    busfuzz run --parser ./p --seed 1 -j 127 --addresses 127

- *Right:* exit code 2, with the cases that had ended counted, and their findings saved. Rule 10 has
  every failing case counted in a finding. These weren't still running: strace shows 64 parsers
  exiting with 3 before the first start that fails.
- *Seen:* exit code 2 and the right message, but `tried 0 cases, 0 of them valid`, `0 findings` and
  nothing saved, in every run. Earlier cases are kept: with the parser removed from outside after
  half a second under `-j 32`, the count was 4 to 27 short of about 570.

### For the owner to decide

- **A reproducer with a signature may have whole records to spare.** `run --parser ./buggy --seed
  339 --cases 3` shrinks the assertion's case to 86 bytes, of which 39 are eight nested functions
  that have nothing to do with it. Without them it fails with the same signal and signature. They
  stay since a case keeps its label, here "nests too deeply". That's deliberate, but it may send a
  user after the wrong flaw, and NOTES.md's meaning of "minimal" doesn't allow for it.
- **If the `--out` folder is removed during a run, no finding is saved.** The run reports them, says
  that each save failed and exits with 2. The reproducers are gone, and the run has to be repeated.
- **Another bug's note and log can be replaced without a word.** Run `--seed 1 --cases 1` on a
  parser that always fails an assertion, and then on one that always exits with 0. Both shrink to
  the same bytes, so the first's .txt and .log are overwritten. NOTES.md allows it.

### Also tried, with nothing found

- Parsers with real bugs under AddressSanitizer (each reproducer replayed alike), with a one-byte
  loop counter, with a loop that allocates, and with 4,618 signatures (42 s and 725 MB). Parsers
  that leave a daemon, read /dev/stdin or run the fuzzer themselves.
- Ctrl-C, also through `| tee`, a closed terminal, `nohup`, `kill -9` and a full standard output.
- The largest seed, case, timeout and `--jobs`; `--fail-fast` with 1, 4 and 127 jobs; empty and odd
  paths; links as the folder, the parser, a .bin and a .log; `replay` of a pipe and of 200 MB.
- `good` passed 100,000 cases, and a checker written from README.md's format counted as many valid
  descriptors in 10,000 as the fuzzer did.

## 2027-01-07, at db565f0

No new bug was seen. The code is as it was for the review above, whose bugs weren't tried again.
`good` is as above.

### For the owner to decide

Nothing here is ruled out by SPEC.md or NOTES.md, but each could hurt a user. The worst is first.

- **Some of the format's rules are hardly ever tried, so a parser that ignores them passes.** In
  examples/parser.c, change `!is_in_place` to `kind < 1 || kind > 4`, so that any record may be
  anywhere. That parser passed the default run for 47 of the seeds from 1 to 50. Five other parsers
  each configured one kind of invalid descriptor, and each passed `--seed 1 --cases 50000`:

  | The parser accepts | `replay` fails it on (hex) |
  |-|-|
  | an endpoint directly in the device | `0f0001010000000007000300000000` |
  | a device inside another record | `10000101000000000800010000000000` |
  | items in an endpoint | `180001010000000010000201000b00030100000004000400` |
  | overlong UTF-8, other than a NUL | `0e0001010000000006000401c0af` |
  | an endpoint or a string at depth 9 | seven nested functions around an endpoint |

  One with all five flaws failed just 2 of 500,000 cases with `--seed 2`, first at case 333,470.
  README.md calls such a run passed, and doesn't say which rules it barely tries.
- **A time of day on the marked line spoils a crash that always repeats.** Make `good` print
  `15:57:20 Assertion failed: name too long`, with the current time, and abort if a string has over
  32 characters. The signature is `N:57:20 Assertion failed: …`, so it changes every second.
  `--seed 1 --cases 10000` gave 12 findings for the one bug. None was shrunk, and each said that
  "the failure didn't always repeat". That follows NOTES.md's steps, but README.md says that what
  varies between runs is left out, and doesn't list this limit.
- **Go's usual panic splits one bug into many findings.** Its line, `panic: runtime error: slice
  bounds out of range [:40899] with capacity 499`, has a length after a colon. A Go parser that
  slices by declared lengths without checking them got 186 findings from `--seed 1`, 140 of them for
  one line of its code, in 91 s. With its source file's name as the `--marker`, it got 5.
- **With many thousands of findings, Ctrl-C loses most of them, and the audit.** A parser that
  quotes four bytes of the descriptor in an assertion was interrupted after 16,764 cases, nearly all
  with their own signature. The run saved 6,845 findings, printed `stopped: the grace period after a
  signal ran out`, and left a hidden `.saving~` file. NOTES.md allows the 15 seconds, but README.md
  says that Ctrl-C saves what has been found and still runs the audit. With 2,895 findings, it did.
- **README.md's `replay` command passes a failure that depends on the address.** With a parser that
  only crashes at address 8, it prints `passed` and exits with 0 on the saved reproducer, since it
  uses address 1. The note has the address, but only NOTES.md and `replay --help` give `--address`.
- **Another program's orphan fails the audit of a correct parser.** `bash -c '(sleep 0.3; sleep 12
  &) & exec busfuzz run --parser ./good --cases 5000'` stopped after 205 cases, with exit code 2,
  four `AUDIT FAILED` lines, and the claim that a copy's process "couldn't be killed". A script that
  starts a daemon and then execs the fuzzer could do that. NOTES.md allows it.

### Also tried, with nothing found

- Shrinking: the reproducers from 20,000 seeds with a parser that always fails, and from 22 parsers
  with a planted bug. A separate checker found that each kept its label and had no byte, character,
  record or level to spare, and that those for the planted bugs ended as their cases did.
- Parsers in Rust and Python, and under UBSan, LeakSanitizer, valgrind and `timeout`. Parsers that
  stop themselves, signal their group or their parent, close their streams, trace while they hang,
  or write 800 KB at once and exit. Counts were right, and the last one's log matched `replay`'s.
- What a parser inherits (signal masks, limits, variables and open files), and starting the fuzzer
  with its streams closed, SIGCHLD ignored or every signal blocked. No zombies, open files or memory
  built up, and 500,000 cases ran as fast as 20,000.
- SIGINT and SIGTERM to the fuzzer's group at 240 random moments, SIGWINCH and SIGQUIT. SIGTERM to
  the parsers as well was saved as a parser's crash once in 120 runs, which it then was.
- Each way of spelling an option, repeated options, markers that look like options, and `--out`
  folders that are deep, hidden or not UTF-8.
