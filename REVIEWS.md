# Reviews

## 2027-01-07, at 537b310

Three bugs were seen. Below, `good` and `buggy` are examples/parser.c built without and with
`-DBUGGY`.

### Bugs

**1. After Ctrl-Z and `fg`, a correct parser is reported as hung.** Build `good` with this at the
top of `main`, so that it writes about 200 KB of tracing:

    for (int i = 0; i < 4000; i++) fprintf(stderr, "trace: step %d of the table setup, nothing wrong\n", i);

Run `busfuzz run --parser ./good --seed 1`, suspend it during the search (SIGTSTP to its process
group, as Ctrl-Z sends), and resume it 2 seconds later.

- *Right:* `0 findings` and exit code 0, as in 40 of 40 runs that weren't suspended. The parser
  needs a few milliseconds. NOTES.md says that a parser gets at least `--timeout`, and that it's
  never blocked however much it writes (rule 11).
- *Seen:* in 40 of 60 runs, exit code 1 and a saved finding such as `FAILED: hung on a valid
  descriptor`, marked as not repeating. The unchanged `good`, which writes nothing, got one in 1 of
  300 runs.

**2. Suspending and resuming a run sometimes ends it.** With the unchanged `good`:

    busfuzz run --parser ./good --seed 1 --cases 100000 & p=$!
    while sleep 0.1 && kill -STOP $p; do sleep 2; kill -CONT $p; done

- *Right:* the run carries on, tries every case and passes. Nothing is wrong with the parser or the
  machine, and a run can't be taken up again where it ended.
- *Seen:* `busfuzz: can't run the parser: its processes can't be watched: it's busy` and exit code
  2, with most cases untried, in 3 of 3 runs (after 8, 101 and 120 pauses). A single Ctrl-Z of 2
  seconds did it in 5 of 300 runs of 1,000 cases, and it never happened in 100 runs without one.

**3. If the parser disappears during a run, crashes that have already happened are lost.** A clean
or a rebuild does that. This parser crashes on every case, and removes itself at the 63rd:

    printf '#!/bin/sh\n[ $1 = 63 ] && rm p\nexit 3\n' > p; chmod +x p
    busfuzz run --parser ./p --seed 1 -j 127 --addresses 127

- *Right:* exit code 2, with the cases that had ended counted, and their findings saved. Rule 10 has
  every failing case counted in a finding. These weren't still running: strace shows 64 parsers
  exiting with 3 before the first start that fails.
- *Seen:* exit code 2 and the right message, but `tried 0 cases, 0 of them valid`, `0 findings` and
  nothing saved, in every run. Earlier cases are kept: with the parser removed from outside after
  half a second under `-j 32`, the count was 4 to 27 short of about 570.

### For the owner to decide

- **A reproducer with a signature may have whole records to spare.** `run --parser ./buggy --seed
  339 --cases 3` shrinks the assertion's case to 86 bytes, of which 39 are eight nested functions
  that have nothing to do with it. Without them it fails with the same signal and signature. They
  stay since a case keeps its label, here "nests too deeply". That's deliberate, but it may send a
  user after the wrong flaw, and NOTES.md's meaning of "minimal" doesn't allow for it.
- **If the `--out` folder is removed during a run, no finding is saved.** The run reports them, says
  that each save failed and exits with 2. The reproducers are gone, and the run has to be repeated.
- **Another bug's note and log can be replaced without a word.** Run `--seed 1 --cases 1` on a
  parser that always fails an assertion, and then on one that always exits with 0. Both shrink to
  the same bytes, so the first's .txt and .log are overwritten. NOTES.md allows it.

### Also tried, with nothing found

- Parsers with real bugs under AddressSanitizer (each reproducer replayed alike), with a one-byte
  loop counter, with a loop that allocates, and with 4,618 signatures (42 s and 725 MB). Parsers
  that leave a daemon, read /dev/stdin or run the fuzzer themselves.
- Ctrl-C, also through `| tee`, a closed terminal, `nohup`, `kill -9` and a full standard output.
- The largest seed, case, timeout and `--jobs`; `--fail-fast` with 1, 4 and 127 jobs; empty and odd
  paths; links as the folder, the parser, a .bin and a .log; `replay` of a pipe and of 200 MB.
- `good` passed 100,000 cases, and a checker written from README.md's format counted as many valid
  descriptors in 10,000 as the fuzzer did.
