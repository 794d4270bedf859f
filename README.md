# busfuzz

A conformance fuzzer for the host-side descriptor parser of an invented hot-plug bus. It makes
descriptors from a seed, mutates their lengths, nesting, counts and strings, and feeds them to many
copies of your parser at once. Each attach gets a bus address from a small pool, and an audit at the
end checks that each was configured or released. Failures are shrunk, and saved with their seed.

## Running it

Build it, and try it on the example parser with its three bugs turned on:

    stet release -o out/busfuzz
    cc -DBUGGY -o /tmp/parser examples/parser.c
    out/busfuzz run --parser /tmp/parser --seed 1 --cases 100

For each way in which the parser failed, that prints something like this:

    FAILED: crashed with signal 6: parser: examples/parser.c:33: parse_string: Assertion `characters <= N' failed.
      5 cases (4 valid), first case 10 at address 6, shrunk from 189 bytes to 49
      findings/seed-1-case-10.bin

If another reproducer has that name, the new one is seed-1-case-10-2.bin, and so on. A .txt file
beside the reproducer has its seed, case number, mutations and address, and a .log file has the last
65,536 bytes that the parser wrote to standard error as it failed on that reproducer. To run the
parser on a reproducer and see its output, or to get the descriptor that it was shrunk from:

    out/busfuzz replay findings/seed-1-case-10.bin --parser /tmp/parser
    out/busfuzz generate 1 10 > /tmp/original.bin

`run --help` lists the options: `--seed`, `--cases`, `--jobs`, `--addresses`, `--timeout`, `--out`,
`--fail-fast` and `--marker`. The exit code is 0 if the parser passed, 1 if it failed, and 2 if the
fuzzer had trouble, such as a parser that can't be started or a full disk. Ctrl-C saves what has
been found, and still runs the audit. The parser can't be kept inside the `--out` folder or
./findings.

You can suspend a run or a replay, with Ctrl-Z or SIGSTOP, and that time doesn't count toward
`--timeout`. Send SIGSTOP to the fuzzer alone. Sent to its whole process group, it can on rare
occasions stop a child that's just leaving the group, and the fuzzer then waits until that child
gets a SIGCONT of its own.

## Checks

Mutations hardly ever break some of the format's rules. So once all of its cases have passed, a run
tries 18 fixed, invalid descriptors, called *checks*, and prints `tried 18 checks`:

| Checks | Descriptors |
|-|-|
| 1 and 2 | a device holding an endpoint; a device |
| 3 | a device holding a function holding a device |
| 4 to 7 | a device, function and endpoint, with the endpoint holding a device; a function; an endpoint; a string |
| 8 to 10 | a lone function; endpoint; string |
| 11 and 12 | a device and seven nested functions around an endpoint; a string |
| 13 to 18 | a device holding a one-character string of `c0af`; `e080af`; `f08080af`; `edb080`; `f8908080`; `c328` |

A check that fails is treated as a case is, and saved under a name such as check-4.bin. Its note has
`check: 4` in place of the seed, case and mutations.

## Stopping at the first failure

With `run --fail-fast`, no new case begins once one is known to have failed, even if that failure
turns out not to repeat. The cases that are already running end, within `--timeout`, and count as
usual, so there may be more than one finding. Then shrinking, the report and the audit go on as in
any run. If that left cases untried, the run says how many:

    tried 3 cases, 1 of them valid, and stopped with 1,997 untried

It stops the checks in the same way, with no count of the untried ones. If nothing fails, the option
changes nothing.

## Telling crashes apart

A crash's *signature* is one line of its log. The first of these markers that the log has picks the
first line that has it:

    "Assertion "  "panicked at "  "SUMMARY: AddressSanitizer"  "runtime error: "  "SUMMARY: "

Most numbers are left out, including a time of day, so `15:57:20 (812) panicked at utf8.rs:7:12`
becomes `N:N:N (N) panicked at utf8.rs:7:12`. NOTES.md has the exact steps. Crashes with the same
signature and the same signal or exit code are one finding. Other failures are grouped by how they
ended and by what's wrong with the descriptor. `--marker TEXT`, on `run` and `replay`, replaces the
markers. It may be repeated, and the order counts.

A signature has its limits:

- Bugs that crash in one common routine, such as memcpy, share a signature, unless
  `--marker ' in parse_'` picks the parser's own frame.
- Other text that varies still splits one bug into many findings, such as the `[:40899]` in Go's
  panic for a slice, or a quote from the descriptor. Each is shrunk and saved, and takes a few
  hundred KB of memory until the run ends, so choose a marker for another line.

## What a parser has to do

It's run as `PARSER ADDRESS`, with your rights, and gets one descriptor on standard input.

| The parser | Counts as | Its address is | That's a finding |
|-|-|-|-|
| exits with 0 | configured | configured | if the descriptor is invalid |
| exits with 65 | rejected | released | if the descriptor is valid |
| exits with another code, or dies by a signal | crashed | released | always |
| outlasts `--timeout`, and is killed | hung | released | always |

A descriptor is exactly one device record. A record begins with its whole length (2 bytes, low one
first), its kind (1 byte) and its count of items (1 byte). Then come its fields, which may hold
anything, and its items, which fill the rest. Records nest at most 8 deep, counting the device.

| Kind | Fields | Items |
|-|-|-|
| 1, device | vendor (2 bytes), product (2) | functions and strings |
| 2, function | class (1) | functions, endpoints and strings |
| 3, endpoint | number (1), packet size (2) | none |
| 4, string | none | characters (code points) in UTF-8, but no NUL |

## How sure it is

**Proved**

- *Seeds.* In the search, each attach is given the descriptor that the run's seed and the case's
  number generate, or else the check of that number, and an attach queues its whole descriptor for
  its parser. That the seed is the one from the command line, that the checks are as listed above,
  and that the bytes arrive, are only tested.
- *Passing.* A run passes only if it began each of its cases and each of the 18 checks once, waited
  for them all, and every ending that was reported for them was the right answer.
- *Labels.* Each generated descriptor has the label of its finished bytes, and is never labeled
  valid unless its declared length is its byte count. The format's other rules are only tested.
- *One attach to an address.* The pool refuses an address exactly while an attach holds it, and a
  parser is only started for an address that no other attach holds. Claiming, configuring or
  releasing one address changes no other, and the pool only offers a configured address when none is
  free.
- *Jobs.* The bus never has more attaches at once than its limit of jobs, in the search or while
  shrinking. That the limit is the one from `--jobs` is only tested.
- *Giving up an address.* While the bus runs, an address is only configured or released once its own
  parser is reported to have ended, and a look for processes that outlived a parser has found none.
  It's configured exactly if that parser exited with 0. No attach follows a halt. When the bus shuts
  down, it tries to kill the parsers and looks again. Unless that finds none, it reports each
  remaining address to the audit before releasing it. That the look finds every such process is only
  tested.
- *Outcomes.* A parser's reported ending is read as the table above says. The timeout itself is only
  tested.
- *Reproducers.* However far shrinking got, the parser was reported to fail on the saved reproducer
  in the same way as on its case: the same ending, and the same signature or likewise none.
  Shrinking keeps the case's label, and ends with one more run on the result. If that doesn't fail
  in the same way, the failure's next case is shrunk, and if none repeats, the first is saved
  unshrunk. Only a failure's first ten cases get a turn. That limit, how small a reproducer gets,
  and its name and note are only tested.
- *Logs.* An attach's log is exactly the last 65,536 bytes of the standard error that was added to
  it, and adding to one log changes no other. The log that's saved is from a run that was reported
  to fail in that way on the saved reproducer. The log's name is only tested.
- *Signatures.* Only a crash has one, and turning a line into one leaves only printable ASCII. Which
  line is picked, and how else it's changed, are only tested.
- *Counts.* When the search records a failing case, the count for its way of failing goes up by one
  and no other changes. That the report shows those counts is only tested.
- *Stopping early.* With `--fail-fast`, no case begins once the fuzzer has heard that one failed.
  Without it, or if no case fails, the search begins as many cases as it was asked for and waits for
  them all, unless a signal or trouble halts it. That the option reaches the search, the count of
  untried cases, and that the rest of the run is unchanged are only tested.
- *The audit.* It only passes if it noted no mistake and no parser that may still be running, and
  its claims equal its configurations plus its releases. A run only counts as passed or failed if
  the bus never halted, every finding's save succeeded and the audit passed, and it then fails
  exactly if it saved a finding. That the audit hears of each change and keeps it, and the exit
  codes, are only tested.
- *Lost output.* After its last line, the fuzzer asks whether any standard output was lost, and if
  so its exit code is 2, unless the pipe was closed or a signal ends it. The message is only tested.

Several of these rules share a gap. It's only tested that a parser's ending and standard error reach
the right case or reproducer, and that each failing case becomes part of just one finding. That the
cases which had ended still count if trouble or a signal stops the run is only tested too.

Looking for processes that outlived a parser needs Linux with /proc. Elsewhere the fuzzer takes the
standard library's word that a parser has ended. That soon gives up on a process that it can't kill,
and says so on standard error. If that parser is never reported to have ended, the audit fails for
its address. If it's reported as an ordinary kill, the address may be reused, and the audit passes.

**Checked by the compiler**

- No path through the program drops a claimed address without configuring or releasing it, short of
  a panic or a kill. Only the bus configures or releases one, or starts a process.
- The fuzzer removes no file, and only the function that writes a note and a log can replace one.
  Which name a finding takes is only tested, including with two runs at once.
- The generator uses nothing but the seed and the case's number.

**Checked at run time**

- `run` ends with the audit, which looks for a leaked or a shared address in books of its own.

**Only tested**

- A seed gives the descriptors that it always has. Four seeds are pinned, and so is the effect of
  each bit of a seed and of a case's number.
- A parser and all that it started have really exited before its address is released. This is tested
  in simulation and with real processes, including after a signal. One that's slow to die is waited
  for, and one that can't be killed halts the bus and fails the audit. A parser that waits for the
  terminal, and a system without /proc, are only simulated.
- Findings are saved after SIGINT, SIGTERM or SIGHUP, even if the parsers are slow to die, and those
  that were reported as saved outlast a power loss.
- A parser that writes a gigabyte isn't blocked, and one that never stops is timed out. Parsers are
  also read while others start or are slow to die. The fuzzer's memory was only measured by hand.
- Suspending the fuzzer changes no result. That's simulated at drawn moments, for up to 10 hours,
  and tested with real processes for a few seconds.
- A fully shrunk reproducer has no byte, character, record or level of nesting to spare, except what
  it needs to keep its case's label. So a crash's reproducer may keep a flaw that isn't its cause.
- The labels agree with examples/parser.c on 5,000 descriptors and the checks. That parser fails a
  run of seed 1 if any one of its rules on placement, depth or UTF-8 that test/lax.sh lists is
  relaxed.
