# busfuzz

busfuzz is for people who write drivers for an invented hot-plug bus. When a device is plugged in,
the host gives it an address and parses its *descriptor*, the bytes in which it describes itself.
busfuzz finds out whether your parser crashes, hangs or leaks addresses when a device sends garbage.

It makes numbered descriptors from a seed, most of them with damaged lengths, nesting, counts or
strings. Each is a *case*, and has a *label* that says whether it's valid, or else names its first
flaw. For each case, busfuzz simulates an *attach*: it takes an address from a small pool, and runs
a copy of your parser at that address. Several copies run at once. Each way in which the parser
fails is a *finding*, which is saved with a *reproducer*, a descriptor that has been shrunk as far
as it still fails. An audit at the end checks that every address was configured or released.

## What your parser has to do

Your parser is a program. It's run as `PARSER ADDRESS`, with your rights, and gets one descriptor on
standard input. examples/parser.c is one to start from.

| The parser | Counts as | Its address is | That's a finding |
|-|-|-|-|
| exits with 0 | configured | configured | if the descriptor is invalid |
| exits with 65 | rejected | released | if the descriptor is valid |
| exits with another code, or dies by a signal | crashed | released | always |
| outlasts `--timeout`, and is killed | hung | released | always |

A descriptor is exactly one device record. A record begins with its whole length (2 bytes, low one
first), its kind (1 byte) and its count of items (1 byte). Then come its fields, which may hold
anything, and its items, which fill the rest. Records nest at most 8 deep, counting the device.

| Kind | Fields | Items |
|-|-|-|
| 1, device | vendor (2 bytes), product (2) | functions and strings |
| 2, function | class (1) | functions, endpoints and strings |
| 3, endpoint | number (1), packet size (2) | none |
| 4, string | none | characters (code points) in UTF-8, but no NUL |

## Running it

These commands build busfuzz, and try it on the example parser with its three bugs turned on. They
run one copy at a time, since with more the addresses depend on timing.

    stet release -o out/busfuzz
    cc -DBUGGY -o out/parser examples/parser.c
    out/busfuzz run --parser out/parser --seed 1 --cases 20 --jobs 1

The run prints this, though a C library other than glibc words the assertion differently:

    seed 1
    tried 20 cases, 6 of them valid
    FAILED: hung on a descriptor whose declared length isn't its byte count
      1 case, first case 6 at address 2, shrunk from 446 bytes to 13
      findings/seed-1-case-6.bin
    FAILED: crashed with signal 6: parser: examples/parser.c:33: parse_string: Assertion `characters <= N' failed.
      1 case (1 valid), first case 10 at address 4, shrunk from 189 bytes to 49
      findings/seed-1-case-10.bin
    FAILED: configured a descriptor whose declared length isn't its byte count
      2 cases, first case 13 at address 4, shrunk from 81 bytes to 9
      findings/seed-1-case-13.bin
    3 findings
    addresses: 216 claimed = 84 configured + 132 released
    audit passed: 6 configured and 2 in the pool

More addresses were claimed than there were cases, because shrinking attaches too. The exit code is
0 if the parser passed, 1 if it failed, and 2 if the fuzzer had trouble, such as a parser that can't
be started or a full disk.

Each .bin file is a reproducer. If another one has that name, the new one is seed-1-case-10-2.bin,
and so on. Beside it, a .txt *note* has its seed, case number, mutations and address, and a .log
file has the last 65,536 bytes that the parser wrote to standard error as it failed on it. The first
of these commands runs the parser on a reproducer and shows its output, and the second writes the
descriptor that it was shrunk from:

    out/busfuzz replay findings/seed-1-case-10.bin --parser out/parser
    out/busfuzz generate 1 10 > out/original.bin

`run --help` explains the options, which are `--seed`, `--cases`, `--jobs`, `--addresses`,
`--timeout`, `--out`, `--fail-fast` and `--marker`.

### The 18 checks

The cases hardly ever break some of the format's rules. So once all of its cases have passed, a run
tries 18 fixed, invalid descriptors, called *checks*, and prints `tried 18 checks`:

| Checks | Descriptors |
|-|-|
| 1 and 2 | a device holding an endpoint; a device |
| 3 | a device holding a function holding a device |
| 4 to 7 | a device, function and endpoint, with the endpoint holding a device; a function; an endpoint; a string |
| 8 to 10 | a lone function; endpoint; string |
| 11 and 12 | a device and seven nested functions around an endpoint; a string |
| 13 to 18 | a device holding a one-character string of `c0af`; `e080af`; `f08080af`; `edb080`; `f8908080`; `c328` |

A check is treated as a case is, and one that fails is saved under a name such as check-4.bin. Its
note has `check: 4` in place of the seed, case and mutations.

### Stopping early

With `run --fail-fast`, no new case begins once one is known to have failed, even if that failure
turns out not to repeat. The cases that are already running end, within `--timeout`, and count as
usual, so there may be more than one finding. Then shrinking, the report and the audit go on as in
any run. The option stops the checks in the same way, but only untried cases are counted:

    tried 3 cases, 1 of them valid, and stopped with 1,997 untried

After Ctrl-C, a run has 15 seconds to save what it has found and to run the audit. You can also
suspend a run or a replay, with Ctrl-Z or SIGSTOP, and that time doesn't count toward `--timeout`.

### Telling crashes apart

A crash's *signature* is one line of its log. The first of these markers that the log has picks the
first line that has it:

    "Assertion "  "panicked at "  "SUMMARY: AddressSanitizer"  "runtime error: "  "SUMMARY: "

Most numbers are left out, including a time of day, so `15:57:20 (812) panicked at utf8.rs:7:12`
becomes `N:N:N (N) panicked at utf8.rs:7:12`. NOTES.md has the exact steps. Crashes with the same
signature and the same signal or exit code are one finding, whatever their labels. Other failures
are grouped by how they ended and by their label, so one such bug may show as several findings.
`--marker TEXT`, on `run` and `replay`, replaces the markers. It may be repeated, and the order
counts.

## Limits

- There will be no 19th check. Code points above U+10FFFF and high surrogates are left to the cases,
  so a short run may miss them. A parser that accepts the former passed the default run for 1 of 60
  seeds.
- `replay` uses address 1. A failure that depends on the address needs `replay --address`, with the
  address from its note.
- A reproducer keeps its case's label, so a crash's reproducer may keep a flaw that isn't its cause.
- Bugs that crash in one common routine, such as memcpy, share a signature, unless a marker such as
  `--marker ' in parse_'` picks the parser's own frame.
- Other text that varies in a signature splits one bug into many findings. That happens with the
  `[:40899]` in Go's panic for a slice, or with a quote from the descriptor. Each is shrunk and
  saved, and takes a few hundred KB of memory until the run ends, so choose a marker for another
  line.
- With many thousands of findings, the 15 seconds after Ctrl-C can run out before all are saved, and
  before the audit.
- If the `--out` folder is removed during a run, nothing is saved, and the exit code is 2.
- The parser can't be kept inside the `--out` folder or ./findings.
- Any process that's orphaned below the fuzzer during a run is taken for one that a parser left
  behind. So another program's orphan can halt a run and fail its audit, as when a script starts a
  daemon and then execs the fuzzer.
- Looking for the processes that a parser left behind needs Linux with /proc. Elsewhere the fuzzer
  takes the word of Stet's library that a parser has ended. That soon gives up on a process that it
  can't kill, and says so on standard error. If it never reports that parser's end, the audit fails
  for its address. If it reports an ordinary kill, the address may be reused, and the audit passes.
- Send SIGSTOP to the fuzzer alone. Sent to its whole process group, it can on rare occasions stop a
  child that's just leaving the group, and the fuzzer then waits until that child gets a SIGCONT of
  its own.

## What is proved and what is only tested

`stet prove --thorough` checks the proofs, and `stet test --thorough --scripts` runs the tests. The
proofs take the system's word for how a parser ended and what it wrote. That those reach the right
case or reproducer is only tested.

These rules are proved, or enforced by the compiler:

- A case's descriptor depends on nothing but its seed and number, and it's never labeled valid
  unless its declared length is its byte count. The format's other rules are only tested, against
  examples/parser.c, and so is that a seed gives the descriptors that it always has.
- A run passes only if it tried each of its cases and the 18 checks once, and the parser answered
  them all rightly, by the table above. With `--fail-fast`, no case begins once the fuzzer has heard
  that one failed, and without a failure the option skips nothing.
- No two attaches hold one address, and no more run at once than the limit of jobs. Every address
  ends configured or released, unless the fuzzer itself crashes or is killed.
- An address is only given up once its parser has ended and a look has found no process left behind,
  or else at shutdown, with a warning to the audit. That the look finds every such process is only
  tested.
- However far shrinking got, the parser failed on the saved reproducer in the same way as on its
  case, and the saved log is from such a failure. How small a reproducer gets is only tested.
- A log keeps exactly the last 65,536 bytes that it was given. Only a crash has a signature, which
  is always printable ASCII, and a failing case is counted under just its own way of failing.
- The fuzzer removes no file, and only the code that writes a note and a log can replace one. Which
  name a finding takes is only tested.
- A run ends in trouble if it was halted, a finding couldn't be saved or the audit failed. Lost
  standard output gives exit code 2, unless a closed pipe or a signal ends the run.

The audit is a check at run time, from books of its own. It's proved to fail if those show a leaked
or a shared address, or a warning. That it hears of every change and keeps it is only tested.

The rest is only tested, in simulation and with real processes. That includes the options, the
timeout, the other exit codes, that a descriptor reaches the parser, which line becomes a signature,
the report's counts and the notes. It also includes what happens after a signal, a suspension or a
flood of output, and with a parser that's slow to die. A power loss, a parser that waits for the
terminal and a system without /proc are only simulated, and memory was only measured by hand.
