# Notes

## Open questions about the spec

None.

## Rules that must always hold

1. The same seed always generates the same descriptors.
2. Every address that is handed out ends the run either configured or back in the pool, even if the
   run is interrupted.
3. No address is ever held by two attaches.
4. An address is released only after its parser process has exited, or else at shutdown, with an
   audit that fails.
5. A saved reproducer that's called shrunk makes the parser fail in the way that's reported, with
   the same signature or likewise none. So one bug is never shrunk into another that reports
   differently.
6. A descriptor's declared length is checked against its actual byte count before it is labeled, so
   one with a wrong length is never called valid.
7. A run never replaces a reproducer with other bytes.
8. The audit never passes while a parser may still be running.
9. A log is what the parser wrote on exactly the reproducer beside it, with nothing from any other
   attach.
10. Every failure that has ended is counted in exactly one finding, whatever the order in which
    parsers end, and even if trouble or a signal stops the run.
11. However much a parser writes in a run, it's never blocked, it's still timed out, and the
    fuzzer's memory doesn't grow with it.
12. With `--fail-fast`, no new case begins once one is known to have failed.
13. If nothing fails, `--fail-fast` changes nothing: every case and check is tried, and the run
    passes.
14. Suspending the fuzzer never makes a correct parser fail, or ends the run. A real hang is still
    timed out.
15. A run passes only if every case and every check was tried and passed.

## Other rules that a user would notice

- The pool has the addresses from 1 to `--addresses`, which is at most 127. No more parsers run at
  once than there are addresses, whatever `--jobs` says, and no more than `--jobs`, even while
  shrinking.
- When no address is free, the device that was configured longest ago is unplugged.
- Wrong answers are findings: configuring an invalid descriptor, which is how a parser leaks an
  address, and rejecting a valid one. README.md gives the format, and exit code 65 for a rejection.
- Two runs fail "in the same way" when the parser ends alike (the same signal, the same exit code, a
  hang or the same wrong answer) and both have the same signature, whatever their labels. If neither
  has a signature, the descriptors need the same label, so such a bug may be reported under several.
- Only a crash has a signature. It comes from the last 65,536 bytes of standard error, split at
  newlines, where a partial line at either end counts. The first marker that any line contains picks
  the first line that contains it. Then, in this order: all that follows the line's first
  `stack-overflow` is dropped; spaces, tabs and carriage returns are trimmed from its ends; each
  byte that isn't printable ASCII becomes `?`; and each word (a longest run of ASCII letters, digits
  and underscores) that begins with a digit becomes `N`, unless it directly follows `:` or `+`. It
  still does if it directly follows a colon that directly follows a word that became `N`.
- An empty `--marker` is refused with exit code 2. A marker is matched byte for byte against the
  line as the parser wrote it, so one with a newline never matches. It may begin with a dash.
- A finding with a signature says how many of its cases are valid, even if that's 0, and its note
  ends with the reproducer's label. Other findings have neither.
- The parser can't be inside the folder for findings. `run --parser ./parser --out .` ends with exit
  code 2 and asks for it to be moved, since the limits in package.stet don't let the fuzzer start a
  program that it could overwrite. Those limits aren't to be widened.
- About a quarter of the cases are valid. A case depends only on its seed and number, but the
  address that it gets depends on timing.
- Every rule for cases, here and above, holds for checks too, except that untried checks aren't
  counted. The line that counts checks gives those that ended, even if that's 0. If a case fails or
  the run halts first, there are no checks and no such line.
- Of the cases that fail in the same way, only one is saved. The first ten by number are shrunk in
  turn, until one repeats. The report says `such as case 4` if that isn't the first, and its count
  covers them all. The file's name and note are the saved case's. A case keeps its own label while
  it's shrunk, though with a signature the next case may have another.
- "Minimal" means that removing a byte, a character, a record or a level of nesting loses the
  failure. Bytes are never simplified, and a quite different descriptor might be smaller.
- A case is known to have failed once the fuzzer hears that its parser has ended, even if it's busy
  starting others. For a hang, that's when the kill has taken effect. `--fail-fast` doesn't resume
  the search if the failure turns out not to repeat.
- With `--fail-fast`, the cases that are running when one fails aren't killed: they end and count.
  So shrinking may begin up to a `--timeout` later, and there may be several findings to shrink.
- With `--fail-fast`, the line that counts cases gives the untried ones if the search has a finding
  and tried fewer than `--cases`. They include any running cases that a signal or trouble then cut
  off, so the two numbers always add up to `--cases`.
- A case is shrunk at the address where it failed, which unplugs a device there even if another
  address is free. `replay` uses address 1 unless it's given `--address`.
- A parser gets at least `--timeout`. If it has ended by the time a busy fuzzer looks, it counts by
  how it ended, so a very short timeout isn't exact.
- The timeout, and the 10 seconds for a process to die, only count the time for which the fuzzer is
  running. It looks at the clock every 10 ms, and takes a gap of over 20 ms for a suspension, which
  doesn't count. Each further gap in a row counts as 20 ms. So on an overloaded machine a parser may
  get longer than `--timeout`. The parsers themselves aren't suspended.
- If a long suspension makes a parser's start time out, that copy is killed before it has been sent
  anything, and another is started at its address.
- Each running parser takes up to four open files, so `-j 127` needs a limit above 520.
- Shrinking attaches count in the audit, so it shows more claims than there were cases.
- Shrinking has no time limit, and each attempt that hangs costs a whole `--timeout`.
- A case repeats if its reproducer fails in the same way when it's run once more at the end. If none
  does, the first case is saved unshrunk and marked as not repeating, and is still a finding. A
  timeout that's too short for a busy machine shows up like that.
- After an interruption, the case that was being shrunk is saved as far as it got, and is marked
  "partly shrunk". The program then ends by the signal that it received. It ends without finishing
  that work after 15 seconds, or at a second Ctrl-C.
- Findings are saved as the run ends, so `kill -9` or a power cut loses them all, though the printed
  seed finds them again.
- A finding takes the first of the names `seed-1-case-1`, `seed-1-case-1-2`, `seed-1-case-1-3` and
  so on whose .bin is absent or holds just the same bytes. A .bin that can't be read, such as a
  folder, is passed over. The note and the log go beside it, in place of any of that name. A run
  leaves the other files in its folder alone.
- Every finding has a log, even an empty one, and even if it didn't repeat or the run was
  interrupted. It's from the latest attach of the saved reproducer that failed in the reported way,
  or from the search if no case repeated. If the note or the log can't be saved, the other still is,
  and the run ends with exit code 2. That, or a kill between the saves, can leave an earlier note or
  log in place, if its .bin had been deleted.
- If standard output can't be written, as on a full disk, a command still does all its work, and
  then says so and ends with exit code 2. A closed pipe interrupts `run` or `replay` as SIGPIPE.
- `run` discards the parser's standard output, and parsers write no core files. What a parser leaves
  running is killed when it exits.
- `replay` passes the parser's standard error on as it reads it. So that isn't a terminal, and it
  may show a little later than standard output. If whatever reads it stalls, `replay` waits for that
  reader, and so do the parser, its timeout and any signal.
- A parser that can't be started or killed, or that waits for the terminal, ends the run with exit
  code 2, and isn't a finding. A process that it started and that can't be killed ends the run too,
  but its case counts.
- When trouble or a signal stops the search, the cases that have ended, or that end within 50 ms,
  are counted, and the rest are killed. If such a case's address hadn't been given up yet, it's
  released, whatever its parser answered. Once the fuzzer has noticed a signal, a parser that died
  by SIGHUP, SIGINT or SIGTERM is taken to be cut off, since it may have been sent the same one.
- While a parser's process is slow to die, no address is given up and no attach begins, and after 10
  seconds the run stops. Any process that's orphaned below the fuzzer after the run has begun counts
  as a parser's.
- At shutdown, even after a signal, the fuzzer kills the parsers, looks once for a process that's
  left, and releases the addresses. If there is one, or the look fails, the audit prints `AUDIT
  FAILED: address 1 was released while its parser may still be running`. An orphan doesn't say whose
  it is, so each address that was still held gets a line, in rising order. Findings are still saved.
  If every process is gone by then, the audit passes.
