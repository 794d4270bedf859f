# Notes

## Open questions about the spec

None.

## Rules that must always hold

1. The same seed always generates the same descriptors.
2. Every address that is handed out ends the run either configured or back in the pool, even if the
   run is interrupted.
3. No address is ever held by two attaches.
4. An address is released only after its parser process has exited, or else at shutdown, and the
   audit never passes while a parser may still be running.
5. A saved reproducer that's called shrunk makes the parser fail in the way that's reported, with
   the same signature or likewise none. So one bug is never shrunk into another that reports
   differently.
6. A descriptor's declared length is checked against its actual byte count before it is labeled, so
   one with a wrong length is never called valid.
7. A run never replaces a reproducer with other bytes.
8. A log is what the parser wrote on exactly the reproducer beside it, with nothing from any other
   attach.
9. Every failure that has ended is counted in exactly one finding, whatever the order in which
   parsers end, and even if trouble or a signal stops the run.
10. However much a parser writes in a run, it's never blocked, it's still timed out, and the
    fuzzer's memory doesn't grow with it.
11. A run passes only if every case and every check was tried and passed. With `--fail-fast`, no new
    case begins once one is known to have failed, and if none fails, the option changes nothing.
12. Suspending the fuzzer never makes a correct parser fail, or ends the run. A real hang is still
    timed out.

## Other rules that a user would notice

### Cases and addresses

- About a quarter of the cases are valid.
- The pool has the addresses from 1 to `--addresses`, which is at most 127. When none is free, the
  device that was configured longest ago is unplugged.
- No more parsers run at once than there are addresses or than `--jobs` says, even while shrinking.
  Each takes up to four open files, so `-j 127` needs a limit above 520.
- The line that counts checks gives those that ended, even if that's 0. If a case fails or the run
  halts before the checks, there is no such line.
- For `--fail-fast`, a case is known to have failed once the fuzzer hears that its parser has ended,
  even if it's busy starting others. For a hang, that's when the kill has taken effect. The untried
  cases are given if the search has a finding and tried fewer than `--cases`. They include any that
  a signal or trouble then cut off, so the two numbers add up to `--cases`.

### Time and output

- A parser gets at least `--timeout`. If it has ended by the time a busy fuzzer looks, it counts by
  how it ended, so a very short timeout isn't exact.
- The timeout, and the 10 seconds for a process to die, only count the time for which the fuzzer is
  running. It looks at the clock every 10 ms, and takes a gap of over 20 ms for a suspension. Each
  further gap in a row counts as 20 ms. So on an overloaded machine a parser may get longer than
  `--timeout`. The parsers themselves aren't suspended. If a long suspension makes a start time out,
  that copy is killed before it has been sent anything, and another is started at its address.
- `run` discards the parser's standard output, and parsers write no core files. What a parser leaves
  running is killed when it exits.
- `replay` passes the parser's standard error on as it reads it. So that isn't a terminal, and it
  may show a little later than standard output. If whatever reads it stalls, `replay` waits for that
  reader, and so do the parser, its timeout and any signal.
- If standard output can't be written, as on a full disk, a command still does all its work, and
  then says so. A closed pipe interrupts `run` or `replay` as SIGPIPE.

### Signatures

- Only a crash has a signature. Its log is split at newlines, and a partial line at either end
  counts. The line that a marker picks goes through four steps, in this order:
  1. All that follows its first `stack-overflow` is dropped.
  2. Spaces, tabs and carriage returns are trimmed from its ends.
  3. Each byte that isn't printable ASCII becomes `?`.
  4. Each word (a longest run of ASCII letters, digits and underscores) that begins with a digit
     becomes `N`, unless it directly follows `:` or `+`. It still does if it directly follows a
     colon that directly follows a word that became `N`.
- A marker is matched byte for byte against the line as the parser wrote it, so one with a newline
  never matches. It may begin with a dash. An empty one is refused with exit code 2.
- A finding with a signature says how many of its cases are valid, even if that's 0, and its note
  ends with the reproducer's label. Other findings have neither.

### Shrinking

- A case is shrunk at the address where it failed, which unplugs a device there even if another
  address is free. Shrinking has no time limit, and each attempt that hangs costs a whole
  `--timeout`.
- "Minimal" means that removing a byte, a character, a record or a level of nesting loses the
  failure or changes the label. Bytes are never simplified, and a quite different descriptor might
  be smaller.
- A case repeats if its reproducer fails in the same way when it's run once more at the end. A
  finding's first ten cases by number are shrunk in turn until one repeats, and only that one is
  saved, with its own name, note and label. The report says `such as case 4` if it isn't the first,
  and its count covers them all. If none repeats, the first is saved unshrunk and marked as not
  repeating, and is still a finding. A timeout that's too short for a busy machine shows up like
  that.

### Saving

- Findings are saved as the run ends, so `kill -9` or a power cut loses them all, though the printed
  seed finds them again. Those that were reported as saved outlast a power cut.
- A finding takes the first name whose .bin is absent or holds just the same bytes. A .bin that
  can't be read, such as a folder, is passed over. The note and the log take the place of any of
  that name, even another bug's. A run leaves the other files in its folder alone.
- Every finding has a log, even an empty one. It's from the latest attach of the saved reproducer
  that failed in the reported way, or from the search if no case repeated. If the note or the log
  can't be saved, the other still is, and the run ends with exit code 2. That, or a kill between the
  saves, can leave an earlier note or log in place, if its .bin had been deleted.
- A parser inside the folder for findings is refused with exit code 2 and a request to move it. The
  limits in package.stet don't let the fuzzer start a program that it could overwrite, and they
  aren't to be widened.

### Stopping

- A parser that can't be started or killed, or that waits for the terminal, ends the run with exit
  code 2, and isn't a finding. While a process that a parser started is slow to die, no address is
  given up and no attach begins. After 10 seconds that ends the run too, but the case counts.
- When trouble or a signal stops the search, the cases that have ended, or that end within 50 ms,
  are counted, and the rest are killed. If such a case's address hadn't been given up yet, it's
  released, whatever its parser answered. A case that was being shrunk is saved as far as it got,
  and is marked "partly shrunk".
- SIGINT, SIGTERM and SIGHUP interrupt a run, which then ends by that signal, or at once at a second
  Ctrl-C. Once the fuzzer has noticed one, a parser that died by any of the three is taken to be cut
  off, since it may have been sent the same one.
- At shutdown, even after a signal, the fuzzer kills the parsers, looks once for a process that's
  left, and releases the addresses. If there is one, or the look fails, the audit prints `AUDIT
  FAILED: address 1 was released while its parser may still be running`. An orphan doesn't say whose
  it is, so each address that was still held gets a line, in rising order. Findings are still saved.
  If every process is gone by then, the audit passes.
