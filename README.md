# busfuzz

A conformance fuzzer for the host-side descriptor parser of an invented hot-plug bus. It makes
descriptors from a seed, mutates their lengths, nesting, counts and strings, and feeds them to many
copies of your parser at once. Each attach gets a bus address from a small pool, and an audit at the
end checks that each was configured or released. Failures are shrunk, and saved with their seed.

## Running it

Build it, and try it on the example parser with its three bugs turned on:

    stet release -o out/busfuzz
    cc -DBUGGY -o /tmp/parser examples/parser.c
    out/busfuzz run --parser /tmp/parser --seed 1 --cases 100

For each way in which the parser failed, that prints something like this:

    FAILED: crashed with signal 6 on a valid descriptor
      4 cases, first case 10 at address 6, shrunk from 189 bytes to 49
      findings/seed-1-case-10.bin

A .txt file beside the reproducer has its seed, case number, mutations and address. To run the
parser on a reproducer and see its output, or to get the descriptor that it was shrunk from:

    out/busfuzz replay findings/seed-1-case-10.bin --parser /tmp/parser
    out/busfuzz generate 1 10 > /tmp/original.bin

`run --help` lists the options: `--seed`, `--cases`, `--jobs`, `--addresses`, `--timeout` and
`--out`. The exit code is 0 if the parser passed, 1 if it failed, and 2 if the fuzzer had trouble,
such as a parser that can't be started. Ctrl-C saves what has been found, and still runs the audit.

## What a parser has to do

It's run as `PARSER ADDRESS`, with your rights, and gets one descriptor on standard input.

| The parser | Counts as | Its address is | That's a finding |
|-|-|-|-|
| exits with 0 | configured | configured | if the descriptor is invalid |
| exits with 65 | rejected | released | if the descriptor is valid |
| exits with another code, or dies by a signal | crashed | released | always |
| outlasts `--timeout`, and is killed | hung | released | always |

A descriptor is exactly one device record. A record begins with its whole length (2 bytes, low one
first), its kind (1 byte) and its count of items (1 byte). Then come its fields, which may hold
anything, and its items, which fill the rest. Records nest at most 8 deep, counting the device.

| Kind | Fields | Items |
|-|-|-|
| 1, device | vendor (2 bytes), product (2) | functions and strings |
| 2, function | class (1) | functions, endpoints and strings |
| 3, endpoint | number (1), packet size (2) | none |
| 4, string | none | characters (code points) in UTF-8, but no NUL |

## How sure it is

**Proved**

- The pool refuses an address exactly while an attach holds it. Claiming, configuring or releasing
  one address changes no other, and the pool only offers a configured address when none is free.
- When an attach ends with an outcome, its address is configured if that is "configured", and is
  released otherwise. Telling the outcome from how the process ended is only tested.
- Each generated descriptor has the label of its finished bytes, and is never labeled valid unless
  its declared length is its byte count. The format's other rules are only tested.
- The shrinker only moves to a smaller descriptor with the same label, on which the parser was
  reported to end in the same way, and only calls it minimal after one more such report. Running the
  parser for it, saving the result and how small that gets are only tested.

**Checked by the compiler**

- No path through the program drops a claimed address without configuring or releasing it, short of
  a panic or a kill. The audit checks that again on every run, and that no address was shared.
- The generator uses nothing but the seed and the case's number. A test pins its output for one seed.

**Only tested**

- An address is released only after its parser has exited, along with anything that it started. This
  is tested in simulation and with real processes, including after a signal.
- The labels agree with examples/parser.c on 5,000 descriptors.
