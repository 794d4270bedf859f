// busfuzz: a conformance fuzzer for the descriptor parsers of an invented hot-plug bus.
import cli
import io
import ./generator { CaseNumber }

// Fuzzes a host's descriptor parser.
type Action =
  | generate(seed: u64, case: CaseNumber)  // write one case's descriptor to standard output

Action is cli.Cli

const exit_trouble: u8 = 2

fn perform(action: Action) -> u8 {
  match action {
    :generate(seed, number) => {
      io.write_stdout(generator.generate(seed, number).bytes)
      0
    }
  }
}

fn main() -> u8 {
  action = cli.read<Action>("busfuzz") catch e { return cli.report(e) }
  perform(action) catch e { io.report(exit_trouble, "busfuzz: {e}") }
}
