// busfuzz: a conformance fuzzer for the descriptor parsers of an invented hot-plug bus.
import cli
import io
import ./audit { Audit }
import ./bus { Halt, Setup, with_bus }
import ./generator { CaseNumber }
import ./pool { Address, Ledger }
import ./verdict { Outcome }

// Fuzzes a host's descriptor parser.
type Action =
  | replay(file: cli.File, Replay)         // run the parser once on a saved descriptor
  | generate(seed: u64, case: CaseNumber)  // write one case's descriptor to standard output

data Replay {
  parser: cli.Setting,    // the parser under test
  address: Address = 1,   // the bus address to attach at
  timeout: Timeout = 1s,  // how long the parser may take before it counts as hung
}

type Timeout = Duration where it > 0s, "has to be more than 0s"

Action is cli.Cli
Replay is cli.Cli { parser as "--parser PROGRAM" }

const exit_findings: u8 = 1
const exit_trouble: u8 = 2

fn replay(file: Path, options: Replay) -> u8 {
  Replay { parser, address, timeout } = options
  bytes = io.read(file)
  setup = Setup { parser, jobs: 1, addresses: address, timeout, shows_output: true }
  var outcome: Outcome? = none
  with Ledger = Audit.new() {
    with_bus(setup, (edit bus) => {
      bus.attach(0, address, bytes)
      while not bus.is_idle() { outcome = bus.wait().first()?.outcome }
    })
  }

  result = verdict.judge(bytes, outcome else panic("the attach has ended"))
  Console.print("{if result.is_failure() { "FAILED" } else { "passed" }}: {result.describe()}")
  if result.is_failure() { exit_findings } else { 0 }
}

fn perform(action: Action) -> u8 {
  match action {
    :replay(file, options) => replay(file.path(), options)
    :generate(seed, number) => {
      io.write_stdout(generator.generate(seed, number).bytes)
      0
    }
  }
}

fn main() -> u8 {
  action = cli.read<Action>("busfuzz") catch e { return cli.report(e) }
  perform(action) catch e { io.report(exit_trouble, "busfuzz: {e}") }
}
