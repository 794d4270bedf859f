// busfuzz: a conformance fuzzer for the descriptor parsers of an invented hot-plug bus.
import cli
import io
import ./audit { Audit }
import ./bus { Halt, Setup, with_bus }
import ./findings { Finding, shrink_all }
import ./generator { CaseNumber }
import ./pool { Address, Ledger }
import ./search { Search }
import ./verdict { Outcome }

// Fuzzes a host's descriptor parser.
type Action =
  | run(Run)                               // fuzz a parser
  | replay(file: cli.File, Replay)         // run the parser once on a saved descriptor
  | generate(seed: u64, case: CaseNumber)  // write one case's descriptor to standard output

data Run {
  parser: cli.Setting,     // the parser under test
  seed: u64?,              // the seed of the descriptors, or else a random one
  cases: Count = 1000,     // how many descriptors to try
  jobs: Count = 4,         // how many copies of the parser to run at once
  addresses: Address = 8,  // how many bus addresses the pool has
  timeout: Timeout = 1s,   // how long the parser may take before it counts as hung
  out: cli.File?,          // the folder to save findings in, or else ./findings
}

data Replay {
  parser: cli.Setting,    // the parser under test
  address: Address = 1,   // the bus address to attach at
  timeout: Timeout = 1s,  // how long the parser may take before it counts as hung
}

type Count = Int where it >= 1, "has to be at least 1"
type Timeout = Duration where it > 0s, "has to be more than 0s"

Action is cli.Cli

Run is cli.Cli {
  parser as "--parser PROGRAM", jobs as "-j --jobs", out as "-o --out FOLDER"
}

Replay is cli.Cli { parser as "--parser PROGRAM" }

const exit_findings: u8 = 1
const exit_trouble: u8 = 2

fn fuzz(options: Run) -> u8 {
  Run { parser, cases, jobs, addresses, timeout, .. } = options
  seed = options.seed else Random.bytes(8).load_le64(0)
  folder: Path = if options.out is some(out) { out.path() } else { "findings" }

  // A folder that can't be made should stop the run before it has any findings to lose.
  io.make_folders(folder)
  Console.print("seed {seed}")

  var search = Search.new(seed), found = List<Finding>(), audit = Audit.new()
  with Ledger = edit audit {
    with_bus(Setup { parser, jobs, addresses, timeout }, (edit bus) => {
      search.run(edit bus, cases)
      Console.print("tried {search.tried.with_noun("case", "cases")}, {search.valid} of them valid")
      found = search.failures().map(failure => Finding.new(failure))
      shrink_all(edit found, edit bus)
    })
  }

  for finding in found {
    Console.print(finding.summary())
    Console.print("  {finding.save(folder).display()}")
  }

  Console.print(found.size.with_noun("finding", "findings"))
  if not print_audit(audit, addresses) { return exit_trouble }
  if found.is_empty() { 0 } else { exit_findings }
}

// Returns whether every address is accounted for. Only a bug in the fuzzer can make that false.
fn print_audit(audit: Audit, addresses: Address) -> Bool {
  Console.print(
    "addresses: {audit.claims} claimed = {audit.configurations} configured + {audit.releases} released"
  )

  problems = audit.problems()
  for problem in problems { Console.print("AUDIT FAILED: {problem}") }
  if problems.is_empty() {
    Console.print(
      "audit passed: {audit.devices()} configured and {addresses - audit.devices()} in the pool"
    )
  }

  problems.is_empty()
}

fn replay(file: Path, options: Replay) -> u8 {
  Replay { parser, address, timeout } = options
  bytes = io.read(file)
  setup = Setup { parser, jobs: 1, addresses: address, timeout, shows_output: true }
  var outcome: Outcome? = none
  with Ledger = Audit.new() {
    with_bus(setup, (edit bus) => {
      bus.attach(0, address, bytes)
      while not bus.is_idle() { outcome = bus.wait().first()?.outcome }
    })
  }

  result = verdict.judge(bytes, outcome else panic("the attach has ended"))
  Console.print("{if result.is_failure() { "FAILED" } else { "passed" }}: {result.describe()}")
  if result.is_failure() { exit_findings } else { 0 }
}

fn perform(action: Action) -> u8 {
  match action {
    :run(options) => fuzz(options)
    :replay(file, options) => replay(file.path(), options)
    :generate(seed, number) => {
      io.write_stdout(generator.generate(seed, number).bytes)
      0
    }
  }
}

fn main() -> u8 {
  action = cli.read<Action>("busfuzz") catch e { return cli.report(e) }
  perform(action) catch e { io.report(exit_trouble, "busfuzz: {e}") }
}
