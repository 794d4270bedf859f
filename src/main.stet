// busfuzz: a conformance fuzzer for the descriptor parsers of an invented hot-plug bus.
import cli
import exec
import io
import sockets
import system { Stdout }
import ./audit { Audit }
import ./bus { Setup, with_bus }
import ./campaign { Conclusion, Plan }
import ./generator { CaseNumber }
import ./parsers { Parser }
import ./pool { Address, Ledger }
import ./saving
import ./stopwatch { despite_suspension }
import ./verdict { Response }

// The bus's claims say when an address is given up, and no other code gives one up.
claim never uses pool.Pool.release except [bus.Bus.settle, bus.Bus.shut_down]
claim never uses pool.Pool.configure except [bus.Bus.settle]
claim never uses bus.Bus.settle except [bus.Bus.wait]

// A bus may halt with a parser that it couldn't kill, so it never starts another.
claim before bus.Bus.attach(_, _, _, _) { bus.Bus.wait never failed }
claim never uses exec.start except [bus.Bus.attach]

// The fuzzer never replaces or removes a reproducer. Only a note or a log may take a file's place.
claim never uses io.save except [saving.save_note_and_log]

claim never uses files except [
  files.read,
  io.make_folders,
  io.save,
  io.save_new,
  io.sync,
  exec.start,
]

// Fuzzes a host's descriptor parser.
type Action =
  | run(Run)                               // fuzz a parser
  | replay(file: cli.File, Replay)         // run the parser once on a saved descriptor
  | generate(seed: u64, case: CaseNumber)  // write one case's descriptor to standard output

data Run {
  parser: cli.Setting,     // the parser under test
  seed: u64?,              // the seed of the descriptors, or else a random one
  cases: Count = 1000,     // how many descriptors to try
  jobs: Count = 4,         // how many copies of the parser to run at once
  addresses: Address = 8,  // how many bus addresses the pool has
  timeout: Timeout = 1s,   // how long the parser may take before it counts as hung
  out: cli.File?,          // the folder to save findings in, or else ./findings
  fail_fast: Bool,         // begin no new case once one has failed
  // text that picks a crash's signature, in place of the usual markers
  markers: Markers,
}

data Replay {
  parser: cli.Setting,    // the parser under test
  address: Address = 1,   // the bus address to attach at
  timeout: Timeout = 1s,  // how long the parser may take before it counts as hung
  // text that picks a crash's signature, in place of the usual markers
  markers: Markers,
}

type Count = Int where it >= 1, "has to be at least 1"
type Timeout = Duration where it > 0s, "has to be more than 0s"
type Markers = List<cli.AnyText> where it.all(each => not each.text().is_empty()), "can't be empty"

Action is cli.Cli

Run is cli.Cli {
  parser as "--parser PROGRAM",
  jobs as "-j --jobs",
  out as "-o --out FOLDER",
  markers as "--marker TEXT"
}

Replay is cli.Cli { parser as "--parser PROGRAM", markers as "--marker TEXT" }

// A parser's output needn't be UTF-8, so neither need a marker.
fn as_typed(markers: Markers) -> List<List<u8>> {
  markers.map(marker => system.raw_name_bytes(marker.text()))
}

fn fuzz(options: Run) -> Conclusion {
  Run { cases, jobs, addresses, timeout, fail_fast, .. } = options
  seed = options.seed else Random.bytes(8).load_le64(0)
  folder: Path = if options.out is some(out) { out.path() } else { "findings" }
  parser = Parser { program: options.parser, timeout, markers: as_typed(options.markers) }
  campaign.run(Setup { parser, jobs, addresses }, Plan { seed, cases, fail_fast }, folder)
}

fn replay(file: Path, options: Replay) -> Conclusion {
  Replay { address, timeout, .. } = options
  markers = as_typed(options.markers)
  bytes = despite_suspension(() => io.read(file))
  parser = Parser { program: options.parser, timeout, markers, shows_output: true }
  setup = Setup { parser, jobs: 1, addresses: address }
  var response: Response? = none
  with Ledger = Audit.new() {
    with_bus(setup, (edit bus) => {
      bus.attach(0, address, bytes)
      while not bus.is_idle() { response = bus.wait().first()?.response }
    })
  }

  result = verdict.judge(bytes, response else panic("the attach has ended"))
  Console.print("{if result.is_failure() { "FAILED" } else { "passed" }}: {result.describe()}")
  if result.is_failure() { :failed } else { :passed }
}

fn perform(action: Action) -> Conclusion {
  match action {
    :run(options) => fuzz(options)
    :replay(file, options) => replay(file.path(), options)
    :generate(seed, number) => {
      io.write_stdout(generator.generate(seed, number).bytes)
      :passed
    }
  }
}

// A print can't fail, so this is where a full disk shows. Returns the exit code to end with.
fn finish_output(exit_code: u8) -> u8 {
  match Stdout.flush() {
    :done | :failed(:closed) => exit_code
    :failed(cause) =>
      io.report(Conclusion.trouble.exit_code, "busfuzz: can't write standard output: {cause}")
  }
}

fn main() -> u8 {
  // Whatever the command, it only passes or fails if no output was lost, down to the last line.
  // A closed pipe ends the program by its signal, whatever the result.
  claim if result != 2 { last Stdout.flush returned :done | :failed(:closed) }
  claim after Console.print(_) returned _ { Stdout.flush called }

  action = cli.read<Action>("busfuzz", prints_help: false) catch e {
    return finish_output(cli.report(e))
  }

  // A signal cancels the work, which then needs time to kill its parsers and save its findings.
  (exit_code, received) = sockets.until_signal([:int, :term, :hup], 15s, () => {
    code = (perform(action).exit_code) catch e {
      io.report(Conclusion.trouble.exit_code, "busfuzz: {e}")
    }

    finish_output(code)
  })

  if received is some(signal) { Signals.exit_with_signal(signal) }
  exit_code
}
