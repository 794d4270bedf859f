// Runs copies of the parser, one at each address that the bus gives it. It starts and times them,
// keeps their logs, and waits until all their processes are gone.
import children { Children }
import cli
import exec { Exec }
import tasks
import unix { Stderr }
import ./pool { Address }
import ./stopwatch { Stopwatch, tick_interval, was_mostly_suspended }
import ./survivors { Watch }
import ./verdict { Outcome, Response }

// How much is kept from the end of a parser's standard error.
const max_log_bytes = 65_536

// How long a process may outlive its kill or its parser, and how often to look whether it's gone.
const patience = 10s
const poll_interval = 50ms

// How long the news that a parser has ended may take to arrive.
const news_delay = 50ms

// The parser under test, and how each copy of it is run.
pub data Parser {
  program: cli.Setting,
  timeout: Duration,
  markers: List<List<u8>> = [],
  shows_output: Bool = false,
}

// Why the bus can't go on. None of these says anything about a descriptor.
pub type Halt = interrupted | cannot_run(reason: LogLine)

pub Halt is Shown {
  fn text(self) -> LogLine {
    match self {
      :interrupted => "interrupted"
      :cannot_run(reason) => "can't run the parser: {reason}"
    }
  }
}

const unkillable = Halt.cannot_run("a copy that hung couldn't be killed")

// A parser that hasn't been reported to have ended. `deadline` is when it is, or was, to be killed.
// It only gets its descriptor in `listen`, so it has none before then.
type Running { pid: Int?, log: List<u8> = [], deadline: Duration? = none }

// A parser that has been reported to have ended, in the report `run`.
pub type Exit {
  pub readonly address: Address,
  pub readonly response: Response,
  pid: Int?,
  run: ProofOnly<exec.RunResult>,
}
  // That report says that the parser is gone, and the response is as it ended.
  claim is_gone(@run) and @response.outcome == outcome_of(@run)
  claim (@response.outcome is :configured) == (@run.status is :exited(0))

pub fn Exit.into_response(take self) -> Response { take @response }

pub type Parsers {
  parser: Parser,
  processes: Children<Address>,
  pub readonly watch: Watch,
  // A parser's timeout and `patience` go by this. Only a start has a limit by the system's clock.
  stopwatch: Stopwatch,
  // When its end is reported, a parser moves from `running` to `exits`, which are in that order.
  running: Map<Address, Running> = Map(),
  pub readonly exits: List<Exit> = [],
  // If it has no outcome, as when it couldn't start, it leaves this instead. The first one is kept.
  pub readonly trouble: Halt? = none,
}

pub fn Parsers.new(parser: Parser) -> Parsers {
  Parsers {
    parser,
    processes: Children.new(0),
    watch: Watch.begin(),
    stopwatch: Stopwatch.new(Clock.monotonic()),
  }
}

// Starts a parser on the descriptor. If it can't start, that's `trouble` after the next `wait`.
pub fn Parsers.start(edit self, address: Address, descriptor: [u8]) {
  claim @has_all_news(old self)

  started = @start_while_listening(address)
  pid: Int? = if started is :started(child) { Exec.pid(child) } else { none }
  @running[address] = Running { pid }

  // The library would time its wait for a kill by the system's clock, and so give up during a
  // suspension. `has_stuck_parser` times it instead.
  stop = exec.StopOptions { after_kill: forever }
  if not @processes.add(address, started, stop: stop) { panic("an address has two parsers") }

  // A parser that didn't start has no input, and `wait` reports that.
  if @processes.send(address, descriptor) is :full { panic("a new parser has nothing queued") }
  @processes.close(address)
}

// If a suspension makes a start time out, that parser is killed, so this starts another.
fn Parsers.start_while_listening(edit self, address: Address) -> exec.StartResult {
  claim before start_process(_, at) { at == address }
  claim @has_all_news(old self)

  // Two parsers never run at this address at once.
  claim before start_process(_, _) {
    after start_process returned _ { Parsers.wait_for_survivors returned _ }
  }

  parser = copy @parser
  loop {
    invariant @has_all_news(old self)

    (began, earlier) = (Clock.monotonic(), @stopwatch.elapsed)

    // Starts take most of a run's time. A parser that waited for them on a full pipe could seem
    // hung.
    (_, started) = tasks.race(() => @listen_until_canceled(), () => start_process(parser, address))
    if not (started is :failed(:busy)
        and was_mostly_suspended(began, @stopwatch.elapsed - earlier)) {
      return started
    }

    // The failed start will halt the next `wait`.
    @wait_for_survivors() catch _ { return started }
  }
}

fn start_process(parser: Parser, address: Address) -> exec.StartResult {
  options = exec.Start {
    input: :pipe,
    input_permit: exec.any_input(),
    output: if parser.shows_output { :inherit } else { :discard },
    error: :pipe,
    // A parser only counts as ended once all that it started is gone too.
    group: :tree(0s),
    // A run may crash the parser thousands of times.
    limits: [exec.ResourceLimit { resource: :core, soft: 0, hard: 0 }],
  }

  exec.start("{parser.program.setting()} {address}", options)
}

// Waits until there's an exit or trouble, and no process of a parser that has ended is left.
// Returns the exits. If it fails, they're left for `last_exits`.
pub fn Parsers.wait(edit self) -> List<Exit> {
  // An exit that was heard during a start mustn't hide newer news, such as a start that failed.
  if @has_news() { tasks.limit_waits(0s, () => @listen()) }
  while not @has_news() and not @has_stuck_parser() and not tasks.is_canceled() {
    invariant @has_all_news(old self)

    @listen()
  }

  if tasks.is_canceled() { fail Halt.interrupted }

  @wait_for_survivors()
  if @has_stuck_parser() { fail unkillable }

  replace(edit @exits, [])
}

fn Parsers.has_news(self) -> Bool { not @exits.is_empty() or @trouble is not none }

// Whether a parser has outlived its kill for too long, with no report of its end.
pub fn Parsers.has_stuck_parser(self) -> Bool {
  @running.any(
    (_, running) => running.deadline is some(deadline) and @stopwatch.elapsed >= deadline + patience
  )
}

// Waits until no process of a parser that has ended is still running, or else halts the bus.
fn Parsers.wait_for_survivors(edit self) {
  claim @has_all_news(old self)

  deadline = @stopwatch.elapsed + patience
  while @watch.find_survivor() is some(survivor) {
    if @stopwatch.elapsed >= deadline {
      fail Halt.cannot_run("process {survivor}, of a copy that has ended, couldn't be killed")
    }

    tasks.limit_waits(poll_interval, () => @listen_until_canceled())
    if tasks.is_canceled() { fail Halt.interrupted }
  }
}

// After a halt, returns the exits that no `wait` did, apart from those that were cut off.
pub fn Parsers.last_exits(edit self) -> List<Exit> {
  tasks.uncanceled(news_delay, () => @listen_until_canceled())

  var exits = replace(edit @exits, [])
  exits.retain(exit => not @may_be_cut_off(exit))
  exits
}

// Whether an exit that came as the bus halted may not be the parser's own answer.
fn Parsers.may_be_cut_off(self, exit: Exit) -> Bool {
  match exit.response.outcome {
    // The SIGHUP, SIGINT or SIGTERM that interrupted the fuzzer may have been sent to a parser too.
    :killed(1 | 2 | 15) => tasks.is_canceled()
    // A parser that outlived its kill is reported like one that didn't, but it hasn't ended.
    :hung => exit.pid is some(pid) and @watch.sees(pid)
    else => false
  }
}

// Kills the parsers at these addresses, and returns the addresses where one may still be running.
pub fn Parsers.shut_down(edit self, addresses: [Address]) -> List<Address> {
  stuck = @stop(addresses)

  // An orphan doesn't say which parser it came from, so it puts every address in doubt.
  if @watch.may_have_survivors() { return copy addresses }

  // Only a watch can see that the stuck ones have ended since.
  if @watch is :unsupported { stuck } else { [] }
}

// Unlike `Children.stop_all`, this returns the addresses whose parsers weren't seen to end.
fn Parsers.stop(edit self, addresses: [Address]) -> List<Address> {
  claim before Children<Address>.stop(_, address) { addresses.has(address) }
  claim Children.stop.calls.size == addresses.size
  claim (last Children.is_empty returned true)
    or @stopwatch.elapsed >= (old @stopwatch).elapsed + patience

  for address in addresses { @processes.stop(address) }
  deadline = @stopwatch.elapsed + patience
  while not @processes.is_empty() and @stopwatch.elapsed < deadline {
    tasks.uncanceled(forever, () => @listen())
  }

  // Once they're dropped, those that are left are the watch's to find.
  processes = replace(edit @processes, Children.new(0))
  addresses.filter(address => processes.has(address))
}

// Waits a moment for the parsers to write or to end, and takes in whatever they did.
fn Parsers.listen(edit self) {
  claim @has_all_news(old self)

  pause = @keep_time()
  tasks.limit_waits(pause, () => @processes.wait())
  while @processes.next() is some(event) {
    match event {
      :error(address, bytes) => @hear(address, bytes)
      :exited(address, run) => @note_exit(address, run)
      :output(_, _) | :writable(_) => {}  // Output isn't piped, and each input is sent at once.
    }
  }
}

// Has the parsers killed whose time has just run out, and returns how soon to do so again.
fn Parsers.keep_time(edit self) -> Duration {
  earlier = @stopwatch.elapsed
  @stopwatch.tick(Clock.monotonic())
  now = @stopwatch.elapsed

  var pause = tick_interval
  for address, edit running in @running {
    deadline = running.deadline else now + @parser.timeout
    running.deadline = deadline
    if earlier < deadline <= now { @processes.set_time_limit(address, 0s) }
    if deadline > now { pause = min(pause, deadline - now) }
  }

  pause
}

fn Parsers.listen_until_canceled(edit self) {
  claim @has_all_news(old self)

  while not tasks.is_canceled() { @listen() }
}

// Takes a piece of what the parser at this address has written to standard error.
fn Parsers.hear(edit self, address: Address, bytes: [u8]) {
  // Its log keeps exactly the last 65,536 bytes, and no other log gets any of them.
  spec written = (old @running)[address].log + bytes
  claim @running[address].log == written[max(written.size - 65_536, 0)..]
  claim every other, running in old @running {
    other == address or @running[other].log == running.log
  }

  claim @exits == old @exits

  // A verdict doesn't depend on whether the output could be shown.
  if @parser.shows_output { _ = Stderr.write(bytes) }

  edit log = @running[address].log
  log.extend(bytes)
  if log.size > max_log_bytes { log.remove_range(0, log.size - max_log_bytes) }
}

// Takes the report that the parser at this address has ended. Nothing else reads such a report.
fn Parsers.note_exit(edit self, address: Address, run: exec.RunResult) {
  // The response has that parser's own log.
  claim if is_gone(run) {
    @exits.last() is some(exit)
      and exit.address == address
      and exit.response.log == (old @running)[address].log
  }

  Running { pid, log, deadline: _ } =
    @running.swap_remove(address) else panic("each parser ends once")
  outcome = outcome_of(run) catch halt {
    if @trouble is none { @trouble = halt }
    return
  }

  response = Response.new(outcome, log, @parser.markers)
  @exits.push(Exit { address, pid, response, run: proof_only(run) })
}

pub spec fn was_heard(exit: Exit, earlier: [Exit]) -> Bool {
  earlier.has(exit)
    or any Children<Address>.next(_) returned event {
      event is some(:exited(address, run)) and address == exit.address and run == exit.run
    }
}

// Whether this has the earlier exits and trouble, those that have been reported since, and no other
// exits.
pub spec fn Parsers.has_all_news(self, earlier: Parsers) -> Bool {
  (every exit in @exits { was_heard(exit, earlier.exits) })
    and (every exit in earlier.exits { @exits.has(exit) })
    and (earlier.trouble is none or @trouble is not none)
    and every Children<Address>.next(_) returned event {
      if event is some(:exited(address, run)) {
        if is_gone(run) {
          any exit in @exits { exit.address == address and exit.run == run }
        } else {
          @trouble is not none
        }
      }
    }
}

// Whether each parser that has been reported to have ended was gone.
pub spec fn have_all_been_gone() -> Bool {
  every Children<Address>.next(_) returned event {
    if event is some(:exited(_, run)) { is_gone(run) }
  }
}

// A parser is gone if it ended by itself, or if it was killed for hanging and wasn't given up on.
spec fn is_gone(run: exec.RunResult) -> Bool {
  run.status is :exited(_) | :killed(_)
    or (run.status is :timed_out and run.stop_result is not some(:timed_out))
}

fn outcome_of(run: exec.RunResult) -> Outcome {
  // An outcome frees an address, so there is none for a parser that may still be running.
  claim succeeds == is_gone(run)

  claim if run.status is :exited(code) {
    succeeds and match code {
      0 => result is :configured
      65 => result is :rejected
      else => result == :exited(code)
    }
  }

  claim if run.status is :killed(signal) { succeeds and result == :killed(signal) }
  claim if succeeds and run.status is :timed_out { result is :hung }

  match run.status {
    :exited(code) => Outcome.of_exit_code(code)
    :killed(signal) => :killed(signal)
    // `has_stuck_parser` is what finds a parser that outlives its kill, since the library is told
    // to wait forever. Should it give up all the same, that mustn't pass for a hang that has ended.
    :timed_out if run.stop_result is some(:timed_out) => fail unkillable
    :timed_out => :hung
    :canceled => fail Halt.interrupted
    :not_runnable => fail Halt.cannot_run("it isn't a program")
    :needs_terminal => fail Halt.cannot_run("it tried to use the terminal")
    :failed(cause) => fail Halt.cannot_run("{cause}")
    :too_large => panic("a parser's output has no limit")
  }
}
