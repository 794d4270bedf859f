// Simulates attaches. Each takes an address from the pool, and holds it for as long as its own copy
// of the parser runs.
import children { Children }
import cli
import exec { Exec }
import tasks
import unix { Stderr }
import ./pool { Address, Lease, Ledger, Pool }
import ./stopwatch { Stopwatch, tick_interval, was_mostly_suspended }
import ./survivors { Watch }
import ./verdict { Outcome, Response }

// How much is kept from the end of a parser's standard error.
const max_log_bytes = 65_536

// How long a process may outlive its kill or its parser, and how often the bus looks whether it's
// gone.
const patience = 10s
const poll_interval = 50ms

// How long the news that a parser has ended may take to arrive.
const news_delay = 50ms

pub data Setup {
  parser: cli.Setting,
  jobs: Int,
  addresses: Address,
  timeout: Duration,
  markers: List<List<u8>> = [],
  shows_output: Bool = false,
}

// `tag` is the number that the caller gave the attach.
pub data Ended { tag: Int, address: Address, response: Response }

// An attach whose parser has ended, but which still holds its address.
pub data Pending { tag: Int, outcome: Outcome }

// Why the bus can't go on. None of these says anything about a descriptor.
pub type Halt = interrupted | cannot_run(reason: LogLine)

pub Halt is Shown {
  fn text(self) -> LogLine {
    match self {
      :interrupted => "interrupted"
      :cannot_run(reason) => "can't run the parser: {reason}"
    }
  }
}

const unkillable = Halt.cannot_run("a copy that hung couldn't be killed")

type Attach { tag: Int, lease: Lease }

// A parser that hasn't been reported to have ended. `deadline` is when it is, or was, to be killed.
// It only gets its descriptor in `listen`, so it has none before then.
type Running { pid: Int?, log: List<u8> = [], deadline: Duration? = none }

// A parser that has been reported to have ended, in the report `run`.
type Exit { address: Address, pid: Int?, response: Response, run: ProofOnly<exec.RunResult> }
  // That report says that the parser is gone, and the response is as it ended.
  claim is_gone(@run) and @response.outcome == outcome_of(@run)
  claim (@response.outcome is :configured) == (@run.status is :exited(0))

pub type Bus {
  setup: Setup,
  pool: Pool,
  parsers: Children<Address>,
  watch: Watch,
  attaches: Map<Address, Attach>,
  // A parser's timeout and `patience` go by this. Only a start has a limit by the system's clock.
  stopwatch: Stopwatch,
  // When its end is reported, a parser moves from `running` to `exits`, which are in that order.
  running: Map<Address, Running> = Map(),
  exits: List<Exit> = [],
  // If it has no outcome, as when it couldn't start, it leaves this instead. The first one is kept.
  trouble: Halt? = none,
  // These were settled by the `wait` that halted the bus, so it couldn't return them.
  unreported: List<Ended> = [],
}
  // Whoever attaches, no more than `jobs` parsers run at once.
  claim @attaches.is_empty() or @attaches.size <= @setup.jobs

  // The pool holds an address exactly while an attach has its lease, and just one attach can.
  claim every address, attach in @attaches { attach.lease.address == address }
  claim every address: Address {
    @attaches.has(address) == (address <= @pool.last_address() and @pool.is_held(address))
  }

// Runs `work` on a new bus. However that ends, each parser is sent a kill and no address is held.
pub fn with_bus(setup: Setup, work: fn(edit Bus) fails Halt) {
  var bus = Bus {
    setup,
    pool: Pool.new(setup.addresses),
    parsers: Children.new(0),
    watch: Watch.begin(),
    attaches: Map(),
    stopwatch: Stopwatch.new(Clock.monotonic()),
  }

  work(edit bus) catch halt {
    bus.shut_down()
    fail halt
  }

  bus.shut_down()
}

fn Bus.shut_down(take self) {
  claim before Pool.release(_, _) { Bus.stop_parsers returned _ }

  // An address is only released once a look has found no process left, or the audit has been told.
  claim before Watch.may_have_survivors(_) { Bus.stop_parsers returned _ }
  claim before Pool.release(_, lease) {
    last Watch.may_have_survivors returned false or Ledger.abandoned(lease.address) called
  }

  // These only matter without a watch, which would see whether they have ended since.
  stuck = @stop_parsers()

  // An orphan doesn't say which parser it came from, so it puts every address in doubt.
  is_in_doubt = @watch.may_have_survivors()
  for _, attach in take @attaches {
    address = attach.lease.address
    if is_in_doubt or (@watch is :unsupported and stuck.has(address)) { Ledger.abandoned(address) }
    @pool.release(take attach.lease)
  }
}

// Unlike `Children.stop_all`, this returns the addresses whose parsers weren't seen to end.
fn Bus.stop_parsers(edit self) -> List<Address> {
  claim before Children<Address>.stop(_, address) { (old @attaches).has(address) }
  claim Children.stop.calls.size == @attaches.size
  claim (last Children.is_empty returned true)
    or @stopwatch.elapsed >= (old @stopwatch).elapsed + patience

  for address, _ in @attaches { @parsers.stop(address) }
  deadline = @stopwatch.elapsed + patience
  while not @parsers.is_empty() and @stopwatch.elapsed < deadline {
    tasks.uncanceled(forever, () => @listen())
  }

  // Once they're dropped, those that are left are the watch's to find.
  parsers = replace(edit @parsers, Children.new(0))
  @attaches.keys().filter(address => parsers.has(address))
}

// Takes a piece of what the parser at this address has written to standard error.
fn Bus.hear(edit self, address: Address, bytes: [u8]) {
  // The attach keeps exactly the last 65,536 bytes, and no other attach gets any of them.
  spec written = (old @running)[address].log + bytes
  claim @running[address].log == written[max(written.size - 65_536, 0)..]
  claim every other, parser in old @running {
    other == address or @running[other].log == parser.log
  }

  claim @exits == old @exits

  // A verdict doesn't depend on whether the output could be shown.
  if @setup.shows_output { _ = Stderr.write(bytes) }

  edit log = @running[address].log
  log.extend(bytes)
  if log.size > max_log_bytes { log.remove_range(0, log.size - max_log_bytes) }
}

// Takes the report that the parser at this address has ended. Nothing else reads such a report.
fn Bus.note_exit(edit self, address: Address, run: exec.RunResult) {
  // The response has that parser's own log.
  claim if is_gone(run) {
    @exits.last() is some(exit)
      and exit.address == address
      and exit.response.log == (old @running)[address].log
  }

  Running { pid, log, deadline: _ } =
    @running.swap_remove(address) else panic("each parser ends once")
  outcome = outcome_of(run) catch halt {
    if @trouble is none { @trouble = halt }
    return
  }

  response = Response.new(outcome, log, @setup.markers)
  @exits.push(Exit { address, pid, response, run: proof_only(run) })
}

// How many attaches hold an address.
pub spec fn Bus.load(self) -> Int { @attaches.size }

pub fn Bus.is_idle(self) -> Bool { @attaches.size == 0 }

// Returns an address at which another attach can begin now, if there is one.
pub fn Bus.vacancy(self) -> Address? {
  if @attaches.size < @setup.jobs { @pool.vacancy() } else { none }
}

pub fn Bus.has_room_at(self, address: Address) -> Bool {
  @attaches.size < @setup.jobs and not @pool.is_held(address)
}

// Returns the attaches whose parsers were heard to end during a later attach. `wait` settles them.
pub fn Bus.pending(self) -> List<Pending> {
  // No parser that's known to be gone is left out.
  claim every exit in @exits {
    result.has(Pending { tag: @attaches[exit.address].tag, outcome: exit.response.outcome })
  }

  @exits.map(exit => Pending { tag: @attaches[exit.address].tag, outcome: exit.response.outcome })
}

// Starts a parser on the descriptor. A later `wait` says how it ended, or that it couldn't start.
pub fn Bus.attach(edit self, tag: Int, address: Address, descriptor: [u8]) {
  require @has_room_at(address)

  // A parser is only started at an address that no other attach holds.
  claim before start_parser(_, at) { at == address and not (old @attaches).has(at) }

  // That parser is sent the whole descriptor, and nothing else.
  claim before Children<Address>.send(_, to, bytes) { to == address and bytes == descriptor }
  claim Children.send.calls.size == 1

  // Any parser that ends meanwhile is left for `wait`.
  claim @load() == (old self).load() + 1
  claim @has_all_news(old self)

  lease = @pool.claim_address(address) else panic("there is room at this address")
  if @attaches.put(address, Attach { tag, lease }) is not none {
    panic("an address has two leases")
  }

  started = @start(address)
  pid: Int? = if started is :started(child) { Exec.pid(child) } else { none }
  @running[address] = Running { pid }

  // The library would time its wait for a kill by the system's clock, and so give up during a
  // suspension. `has_stuck_parser` times it instead.
  stop = exec.StopOptions { after_kill: forever }
  if not @parsers.add(address, started, stop: stop) { panic("an address has two parsers") }

  // A parser that didn't start has no input, and `wait` reports that.
  if @parsers.send(address, descriptor) is :full { panic("a new parser has nothing queued") }
  @parsers.close(address)
}

// Starts a parser. If a suspension makes that time out, the parser is killed, so this starts
// another.
fn Bus.start(edit self, address: Address) -> exec.StartResult {
  claim before start_parser(_, at) { at == address }
  claim @has_all_news(old self)

  // Two parsers never run at this address at once.
  claim before start_parser(_, _) {
    after start_parser returned _ { Bus.wait_for_survivors returned _ }
  }

  setup = copy @setup
  loop {
    invariant @has_all_news(old self)

    (began, earlier) = (Clock.monotonic(), @stopwatch.elapsed)

    // Starts take most of a run's time. A parser that waited for them on a full pipe could seem
    // hung.
    (_, started) = tasks.race(() => @listen_until_canceled(), () => start_parser(setup, address))
    if not (started is :failed(:busy)
        and was_mostly_suspended(began, @stopwatch.elapsed - earlier)) {
      return started
    }

    // The failed start will halt the next `wait`.
    @wait_for_survivors() catch _ { return started }
  }
}

fn start_parser(setup: Setup, address: Address) -> exec.StartResult {
  options = exec.Start {
    input: :pipe,
    input_permit: exec.any_input(),
    output: if setup.shows_output { :inherit } else { :discard },
    error: :pipe,
    // A parser only counts as ended once all that it started is gone too.
    group: :tree(0s),
    // A run may crash the parser thousands of times.
    limits: [exec.ResourceLimit { resource: :core, soft: 0, hard: 0 }],
  }

  exec.start("{setup.parser.setting()} {address}", options)
}

// Waits for parsers to end, and configures or releases their addresses. If this halts the bus,
// `last_endings` has those that had ended.
pub fn Bus.wait(edit self) -> List<Ended> {
  require not @is_idle()

  // An address is only given up on the news that its own parser is gone, and as that parser ended.
  claim before Bus.settle(_, exit) { was_heard(exit, old @exits) }
  claim if succeeds { @exits.is_empty() }

  // That news isn't enough, since it also comes for a parser whose processes were given up on. So
  // the last look for those came after all the news, and found none.
  claim before Bus.settle(_, _) {
    Bus.wait_for_survivors returned _
      and if old @watch is :watching(inherited) {
        after Children.wait returned _ { Exec.adopted called }
          and last Exec.adopted returned :ok(running)
          and running.all(pid => inherited.has(pid))
      }
  }

  // No attach ends without the caller hearing of it, so no case goes unjudged.
  claim if succeeds { result.size == Bus.settle.calls.size }
  claim if succeeds { @load() == (old self).load() - result.size }
  claim if fails {
    @unreported.size == (old @unreported).size + Bus.settle.calls.size
  }

  // If a parser can't be killed or run, the bus halts.
  claim if succeeds { not @has_stuck_parser() and old @trouble is none }
  claim if succeeds {
    every Children<Address>.next(_) returned event {
      if event is some(:exited(_, run)) { is_gone(run) }
    }
  }

  // An exit that was heard during an attach mustn't hide newer news, such as a start that failed.
  if @has_news() { tasks.limit_waits(0s, () => @listen()) }
  while not @has_news() and not @has_stuck_parser() and not tasks.is_canceled() {
    invariant @has_all_news(old self)

    @listen()
  }

  if tasks.is_canceled() { fail Halt.interrupted }

  @wait_for_survivors()
  if @has_stuck_parser() { fail unkillable }

  var ended = List<Ended>()
  for exit in replace(edit @exits, []) { ended.push(@settle(exit)) }
  if @trouble is some(reason) {
    @unreported.append(ended)
    fail reason
  }

  ended
}

fn Bus.has_news(self) -> Bool { not @exits.is_empty() or @trouble is not none }

// Whether a parser has outlived its kill for too long, with no report of its end.
fn Bus.has_stuck_parser(self) -> Bool {
  @running.any(
    (_, parser) => parser.deadline is some(deadline) and @stopwatch.elapsed >= deadline + patience
  )
}

// Returns the attaches whose parsers had ended when the bus halted, and that no `wait` returned.
// Any that still hold an address keep it until the bus shuts down.
pub fn Bus.last_endings(edit self) -> List<Ended> {
  tasks.uncanceled(news_delay, () => @listen_until_canceled())

  var ended = replace(edit @unreported, [])
  for exit in replace(edit @exits, []) {
    if not @may_be_cut_off(exit) { ended.push(@ending_of(exit)) }
  }

  ended
}

// Whether an exit that came as the bus halted may not be the parser's own answer.
fn Bus.may_be_cut_off(self, exit: Exit) -> Bool {
  match exit.response.outcome {
    // The SIGHUP, SIGINT or SIGTERM that interrupted the fuzzer may have been sent to a parser too.
    :killed(1 | 2 | 15) => tasks.is_canceled()
    // A parser that outlived its kill is reported like one that didn't, but it hasn't ended.
    :hung => exit.pid is some(pid) and @watch.sees(pid)
    else => false
  }
}

fn Bus.ending_of(self, take exit: Exit) -> Ended {
  Ended { tag: @attaches[exit.address].tag, address: exit.address, response: take exit.response }
}

// Waits until no process of a parser that has ended is still running, or else halts the bus.
fn Bus.wait_for_survivors(edit self) {
  claim @has_all_news(old self)

  deadline = @stopwatch.elapsed + patience
  while @watch.find_survivor() is some(survivor) {
    if @stopwatch.elapsed >= deadline {
      fail Halt.cannot_run("process {survivor}, of a copy that has ended, couldn't be killed")
    }

    tasks.limit_waits(poll_interval, () => @listen_until_canceled())
    if tasks.is_canceled() { fail Halt.interrupted }
  }
}

// Waits a moment for the parsers to write or to end, and takes in whatever they did.
fn Bus.listen(edit self) {
  claim @has_all_news(old self)

  pause = @keep_time()
  tasks.limit_waits(pause, () => @parsers.wait())
  while @parsers.next() is some(event) {
    match event {
      :error(address, bytes) => @hear(address, bytes)
      :exited(address, run) => @note_exit(address, run)
      :output(_, _) | :writable(_) => {}  // Output isn't piped, and each input is sent at once.
    }
  }
}

// Has the parsers killed whose time has just run out, and returns how soon to do so again.
fn Bus.keep_time(edit self) -> Duration {
  earlier = @stopwatch.elapsed
  @stopwatch.tick(Clock.monotonic())
  now = @stopwatch.elapsed

  var pause = tick_interval
  for address, edit parser in @running {
    deadline = parser.deadline else now + @setup.timeout
    parser.deadline = deadline
    if earlier < deadline <= now { @parsers.set_time_limit(address, 0s) }
    if deadline > now { pause = min(pause, deadline - now) }
  }

  pause
}

fn Bus.listen_until_canceled(edit self) {
  claim @has_all_news(old self)

  while not tasks.is_canceled() { @listen() }
}

spec fn was_heard(exit: Exit, earlier: [Exit]) -> Bool {
  earlier.has(exit)
    or any Children<Address>.next(_) returned event {
      event is some(:exited(address, run)) and address == exit.address and run == exit.run
    }
}

// Whether this has the earlier exits and trouble, those that have been reported since, and no other
// exits.
spec fn Bus.has_all_news(self, earlier: Bus) -> Bool {
  (every exit in @exits { was_heard(exit, earlier.exits) })
    and (every exit in earlier.exits { @exits.has(exit) })
    and (earlier.trouble is none or @trouble is not none)
    and every Children<Address>.next(_) returned event {
      if event is some(:exited(address, run)) {
        if is_gone(run) {
          any exit in @exits { exit.address == address and exit.run == run }
        } else {
          @trouble is not none
        }
      }
    }
}

fn Bus.settle(edit self, take exit: Exit) -> Ended {
  spec address = (old exit).address
  spec outcome = (old exit).response.outcome

  // A device keeps its address exactly when the parser configured it.
  claim (Pool.configure called) == (outcome is :configured)
  claim (Pool.release called) == (outcome is not :configured)

  // The attach that ends is the one at this address, and every other keeps its own.
  claim result.tag == (old @attaches)[address].tag
  claim result.address == address and result.response == (old exit).response
  claim every other: Address {
    @attaches.has(other) == (other != address and (old @attaches).has(other))
  }

  ended = @ending_of(exit)
  Attach { tag: _, lease } =
    @attaches.swap_remove(ended.address) else panic("each parser has an attach")
  if ended.response.outcome is :configured {
    @pool.configure(take lease)
  } else {
    @pool.release(take lease)
  }

  ended
}

// A parser is gone if it ended by itself, or if it was killed for hanging and wasn't given up on.
spec fn is_gone(run: exec.RunResult) -> Bool {
  run.status is :exited(_) | :killed(_)
    or (run.status is :timed_out and run.stop_result is not some(:timed_out))
}

fn outcome_of(run: exec.RunResult) -> Outcome {
  // An outcome frees an address, so there is none for a parser that may still be running.
  claim succeeds == is_gone(run)

  claim if run.status is :exited(code) {
    succeeds and match code {
      0 => result is :configured
      65 => result is :rejected
      else => result == :exited(code)
    }
  }

  claim if run.status is :killed(signal) { succeeds and result == :killed(signal) }
  claim if succeeds and run.status is :timed_out { result is :hung }

  match run.status {
    :exited(code) => Outcome.of_exit_code(code)
    :killed(signal) => :killed(signal)
    // The library is told never to give up on a kill, so it's `has_stuck_parser` that finds such a
    // parser. But its report can still say that it did, and then the address isn't safe to reuse.
    :timed_out if run.stop_result is some(:timed_out) => fail unkillable
    :timed_out => :hung
    :canceled => fail Halt.interrupted
    :not_runnable => fail Halt.cannot_run("it isn't a program")
    :needs_terminal => fail Halt.cannot_run("it tried to use the terminal")
    :failed(cause) => fail Halt.cannot_run("{cause}")
    :too_large => panic("a parser's output has no limit")
  }
}
