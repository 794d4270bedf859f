// The parsers here are scripts in simulated time, and each address has its own.
import cli
import exec { FakeExec, FakeStreams, Script, Scripts }
import net
import system { FakeEnv }
import tasks
import ./audit { Audit }
import ./pool { Ledger }

fn scripts() -> FakeExec {
  var fake = FakeExec.new()
  fake.register("parser", Script { steps: [:read_to_end, :sleep(3s)] }, ["1"])
  fake.register("parser", Script { steps: [:read_to_end, :sleep(2s)], code: 65 }, ["2"])
  fake.register("parser", Script { steps: [:sleep(1s)], code: 1 }, ["3"])
  fake.register("parser", Script { steps: [:sleep(1h)], ignores_signals: true }, ["4"])
  fake
}

with Env = FakeEnv { vars: Map(), arguments: ["--parser", "parser"] },
  Exec, Scripts = scripts(),
  Net = FakeStreams.new(),
  Ledger = Audit.new()

data Arguments { parser: cli.Setting }

Arguments is cli.Cli

fn setup(jobs: Size, addresses: Address, timeout: Duration = 10s) -> Setup {
  arguments = cli.read<Arguments>("test") catch e { panic("{e}") }
  Setup { parser: Parser { program: arguments.parser, timeout }, jobs, addresses }
}

// Runs that many attaches, as many at once as there is room for.
fn attach_many(
  count: Int,
  jobs: Size = 4,
  addresses: Address = 4,
  timeout: Duration = 10s,
) -> List<Ended> {
  var ended = List<Ended>(), started = 0
  with_bus(setup(jobs, addresses, timeout), (edit bus) => {
    while ended.size < count {
      while started < count and bus.vacancy() is some(address) {
        started += 1
        bus.attach(started, address, "descriptor {started}".bytes)
      }

      ended.append(bus.wait())
    }
  })

  ended
}

test "parsers run at once, and only one that configures its device keeps the address" {
  start = Clock.monotonic()
  expect attach_many(4).map(each => (each.tag, each.response.outcome))
    == [(3, :exited(1)), (2, :rejected), (1, :configured), (4, :hung)]
  expect Clock.monotonic() - start < 11s
  expect Exec.stdin_of(1) == "descriptor 2"
  expect Ledger.configured.calls.map(call => call.args.address) == [1]
  expect Ledger.released.calls.map(call => call.args.address) == [3, 2, 4]
}

// Each address's script ends in its own way, which tells whose process an exit was.
fn has_exited(address: Int) -> Bool {
  match address {
    1 => Exec.wait returned :exited(0)
    2 => Exec.wait returned :exited(65)
    3 => Exec.wait returned :exited(1)
    else => Exec.wait returned :killed(9)
  }
}

test "an address is released or configured only after its parser has exited" {
  _ = attach_many(4)
  expect Ledger.releases == 3 and Ledger.configurations == 1
  expect before Ledger.released(address) { has_exited(address) }
  expect before Ledger.configured(address) { has_exited(address) }
}

test "an interruption kills the parsers before it releases their addresses" {
  expect tasks.limit_waits(500ms, () => attach_many(4)) fails :interrupted
  expect Ledger.releases == 4 and Ledger.problems().is_empty()

  exits = Exec.wait.calls.count(call => call.result is some(:killed(9)))
  expect exits >= 4
  expect before Ledger.released(_) {
    Exec.wait.calls.count(call => call.result is some(:killed(9))) == exits
  }
}

test "a parser that can't be run halts the bus, and leaks no address" {
  Exec.register("parser", Script { runnable: false }, ["3"])
  expect attach_many(9) fails :cannot_run(_)
  expect Ledger.claims == 4 and Ledger.problems().is_empty()
}

test "the jobs and the pool both limit how many parsers run at once" {
  (jobs, addresses) = each((2, 4), (9, 2))
  expect attach_many(20, jobs, addresses).size == 20
  expect before Ledger.claimed(_) {
    Ledger.claimed.calls.size - Ledger.configured.calls.size - Ledger.released.calls.size < 2
  }
}

test "a parser's time doesn't run while the fuzzer is too busy to send its descriptor" {
  with_bus(setup(1, 1), (edit bus) => {
    bus.attach(1, 1, "descriptor".bytes)
    _ = tasks.sleep(1m)
    expect bus.wait().map(ended => ended.response.outcome) == [:configured]
  })
}

test "whatever fails, every address ends configured or released" {
  // The bus wakes every 10 ms, so with slower parsers most faults would fall on those idle waits.
  Exec.register("parser", Script { steps: [:read_to_end, :sleep(30ms)] }, ["1"])
  Exec.register("parser", Script { steps: [:read_to_end, :sleep(20ms)], code: 65 }, ["2"])
  Exec.register("parser", Script { steps: [:sleep(10ms)], code: 1 }, ["3"])
  simulate(() => {
    _ = attach_many(12, jobs: 3, timeout: 100ms) catch _ { [] }
  })

  // If the last look for survivors broke, nothing says that the parsers are gone.
  in_doubt = Ledger.abandoned.calls.map(call => call.args.address)
  expect in_doubt.is_empty() or last Exec.adopted returned :failed(_)
  expect Ledger.problems() == still_running(in_doubt.sorted())
  expect Ledger.claims == Ledger.configurations + Ledger.releases
}

test "a parser that can't be killed halts the bus before its address goes to another attach" {
  // The kill is reported as sent, but never reaches the parser at address 4.
  Exec.signal.answer_next(:done)
  expect attach_many(99) fails :cannot_run(_)
  expect Exec.signal.calls[0].args.kind == :kill
  expect Ledger.claimed.calls.count(call => call.args.address == 4) == 1
  expect Ledger.problems().is_empty()
}

test "a parser that waits for the terminal halts the bus, and is killed" {
  // A script can't be stopped, so the bus is made to poll this one as it runs, and finds a SIGTTIN.
  for _ in 0..2 { Exec.wait_for_any.answer_next(:unknown) }
  Exec.wait.answer_next(:stopped(21))
  expect attach_many(1) fails :cannot_run(_)
  expect Ledger.releases == 1 and Ledger.problems().is_empty()
  expect before Ledger.released(_) { Exec.wait returned :killed(9) }
}

type FewJobs = Int where 1 <= it <= 4
type FewAttaches = Int where 1 <= it <= 12

test "once any process has outlived its parser, no address is configured or given out again" (
  jobs: FewJobs,
  last_attach: FewAttaches,
) {
  var is_halted = false, started = 0, counts = (0, 0)
  with_bus(setup(jobs, 4), (edit bus) => {
    while started < last_attach + 8 {
      while bus.vacancy() is some(address) {
        started += 1
        bus.attach(started, address, "descriptor".bytes)
      }

      // A process that its parser's tree has given up on passes to the fuzzer.
      if started >= last_attach and Exec.orphans.is_empty() {
        Exec.orphans.push(exec.Orphan { pid: 999, is_running: true })
        counts = (Ledger.claims, Ledger.configurations)
      }

      _ = bus.wait()
    }
  }) catch :cannot_run(_) {
    is_halted = true
  }

  expect (Ledger.claims, Ledger.configurations) == counts
  expect is_halted and Ledger.claims == Ledger.configurations + Ledger.releases
  held = Ledger.released.calls.last_items(jobs).map(call => call.args.address)
  expect Ledger.problems() == still_running(held.sorted())
}

fn still_running(addresses: [Address]) -> List<Text> {
  addresses.map(address => "address {address} was released while its parser may still be running")
}

type Ending = interrupted | cannot_start | survivor_found
type LastLook = finds_none | finds_one | breaks

test "however the bus halts, the audit only passes if no process is seen to be left" (
  jobs: FewJobs,
  earlier_attaches: FewAttaches,
  ending: Ending,
  last_look: LastLook,
) {
  var held = Set<Address>(), started = 0, reason: Halt? = none
  with_bus(setup(jobs, 4), (edit bus) => {
    loop {
      if started >= earlier_attaches and ending is :cannot_start {
        Exec.spawn.answer_next(:not_runnable)
      }

      is_last = started >= earlier_attaches
      while bus.vacancy() is some(address) {
        started += 1
        bus.attach(started, address, "descriptor".bytes)
        held.add(address)
      }

      if is_last { break }
      for ended in bus.wait() { held.swap_remove(ended.address) }
    }

    if ending is :survivor_found {
      Exec.orphans.push(exec.Orphan { pid: 998, is_running: true })
    }

    limit = if ending is :interrupted { 0s } else { forever }
    _ = tasks.limit_waits(limit, () => bus.wait()) catch halt {
      Exec.orphans.clear()
      match last_look {
        :finds_none => {}
        :finds_one => Exec.orphans.push(exec.Orphan { pid: 999, is_running: true })
        :breaks => Exec.adopted.answer_next(:failed(:other))
      }

      fail halt
    }
  }) catch halt {
    reason = halt
  }

  expect reason is not none and (reason is some(:interrupted)) == (ending is :interrupted)
  expect Ledger.claims == Ledger.configurations + Ledger.releases
  expect Ledger.problems()
    == still_running(if last_look is :finds_none { [] } else { held.keys().sorted() })
}

test "without a watch, the audit names just the parser that the standard library gave up on" {
  is_watched = each(false, true)
  if not is_watched { Exec.adopt_orphans.answer_next(:failed(:unsupported)) }

  // The kill never arrives, whether the parser at address 4 is stopped at 5s or has hung at 10s.
  Exec.signal.answer_next(:done)
  expect tasks.limit_waits(each(5s, 1h), () => attach_many(4)) fails _
  expect Ledger.claims == Ledger.configurations + Ledger.releases

  // The fake's process does end once it's given up on, which only a watch can see.
  expect Ledger.problems() == still_running(if is_watched { [] } else { [4] })
}

test "a child that the fuzzer began with isn't taken for a parser's" {
  Exec.orphans.push(exec.Orphan { pid: 999, is_running: true })
  expect attach_many(4).size == 4
}

test "a system that can't adopt processes is still fuzzed" {
  Exec.adopt_orphans.answer_next(:failed(:unsupported))
  expect attach_many(4).size == 4
}

test "the bus halts if it can't tell whether a process outlived its parser" {
  if each(true, false) {
    Exec.adopt_orphans.answer_next(:failed(:denied))
  } else {
    Exec.adopted.answer_next(:ok([]))
    Exec.adopted.answer_next(:failed(:other))
  }

  expect attach_many(4) fails :cannot_run(_)
  expect Ledger.configurations == 0 and Ledger.problems().is_empty()
}

test "an interruption doesn't wait for a process that outlived its parser" {
  start = Clock.monotonic()
  expect tasks.limit_waits(5s, () => with_bus(setup(1, 1), (edit bus) => {
    bus.attach(1, 1, "descriptor".bytes)
    Exec.orphans.push(exec.Orphan { pid: 999, is_running: true })
    _ = bus.wait()
  })) fails :interrupted

  expect Clock.monotonic() - start < 6s and Ledger.problems() == still_running([1])
}

fn saying(lines: [Text], code: Int) -> Script {
  steps = lines.flat_map(line => [exec.ScriptStep.stderr(line), :stdout("ignored"), :sleep(1s)])
  Script { steps, code }
}

test "each attach has its own parser's standard error, however it ends and the others interleave" {
  Exec.register_once("parser", saying(["one", " and more"], 0), ["1"])
  Exec.register_once("parser", saying(["two\n", "2", "2"], 3), ["2"])
  Exec.register_once("parser", Script { steps: [:stderr("three"), :sleep(1h)] }, ["3"])

  // The later attaches reuse those addresses, and say nothing.
  ended = attach_many(12, addresses: 3).sorted_by(each => each.tag)
  expect ended.map(each => each.response.log.utf8_lossy())
    == ["one and more", "two\n22", "three"] + List<Text>.filled(9, "")
}

test "the last 65,536 bytes of standard error are kept, in whatever pieces they come" {
  sizes =
    each<List<Int>>([65_535], [65_536], [65_537], [65_536, 1], [9, 200_000, 65_535], [40_000; 3])
  pieces = List.filled_by(sizes.size, at => copy "{at}abcdefghij".repeat(20_000)[..sizes[at]])
  Exec.register_once("parser", saying(pieces, 3))
  expect attach_many(1)[0].response.log == pieces.join("").bytes.last_items(65_536)
}

test "a parser that keeps writing is still timed out" {
  Exec.register_once("parser", saying(List.filled(60, "more\n"), 0))
  start = Clock.monotonic()
  expect attach_many(1)[0].response.outcome == :hung and Clock.monotonic() - start < 11s
}

test "a parser is read while others are being started" {
  Exec.register_once("parser", saying(["early"], 3))
  with_bus(setup(4, 4), (edit bus) => {
    for address in 1..=4 { bus.attach(address, address, "descriptor".bytes) }
    expect parsers.running_log(bus.parsers, 1) == "early".bytes
  })
}

test "parsers are read, but keep their addresses, while a process is slow to die" {
  Exec.register_once("parser", Script { code: 3 }, ["1"])
  Exec.register_once("parser", saying(["a", "b"], 4), ["2"])
  with_bus(setup(2, 2), (edit bus) => {
    for address in 1..=2 { bus.attach(address, address, "descriptor".bytes) }
    Exec.orphans.push(exec.Orphan { pid: 999, is_running: true })
    (ended, released_early) = tasks.all(
      () => bus.wait(),
      () => {
        _ = tasks.sleep(5s)
        Exec.orphans.clear()
        Ledger.released.calls.size
      },
    )

    expect released_early == 0
    expect ended.map(each => (each.response.outcome, each.response.log.utf8_lossy()))
      == [(:exited(3), ""), (:exited(4), "ab")]
  })
}

test "a parser that ends during another's start is pending until the next wait" {
  with_bus(setup(4, 4), (edit bus) => {
    bus.attach(30, 3, "descriptor".bytes)
    _ = tasks.sleep(2s)
    for address in 1..=2 { bus.attach(address, address, "descriptor".bytes) }
    expect bus.pending() == [Pending { tag: 30, outcome: :exited(1) }]
    expect bus.wait().map(ended => ended.tag) == [30] and bus.pending().is_empty()
  })
}

test "a start that fails halts the next wait, even if another parser has already ended" {
  with_bus(setup(4, 4), (edit bus) => {
    bus.attach(3, 3, "descriptor".bytes)
    _ = tasks.sleep(2s)
    for address in 1..=2 { bus.attach(address, address, "descriptor".bytes) }
    expect bus.parsers.exits.size == 1

    Exec.spawn.answer_next(:not_runnable)
    bus.attach(4, 4, "descriptor".bytes)
    expect bus.wait() fails :cannot_run(_)
  })
}

test "a wait that halts still settles the parsers that are gone, and hands each over once" {
  with_bus(setup(4, 4), (edit bus) => {
    for address in [1, 3] { bus.attach(address, address, "descriptor".bytes) }
    parsers.listen_for(edit bus.parsers, 4s)
    Exec.spawn.answer_next(:not_runnable)
    bus.attach(2, 2, "descriptor".bytes)
    expect bus.wait() fails :cannot_run(_)
    expect Ledger.configurations == 1 and Ledger.releases == 1

    ended = bus.last_endings().sorted_by(each => each.tag)
    expect ended.map(each => (each.tag, each.response.outcome))
      == [(1, :configured), (3, :exited(1))]
    expect bus.last_endings().is_empty()
  })
}

test "after a halt, a hang counts unless its own parser has outlived the kill" {
  is_own = each(false, true)
  with_bus(setup(4, 4), (edit bus) => {
    bus.attach(4, 4, "descriptor".bytes)
    own = parsers.running_pid(bus.parsers, 4) else panic("it has started")
    Exec.orphans.push(exec.Orphan { pid: if is_own { own } else { own + 1 }, is_running: true })
    expect bus.wait() fails :cannot_run(_)
    expect bus.last_endings().map(each => each.response.outcome is :hung)
      == if is_own { List<Bool>() } else { [true] }
  })
}

test "a parser that may have died by the signal that interrupted the fuzzer is only cut off" {
  (signal, is_interrupted) = (each(1, 2, 6, 11, 15), each(false, true))
  with_bus(setup(4, 4), (edit bus) => {
    bus.attach(3, 3, "descriptor".bytes)
    _ = tasks.sleep(2s)
    Exec.wait.answer_next(:killed(signal))
    ended = tasks.limit_waits(if is_interrupted { 0s } else { forever }, () => bus.last_endings())
    expect ended.size == if is_interrupted and signal is 1 | 2 | 15 { 0 } else { 1 }
    expect ended.all(each => each.response.outcome == :killed(signal))
  })
}

test "a look for survivors that a suspension has made late is made again" {
  // The first look is made as the bus begins, and the last as it shuts down.
  for _ in 0..each(0..3) { Exec.adopted.answer_next(:ok([])) }
  for _ in 0..each(1, 3) { Exec.adopted.answer_next(:failed(:busy)) }
  expect attach_many(1).size == 1 and Ledger.problems().is_empty()
}

test "a start that times out with no suspension isn't tried again" {
  Exec.spawn.answer_next(each(:timed_out, :failed(:busy)))
  expect attach_many(1) fails :cannot_run(_)
  expect Exec.spawn.calls.size == 1
}
