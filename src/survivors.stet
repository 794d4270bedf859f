// Watches for processes that outlive their parser's attach.
//
// The standard library kills a parser and all that it started. But it soon gives up on a process
// that doesn't die, and reports the parser as ended all the same. The fuzzer adopts such orphans,
// so it can see for itself whether any is still running.
import exec { Exec }
import tasks
import ./bus { Halt }

const patience = 10s
const poll_interval = 50ms

// `inherited` lists the children that the fuzzer began with, such as the tee of `> >(tee log)`.
pub type Watch = watching(inherited: List<Int>) | unsupported

// This has to come before the first parser starts.
pub fn Watch.begin() -> Watch {
  claim if succeeds {
    (result is :unsupported) == (Exec.adopt_orphans returned :failed(:unsupported))
  }

  match Exec.adopt_orphans() {
    :done => :watching(orphans())
    :failed(:unsupported) => :unsupported
    :failed(cause) => fail Halt.cannot_run("its processes can't be watched: {cause}")
  }
}

// Waits until no process of a parser that has ended is still running, or else halts the bus.
// Between looks it calls `meanwhile`, which should return once it's canceled.
pub fn Watch.wait_for_survivors(self, meanwhile: fn()) {
  claim if succeeds and self is :watching(inherited) {
    last Exec.adopted returned :ok(running) and running.all(pid => inherited.has(pid))
  }

  :watching(inherited) = self else return
  deadline = Clock.monotonic() + patience
  while orphans().first_where(pid => not inherited.has(pid)) is some(survivor) {
    if Clock.monotonic() >= deadline {
      fail Halt.cannot_run("process {survivor}, of a copy that has ended, couldn't be killed")
    }

    tasks.limit_waits(poll_interval, meanwhile)
    if tasks.is_canceled() { fail Halt.interrupted }
  }
}

// Looks once, without waiting. If the look fails, any process may have survived.
pub fn Watch.may_have_survivors(self) -> Bool {
  claim result
    == (self is :watching(inherited)
      and not (last Exec.adopted returned :ok(running) and running.all(pid => inherited.has(pid))))

  :watching(inherited) = self else return false
  running = orphans() catch _ { return true }
  running.any(pid => not inherited.has(pid))
}

fn orphans() -> List<Int> {
  match Exec.adopted() {
    :ok(running) => running
    :failed(cause) => fail Halt.cannot_run("its processes can't be watched: {cause}")
  }
}
