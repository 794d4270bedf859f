// Watches for processes that outlive their parser's attach.
//
// The standard library kills a parser and all that it started. But it soon gives up on a process
// that doesn't die, and reports the parser as ended all the same. The fuzzer adopts such orphans,
// so it can see for itself whether any is still running.
import exec { Exec }
import ./parsers { Halt }

// `inherited` lists the children that the fuzzer began with, such as the tee of `> >(tee log)`.
pub type Watch = watching(inherited: List<Int>) | unsupported

// This has to come before the first parser starts.
pub fn Watch.begin() -> Watch {
  claim if succeeds {
    (result is :unsupported) == (Exec.adopt_orphans returned :failed(:unsupported))
  }

  match Exec.adopt_orphans() {
    :done => :watching(orphans())
    :failed(:unsupported) => :unsupported
    :failed(cause) => fail Halt.cannot_run("its processes can't be watched: {cause}")
  }
}

// Returns a process that's still running though its parser has ended, if there is one.
pub fn Watch.find_survivor(self) -> Int? {
  claim if succeeds and result is none and self is :watching(inherited) {
    last Exec.adopted returned :ok(running) and running.all(pid => inherited.has(pid))
  }

  :watching(inherited) = self else return none
  orphans().first_where(pid => not inherited.has(pid))
}

// Looks once, without waiting. If the look fails, any process may have survived.
pub fn Watch.may_have_survivors(self) -> Bool {
  claim result
    == (self is :watching(inherited)
      and not (last Exec.adopted returned :ok(running) and running.all(pid => inherited.has(pid))))

  (@find_survivor() is not none) catch _ { true }
}

// Whether this process is seen to be running though it was reported to have ended.
pub fn Watch.sees(self, pid: Int) -> Bool {
  self is :watching(_) and (orphans().has(pid) catch _ { false })
}

fn orphans() -> List<Int> {
  loop {
    match Exec.adopted() {
      :ok(running) => return running
      // The look took over a second. With no other core starting children, a suspension did that.
      :failed(:busy) => {}
      :failed(cause) => fail Halt.cannot_run("its processes can't be watched: {cause}")
    }
  }
}
