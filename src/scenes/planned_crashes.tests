// A parser that crashes on the descriptors that a test has chosen, and on none of their cuts.
//
// Each copy is a process of its own, so the plan is kept on the disk, in a file under plans/ for
// each descriptor.
import io
import server/scenarios { write_file }
import ./stock_parsers { digest, own_address, remark, right_answer, say }

// A fluke comes once. A real crash comes again, but only at the address where it first came.
pub type Crash = fluke | real

pub fn plan_crash(bytes: [u8], crash: Crash) { write_file("plans/{digest(bytes)}", crash.name) }

pub fn crash_as_planned(bytes: [u8]) -> u8 {
  say(remark(bytes))
  if is_planned_crash(bytes) { 3 } else { right_answer(bytes) }
}

pub fn is_planned_crash(bytes: [u8]) -> Bool {
  file: Path = "plans/{digest(bytes)}"
  here = "at {own_address()}"
  {
    if not io.exists(file) { return false }
    plan = io.read_text(file)
    match Crash.from_name(plan) {
      some(:fluke) => io.remove(file)
      some(:real) => io.save(file, here)
      none => return plan == here
    }

    true
  } catch e {
    panic("{e}")
  }
}
