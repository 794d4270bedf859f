// A whole run: the search, the shrinking, the report and the audit.
import io
import tasks
import ./audit { Audit }
import ./bus { Bus, Setup, with_bus }
import ./findings { Finding, shrink_all }
import ./pool { Address, Ledger }
import ./report
import ./saving
import ./search { try_series }
import ./series { Series }
import ./stopwatch { despite_suspension }

// What a run is to try.
pub data Plan { seed: u64, cases: Int, fail_fast: Bool }

// `trouble` means that the run wasn't whole, whatever it found.
pub table Conclusion | exit_code: u8 {
  passed             | 0
  failed             | 1
  trouble            | 2
}

// Even if the bus halts, this saves what was found until then, and audits the addresses.
pub fn run(setup: Setup, plan: Plan, folder: Path) -> Conclusion {
  // A run only passes or fails if the bus never halted, all was saved and the audit passed.
  claim if succeeds {
    (result is not :trouble)
      == (with_bus never failed and print_and_save returned true and print_audit returned true)
  }

  // A parser with a finding never passes, and one with none never fails.
  claim if succeeds and result is not :trouble { (result is :failed) == (saving.save called) }

  // A run passes only if every case and all 18 checks were tried and passed.
  claim if succeeds and result is :passed { has_passed_all(plan) }

  // A folder that can't be made should stop the run before it has any findings to lose.
  despite_suspension(() => io.make_folders(folder))
  Console.print("seed {plan.seed}")

  var found = List<Finding>(), audit = Audit.new(), is_whole = true
  with Ledger = edit audit {
    with_bus(setup, (edit bus) => explore(edit bus, plan, edit found)) catch halt {
      Log.line("busfuzz: {halt}")
      is_whole = false
    }
  }

  // Killing the parsers may have used up the 5 seconds that `as_cleanup` allows after a signal.
  is_saved = tasks.uncanceled(forever, () => print_and_save(found, folder))
  is_balanced = print_audit(audit, setup.addresses)
  if not (is_whole and is_saved and is_balanced) { return :trouble }
  if found.is_empty() { :passed } else { :failed }
}

spec fn has_passed_all(plan: Plan) -> Bool {
  has_passed(:cases(plan.seed, plan.cases), plan.cases) and has_passed(:checks, 18)
}

spec fn has_passed(series: Series, count: Int) -> Bool {
  series.size() == count
    and any try_series(_, _, _) returned search { search.series == series and search.has_passed() }
}

// Searches for failures and shrinks them. If the bus halts, `found` has them as far as they got.
fn explore(edit bus: Bus, plan: Plan, edit found: List<Finding>) {
  claim if succeeds { found.is_empty() == has_passed_all(plan) }

  var search = try_series(edit bus, :cases(plan.seed, plan.cases), plan.fail_fast)
  Console.print(search.tried_line())
  if search.has_passed() {
    search = try_series(edit bus, :checks, plan.fail_fast)
    Console.print(search.tried_line())
  }

  found = search.failures().map(failure => Finding.new(failure))
  if search.halt is some(reason) { fail reason }
  shrink_all(edit found, edit bus)
}

// Prints and saves the findings, and returns whether all were saved.
fn print_and_save(found: [Finding], folder: Path) -> Bool {
  claim saving.save.calls.size == found.size
  claim result == (saving.save never failed)

  var is_saved = true
  for finding in found {
    Console.print(report.summary(finding))
    file = saving.save(finding, folder) catch e {
      Log.line("busfuzz: {e}")
      is_saved = false
      continue
    }

    Console.print("  {file.display()}")
  }

  Console.print(found.size.with_noun("finding", "findings"))
  is_saved
}

// Returns whether every address is accounted for, and no parser may still be running.
fn print_audit(audit: Audit, addresses: Address) -> Bool {
  claim result == audit.problems().is_empty()

  // The audit never passes with a claim that wasn't ended.
  claim if result { audit.claims == audit.configurations + audit.releases }

  claimed = audit.claims.with_commas()
  configured = audit.configurations.with_commas()
  released = audit.releases.with_commas()
  Console.print("addresses: {claimed} claimed = {configured} configured + {released} released")

  problems = audit.problems()
  for problem in problems { Console.print("AUDIT FAILED: {problem}") }
  if not problems.is_empty() { return false }

  devices = audit.devices()
  Console.print("audit passed: {devices} configured and {addresses - devices} in the pool")
  true
}
