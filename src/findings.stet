// Turns the search's failures into minimal reproducers, and saves them.
import codec
import io
import ./bus { Bus }
import ./search { Failure }
import ./shrinker { Shrinker }

pub type Finding { failure: Failure, shrinker: Shrinker, is_attached: Bool = false }
  // What's being shrunk is the failure that the finding reports.
  claim @shrinker.verdict == @failure.verdict and @shrinker.failed_on.has(@failure.case.bytes)

pub fn Finding.new(failure: Failure) -> Finding {
  Finding { failure, shrinker: Shrinker.new(failure.case.bytes, failure.verdict.outcome) }
}

// Shrinks all the findings at once. Each has one attach at a time, so its result doesn't depend on
// timing, and stays at the address where it failed, in case that matters to the parser.
pub fn shrink_all(edit findings: [Finding], edit bus: Bus) {
  while findings.any(finding => not finding.shrinker.is_done()) {
    for index, edit finding in findings {
      if finding.is_attached or finding.shrinker.is_done() { continue }
      if not bus.has_room_at(finding.failure.address) { continue }
      bus.attach(index, finding.failure.address, finding.shrinker.candidate)
      finding.is_attached = true
    }

    for ended in bus.wait() {
      edit finding = findings[ended.tag]
      finding.shrinker.report(ended.outcome)
      finding.is_attached = false
    }
  }
}

// If a failure comes and goes, the cuts that seemed to keep it can't be trusted.
fn Finding.reproducer(self) -> [u8] {
  claim if @shrinker.stage is :unrepeatable { result == @failure.case.bytes }
  claim if @shrinker.stage is not :unrepeatable { result == @shrinker.smallest }

  if @shrinker.stage is :unrepeatable { @failure.case.bytes } else { @shrinker.smallest }
}

fn Finding.shrinking(self) -> Text {
  original = @failure.case.bytes.size.with_noun("byte", "bytes")
  size = @reproducer().size.with_commas()
  match @shrinker.stage {
    :minimal if @reproducer() == @failure.case.bytes => "already minimal at {original}"
    :minimal => "shrunk from {original} to {size}"
    :shrinking | :confirming => "partly shrunk from {original} to {size}"
    :unrepeatable => "left at {original}, since the failure didn't always repeat"
  }
}

fn Finding.name(self) -> Text { "seed-{@failure.case.seed}-case-{@failure.case.number}" }

pub fn Finding.summary(self) -> Text {
  Failure { verdict, case, address, count } = @failure
  cases = count.with_noun("case", "cases")
  "FAILED: {verdict.describe()}\n"
    + "  {cases}, first case {case.number} at address {address}, {@shrinking()}"
}

fn Finding.note(self) -> Text {
  Failure { verdict, case, address, .. } = @failure
  mutations = case.mutations.map(mutation => mutation.name).join(", ")
  """
    failure: {verdict.describe()}
    seed: {case.seed}
    case: {case.number}
    mutations: {if mutations.is_empty() { "none" } else { mutations }}
    address: {address}
    reproducer: {@shrinking()}
    hex: {codec.hex(@reproducer())}

    """
}

// Saves the reproducer, and beside it a note of where it came from. Returns the reproducer's path.
pub fn Finding.save(self, folder: Path) -> Path {
  // However far the shrinking got, the first file has bytes on which the parser failed in this way.
  claim before io.save(_, bytes, _) {
    io.save returned _ or (bytes == @reproducer() and @shrinker.failed_on.has(bytes))
  }

  file: Path = "{folder}/{@name()}.bin"
  io.save(file, @reproducer())
  io.save("{folder}/{@name()}.txt", @note())
  file
}
