// Tries a series of cases on the parser, and keeps the first few cases for each way in which it
// fails.
import ./bus { Bus, Ended }
import ./parsers { Halt }
import ./pool { Address }
import ./series { Case, Series, Tally }
import ./verdict { Outcome, Response, Verdict }

// A failure's first case may be a fluke, so this many are kept to be shrunk.
const max_sightings = 10

// `case` failed at `address`, with this response.
pub data Sighting { case: Case, address: Address, response: Response }

fn Sighting.verdict(self) -> Verdict { Verdict.of(@case.label, @response) }

// `cases` counts those that got this verdict, and `sightings` has the first of them, by number.
pub data Failure { verdict: Verdict, sightings: List<Sighting>, cases: Tally = Tally {} }
  where not sightings.is_empty() and sightings.all(each => each.verdict() == verdict)

pub type Search {
  pub readonly series: Series,
  fail_fast: Bool,
  tried: Tally = Tally {},
  pub readonly halt: Halt? = none,  // why the bus halted, if it did
  by_verdict: Map<Verdict, Failure> = Map(),
  running: Map<Int, Case> = Map(),
}
  claim every number, case in @running { number >= 1 and case.label == @series.case(number).label }

// Returns the finished search. If the bus halts, that has the halt and what was found until then.
pub fn try_series(edit bus: Bus, series: Series, fail_fast: Bool) -> Search {
  claim result.series == series and result.has_failures() == not have_all_passed(series)
  claim if result.has_passed() {
    Bus.attach.calls.size == max(series.size(), 0) and bus.is_idle()
  }

  // No halt is hidden, so the checks never follow one.
  claim if result.halt is none { Bus.wait never failed }
  claim before Bus.attach(_, _, _, _) { Bus.wait never failed }

  var search = Search.new(series, fail_fast)
  search.run(edit bus) catch halt { search.halt = halt }
  search
}

fn Search.new(series: Series, fail_fast: Bool = false) -> Search { Search { series, fail_fast } }

fn Search.has_failures(self) -> Bool { not @by_verdict.is_empty() }

pub fn Search.has_passed(self) -> Bool { @halt is none and not @has_failures() }

// Whether a failure has ended the search.
fn Search.has_stopped(self) -> Bool { @fail_fast and @has_failures() }

pub fn Search.tried_line(self) -> Text { @series.tried_line(@tried, @has_stopped()) }

// Tries the series' cases in order. If a failure ends the search, the cases that are running still
// end and count. If the bus halts, every case that had ended by then still counts.
fn Search.run(edit self, edit bus: Bus) {
  // The parser gets exactly the descriptor that the series and the case's number name.
  claim before Bus.attach(_, number, _, descriptor) {
    1 <= number <= (old @series).size() and descriptor == (old @series).case(number).bytes
  }

  // With `fail_fast`, no case begins once the bus has reported a failure, or even heard of one.
  claim before Bus.attach(on, _, _, _) {
    if old @fail_fast {
      have_all_passed(old @series)
        and every pending in on.pending() { passes(old @series, pending.tag, pending.outcome) }
    }
  }

  // No case begins after a halt.
  claim before Bus.attach(_, _, _, _) { Bus.wait never failed }

  // Nothing but a failure stops the search, and no case that began is left running.
  claim @has_stopped()
    == ((old self).has_stopped() or (old @fail_fast and not have_all_passed(old @series)))
  claim if succeeds and not @has_stopped() { Bus.attach.calls.size == max(@series.size(), 0) }
  claim if succeeds { bus.is_idle() and Bus.wait never failed }

  // No case is skipped or repeated, and each that began is judged.
  claim before Bus.attach(_, number, _, _) { number == Bus.attach.calls.size + 1 }
  claim if succeeds {
    @tried.count == old @tried.count + (old bus).load() + Bus.attach.calls.size
  }

  // A failure that's reported is never forgotten, even if the bus then halts.
  claim @has_failures() == ((old self).has_failures() or not have_all_passed(old @series))

  last = @series.size()
  var started = 0
  while (started < last and not @has_stopped()) or not bus.is_idle() {
    invariant @has_failures() == ((old self).has_failures() or not have_all_passed(@series))
    invariant Bus.attach.calls.size == started and started <= max(last, 0)
    invariant @tried.count + bus.load() == old @tried.count + (old bus).load() + started

    while started < last and not @must_stop(bus) and bus.vacancy() is some(address) {
      invariant Bus.attach.calls.size == started and started <= max(last, 0)
      invariant @tried.count + bus.load() == old @tried.count + (old bus).load() + started

      started += 1
      case = @series.case(started)
      bus.attach(started, address, case.bytes)
      @running[started] = case
    }

    attaches = bus.wait() catch halt {
      @record_all(bus.last_endings())
      fail halt
    }

    @record_all(attaches)
  }
}

fn Search.record_all(edit self, attaches: [Ended]) {
  claim @has_failures() == ((old self).has_failures() or not all_pass(@series, attaches))
  claim @tried.count == old @tried.count + attaches.size

  for at, ended in attaches {
    invariant @has_failures()
      == ((old self).has_failures() or not all_pass(@series, attaches[..at]))
    invariant @tried.count == old @tried.count + at

    case = @running.swap_remove(ended.tag) else panic("each attach has a case")
    @record(Sighting { case, address: ended.address, response: ended.response })
  }
}

spec fn passes(series: Series, number: Int, outcome: Outcome) -> Bool {
  number >= 1
    and outcome
      == if series.case(number).label is :valid { Outcome.configured } else { Outcome.rejected }
}

spec fn all_pass(series: Series, attaches: [Ended]) -> Bool {
  every ended in attaches { passes(series, ended.tag, ended.response.outcome) }
}

spec fn have_all_passed(series: Series) -> Bool {
  (every Bus.wait(_) returned attaches { all_pass(series, attaches) })
    and every Bus.last_endings(_) returned attaches { all_pass(series, attaches) }
}

// Filling the bus takes a while, so it may hear of a failure long before the search records it.
fn Search.must_stop(self, bus: Bus) -> Bool {
  @has_stopped()
    or (@fail_fast
      and bus.pending().any(each => each.outcome.is_failure_on(@running[each.tag].label)))
}

spec fn Search.count_of(self, verdict: Verdict) -> Int {
  @by_verdict.get(verdict)?.cases.count else 0
}

fn Search.record(edit self, take sighting: Sighting) {
  // A failing case is counted once, under its own verdict, and a passing one isn't counted.
  claim every way: Verdict {
    @count_of(way)
      == (old self).count_of(way)
        + if way == (old sighting).verdict() and way.is_failure() { 1 } else { 0 }
  }

  label = sighting.case.label
  @tried.add(label)
  verdict = sighting.verdict()
  if not verdict.is_failure() { return }

  if edit @by_verdict.get(verdict) is some(failure) {
    failure.keep(sighting)
  } else {
    @by_verdict[verdict] = Failure { verdict, sightings: [sighting] }
  }

  @by_verdict[verdict].cases.add(label)
}

fn Failure.keep(edit self, take sighting: Sighting) {
  require sighting.verdict() == @verdict

  // Parsers end in any order. Going by the case's number keeps that from changing the findings.
  at = @sightings.count(earlier => earlier.case.number < sighting.case.number)
  @sightings.insert(at, sighting)
  @sightings.truncate(max_sightings)
}

pub fn Search.failures(self) -> List<Failure> {
  claim result.is_empty() == not @has_failures()

  @by_verdict.values().sorted_by(failure => failure.sightings[0].case.number)
}
