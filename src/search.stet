// Tries a seed's cases on the parser, and keeps the first few cases for each way in which it fails.
import ./bus { Bus }
import ./generator { Case, generate }
import ./pool { Address }
import ./verdict { Response, Verdict }

// A failure's first case may be a fluke, so this many are kept to be shrunk.
const max_sightings = 10

// `case` failed at `address`, with this response.
pub data Sighting { case: Case, address: Address, response: Response }

fn Sighting.verdict(self) -> Verdict { Verdict { outcome: @response.outcome, label: @case.label } }

// `count` cases got this verdict, and `sightings` has the first of them, by number.
pub data Failure { verdict: Verdict, sightings: List<Sighting>, count: Int }
  where not sightings.is_empty() and sightings.all(each => each.verdict() == verdict)

pub type Search {
  pub readonly seed: u64,
  pub readonly tried: Int = 0,
  pub readonly valid: Int = 0,
  by_verdict: Map<Verdict, Failure> = Map(),
}

pub fn Search.new(seed: u64) -> Search { Search { seed } }

// Tries the cases from 1 to `last`. If the bus halts, what was found until then is kept.
pub fn Search.run(edit self, edit bus: Bus, last: Int) {
  // The parser gets exactly the descriptor that the seed and the case's number name.
  claim before Bus.attach(_, number, _, descriptor) {
    1 <= number <= last and descriptor == generate(old @seed, number).bytes
  }

  var started = 0
  while started < last or not bus.is_idle() {
    while started < last and bus.vacancy() is some(address) {
      started += 1
      bus.attach(started, address, generate(@seed, started).bytes)
    }

    for ended in bus.wait() {
      case = generate(@seed, ended.tag)
      @record(Sighting { case, address: ended.address, response: ended.response })
    }
  }
}

fn Search.record(edit self, take sighting: Sighting) {
  @tried += 1
  if sighting.case.label is :valid { @valid += 1 }
  verdict = sighting.verdict()
  if not verdict.is_failure() { return }

  if edit @by_verdict.get(verdict) is some(failure) {
    failure.add(sighting)
  } else {
    @by_verdict[verdict] = Failure { verdict, sightings: [sighting], count: 1 }
  }
}

fn Failure.add(edit self, take sighting: Sighting) {
  require sighting.verdict() == @verdict

  // Parsers end in any order. Going by the case's number keeps that from changing the findings.
  at = @sightings.count(earlier => earlier.case.number < sighting.case.number)
  @sightings.insert(at, sighting)
  @sightings.truncate(max_sightings)
  @count += 1
}

pub fn Search.failures(self) -> List<Failure> {
  @by_verdict.values().sorted_by(failure => failure.sightings[0].case.number)
}

test "each failure keeps its ten lowest cases, in whatever order the parsers end" (
  numbers: List<u8>,
  is_long: Bool,
) {
  var search = Search.new(1), cases = numbers.map(number => generate(1, Int(number) + 1))
  if is_long {
    cases.append(List.filled_by(60, at => generate(1, 1 + at * 37 % 60)))
  }

  response = Response { outcome: :hung, log: [] }
  for case in cases {
    search.record(Sighting { case, address: 1 + case.number % 127, response })
  }

  expect search.failures().sum(failure => failure.count) == cases.size
  expect search.failures().map(failure => failure.sightings[0].case.number).is_sorted()
  for failure in search.failures() {
    alike = cases.filter(case => case.label == failure.verdict.label)
    lowest = alike.map(case => case.number).sorted()
    expect failure.sightings.map(each => each.case.number) == lowest.first_items(10)
    expect failure.count == alike.size
    expect failure.sightings.all(each => each.address == 1 + each.case.number % 127)
  }
}
