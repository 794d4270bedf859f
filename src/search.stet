// Tries a seed's cases on the parser, and keeps one case for each way in which it fails.
import ./bus { Bus }
import ./generator { Case, generate }
import ./pool { Address }
import ./verdict { Outcome, Verdict }

// `case` failed at `address`, and is the first of the `count` cases that got this verdict.
pub data Failure { verdict: Verdict, case: Case, address: Address, count: Int }
  where verdict.label == case.label

pub type Search {
  pub readonly seed: u64,
  pub readonly tried: Int = 0,
  pub readonly valid: Int = 0,
  by_verdict: Map<Verdict, Failure> = Map(),
}

pub fn Search.new(seed: u64) -> Search { Search { seed } }

// Tries the cases from 1 to `last`. If the bus halts, what was found until then is kept.
pub fn Search.run(edit self, edit bus: Bus, last: Int) {
  // The parser gets exactly the descriptor that the seed and the case's number name.
  claim before Bus.attach(_, number, _, descriptor) {
    1 <= number <= last and descriptor == generate(old @seed, number).bytes
  }

  var started = 0
  while started < last or not bus.is_idle() {
    while started < last and bus.vacancy() is some(address) {
      started += 1
      bus.attach(started, address, generate(@seed, started).bytes)
    }

    for ended in bus.wait() {
      @record(generate(@seed, ended.tag), ended.address, ended.outcome)
    }
  }
}

fn Search.record(edit self, case: Case, address: Address, outcome: Outcome) {
  @tried += 1
  if case.label is :valid { @valid += 1 }
  verdict = Verdict { outcome, label: case.label }
  if not verdict.is_failure() { return }

  // Parsers end in any order. Going by the case's number keeps that from changing the findings.
  edit failure = @by_verdict.get_or_insert(verdict, Failure { verdict, case, address, count: 0 })
  if case.number < failure.case.number { failure = Failure { ..failure, case, address } }
  failure.count += 1
}

pub fn Search.failures(self) -> List<Failure> {
  @by_verdict.values().sorted_by(failure => failure.case.number)
}

test "each failure keeps its lowest case, in whatever order the parsers end" (numbers: List<u8>) {
  var search = Search.new(1)
  cases = numbers.map(number => generate(1, Int(number) + 1))
  for case in cases { search.record(case, 1 + case.number % 127, :hung) }

  expect search.failures().sum(failure => failure.count) == cases.size
  expect search.failures().map(failure => failure.case.number).is_sorted()
  for failure in search.failures() {
    alike = cases.filter(case => case.label == failure.verdict.label)
    expect alike.map(case => case.number).min() == failure.case.number
    expect failure.count == alike.size and failure.address == 1 + failure.case.number % 127
  }
}
