import random
import ./descriptor { Label }
import ./series { case_of }
import ./verdict { Outcome }

test "each failure keeps its ten lowest cases, in whatever order the parsers end" (
  numbers: List<u8>,
  is_long: Bool,
) {
  var search = Search.new(:cases(1, 256))
  var cases = numbers.map(number => case_of(1, Int(number) + 1))
  if is_long {
    cases.append(List.filled_by(60, at => case_of(1, 1 + at * 37 % 60)))
  }

  response = Response.new(:hung, [])
  for case in cases {
    search.record(Sighting { case, address: 1 + case.number % 127, response })
  }

  expect search.failures().sum(failure => failure.cases.count) == cases.size
  expect search.failures().map(failure => failure.sightings[0].case.number).is_sorted()
  for failure in search.failures() {
    alike = cases.filter(case => failure.verdict.clue == :label(case.label))
    lowest = alike.map(case => case.number).sorted()
    expect failure.sightings.map(each => each.case.number) == lowest.first_items(10)
    expect failure.cases.count == alike.size
    expect failure.sightings.all(each => each.address == 1 + each.case.number % 127)
  }
}

// A parser's habits: it may crash in two ways or hang, and say one of two things or nothing.
type Habit = Int where 0 <= it < 9

test "each failing case is counted in exactly one failure, in whatever order the parsers end" (
  habits: List<Habit>,
  seed: u64,
) {
  var sightings = List<Sighting>()
  for at, habit in habits {
    outcome: Outcome = [Outcome.exited(1), :killed(6), :hung][habit % 3]
    log = ["", "Assertion a failed in {at}", "Assertion b"][habit / 3]
    response = Response.new(outcome, copy log.bytes)
    sightings.push(Sighting { case: case_of(seed, at + 1), address: 1, response })
  }

  var rng = random.new(seed), search = Search.new(:cases(seed, habits.size))
  rng.shuffle(edit sightings)
  for sighting in sightings { search.record(sighting) }

  // Cases belong together by their habit if they have a signature, and else by ending and label.
  var groups = Map<(Int, Label?), List<Case>>()
  for at, habit in habits {
    case = case_of(seed, at + 1)
    is_signed = habit >= 3 and habit % 3 != 2
    key: (Int, Label?) = if is_signed { (habit, none) } else { (habit % 3, case.label) }
    groups.get_or_insert(key, []).push(case)
  }

  expect search.failures().size == groups.size
  for at, cases in groups.values() {
    failure = search.failures()[at]
    expect failure.cases.count == cases.size
    expect failure.cases.valid == cases.count(case => case.label is :valid)
    expect failure.sightings.map(each => each.case.number)
      == cases.first_items(10).map(case => case.number)
  }
}
