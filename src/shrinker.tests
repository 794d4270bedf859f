import random
import ./draft { Draft }
import ./generator { generate }
import ./samples { device, endpoint, function, keyboard, nested, record, string }
import ./verdict { Outcome }

fn silent(outcome: Outcome) -> Response { Response.new(outcome, []) }

fn shrink(bytes: [u8], parser: fn([u8]) -> Outcome) -> Shrinker {
  var shrinker = Shrinker.new(bytes, silent(parser(bytes)))
  while not shrinker.is_done() { shrinker.take_response(silent(parser(shrinker.candidate))) }
  shrinker
}

fn crash_if(condition: Bool) -> Outcome {
  if condition { :killed(11) } else { :rejected }
}

test "only the character that matters is left" {
  shrunk = shrink(keyboard(), bytes => crash_if(bytes.contains("é")))
  expect shrunk.smallest == device([string("é")]) and shrunk.stage == :minimal
}

test "a long string and a deep nest shrink to the size that matters" {
  long = device([function([endpoint()]), string("a".repeat(200))])
  expect shrink(long, bytes => crash_if(bytes.contains("a".repeat(33)))).smallest
    == device([string("a".repeat(33))])

  // Seven functions are the least that can put the header of another record at depth 9.
  deep = device([string("x"), nested(250, endpoint())])
  expect shrink(deep, _ => :hung).smallest.size == 8 + 7 * 5 + 4
}

test "a count that has wrapped keeps all its children" {
  endpoints = List.filled(256, endpoint()).join([])
  crowd = record(2, 0, concat([[9], endpoints]))
  shrunk = shrink(device([string("x"), crowd]), bytes => crash_if(bytes.contains(endpoints)))
  expect shrunk.smallest == device([crowd])
}

test "one crash doesn't shrink into another" {
  bytes = device([string("abc"), record(4, 3, ['a', 0xff, 'c'])])

  // A shorter descriptor gets another signal.
  by_signal = shrink(bytes, tried => :killed(if tried.contains("abc") { 11 } else { 6 }))
  expect by_signal.smallest.contains("abc")

  // An empty one gets the same signal, but has another flaw.
  by_label = shrink(bytes, _ => :killed(11)).smallest
  expect label(by_label) == :bad_utf8 and by_label.size == 13
}

test "a failure that doesn't come again isn't called minimal" {
  var shrinker = Shrinker.new(keyboard(), silent(:hung))
  while not shrinker.is_done() { shrinker.take_response(silent(:configured)) }
  expect shrinker.stage == :unrepeatable and shrinker.smallest == keyboard()
}

test "an empty descriptor is already minimal" { expect shrink([], _ => :hung).stage == :minimal }

// A parser whose outcome depends on how often one byte occurs.
fn counting_parser(bytes: [u8], trigger: u8) -> Outcome {
  :exited(min(bytes.count(byte => byte == trigger), 3) + 1)
}

test "a reproducer fails as its case did, and has no byte to spare" (seed: u64, trigger: u8) {
  bytes = generate(seed, 1).bytes
  wanted = judge(bytes, silent(counting_parser(bytes, trigger)))
  smallest = shrink(bytes, tried => counting_parser(tried, trigger)).smallest
  expect judge(smallest, silent(counting_parser(smallest, trigger))) == wanted
  for at in 0..smallest.size {
    shorter = concat([smallest[..at], smallest[at + 1..]])
    expect judge(shorter, silent(counting_parser(shorter, trigger))) != wanted
  }
}

test "a descriptor isn't called minimal until removing each of its bytes has been tried" {
  bytes = concat([keyboard(), [7, 8]])
  at = each(0..bytes.size)
  shorter = concat([bytes[..at], bytes[at + 1..]])
  smallest = shrink(bytes, tried => crash_if(tried == bytes or tried == shorter)).smallest
  expect smallest == if label(shorter) == label(bytes) { shorter } else { bytes }
}

// Returns how many of a shrinking's attempts hang, and so cost a whole timeout each.
fn count_hangs(bytes: [u8], hangs: fn([u8]) -> Bool) -> Int {
  var count = 0
  _ = shrink(bytes, tried => {
    if not hangs(tried) { return :rejected }
    count += 1
    :hung
  })

  count
}

test "a hang on two characters of a long descriptor is shrunk in a few timeouts" {
  expect count_hangs(generate(1, 126).bytes, bytes => bytes.count(byte => byte == '%') >= 2) <= 30
}

test "however long a case is, a hang that needs two of its bytes is shrunk in a minute's timeouts" {
  trigger: u8 = each('%', 0)
  for number in 1..=250 {
    bytes = generate(1, number).bytes
    if bytes.count(byte => byte == trigger) < 2 { continue }
    expect count_hangs(bytes, tried => tried.count(byte => byte == trigger) >= 2) <= 60
  }
}

test "a failure that needs many scattered bytes doesn't make the shrinker start over for each" {
  bytes = generate(1, each(75, 126, 231)).bytes
  var attempts = 0
  _ = shrink(bytes, tried => {
    attempts += 1
    crash_if(tried.count(byte => byte == 3) >= 100)
  })

  expect attempts <= 2 * bytes.size
}

test "a level of nesting is removed even if it holds several records that matter" {
  bytes = device([function([string("first"), string("second")])])
  shrunk = shrink(bytes, tried => crash_if(tried.contains("first") and tried.contains("second")))
  expect shrunk.smallest == device([string("first"), string("second")])
}

type Removal = whole_record | level | character

// Makes one of the removals that define "minimal" in NOTES.md, without any of the cuts' code.
fn without(outline: Draft, removal: Removal, at: Int) -> Draft {
  var records = copy outline.records
  end = outline.subtree_end(at)
  match removal {
    :whole_record => records.remove_range(at, end)
    :level => {
      for edit inner in records[at + 1..end] { inner.depth -= 1 }
      _ = records.remove(at)
    }
    :character => if records[at].characters > 0 {
      (_, size) = records[at].body.decode_char(0) else panic("the string is valid")
      records[at].body.remove_range(0, size)
      records[at].characters -= 1
    }
  }

  Draft { records }
}

test "a descriptor isn't called minimal if a record, a level or a character can go" (
  seed: u64,
  removal: Removal,
) {
  var rng = random.new(seed)
  outline = Draft.random(edit rng)
  bytes = outline.encode()
  for at in 1..outline.records.size {
    smaller = without(outline, removal, at).encode()
    if label(smaller) is not :valid { continue }
    expect shrink(bytes, tried => crash_if(tried == bytes or tried == smaller)).smallest == smaller
  }
}

test "a descriptor isn't called minimal until every cut that keeps its label has been tried" {
  // With a false length outside and true ones inside, the last cut of a round is like no other.
  var bytes = device([string("é"), function([endpoint()])])
  bytes[0] += each(0, 100)
  cuts = Cuts.of(bytes)
  proposals = List.filled_by(cuts.count(), index => cuts.apply(index))
  var shrinker = Shrinker.new(bytes, silent(:hung)), tried = Set<List<u8>>()
  while shrinker.stage is :shrinking {
    tried.add(shrinker.candidate)
    shrinker.take_response(silent(:rejected))
  }

  expect tried == Set.of(proposals.filter(smaller => label(smaller) == label(bytes)))
}

test "a reproducer keeps its case's signature, or its lack of one, and its label" {
  bytes = device([string("abc"), record(4, 3, ['a', 0xff, 'c'])])
  logs = ["", "p.c:1: Assertion failed", "p.c:2: Assertion failed"]
  (with_abc, without_abc) = (each(0..3), each(0..3))
  var shrinker = Shrinker.new(bytes, Response.new(:exited(1), copy logs[with_abc].bytes))
  while not shrinker.is_done() {
    log = logs[if shrinker.candidate.contains("abc") { with_abc } else { without_abc }]
    shrinker.take_response(Response.new(:exited(1), copy log.bytes))
  }

  expect shrinker.stage == :minimal and label(shrinker.smallest) == :bad_utf8
  expect shrinker.smallest.contains("abc") == (with_abc != without_abc)
  expect shrinker.log == logs[with_abc].bytes
}
