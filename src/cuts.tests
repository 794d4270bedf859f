import ./generator { CaseNumber, generate }
import ./samples { device, endpoint, function, nested, record, string }

fn proposals(bytes: [u8]) -> List<List<u8>> {
  cuts = Cuts.of(bytes)
  List.filled_by(cuts.count(), index => cuts.apply(index))
}

test "a record or a character is cut with its lengths and its count corrected" {
  smaller = proposals(device([string("aéz"), function([endpoint(), string("")])]))
  expect smaller.has(device([]))
  expect smaller.has(device([string("aéz"), function([string("")])]))
  expect smaller.has(device([string("az"), function([endpoint(), string("")])]))
}

test "a record takes the place of those around it" {
  smaller = proposals(device([nested(5, string("a"))]))
  expect smaller.has(device([nested(4, string("a"))]))
  expect smaller.has(device([nested(1, string("a"))]))
}

test "a false length is kept, or kept as far off" {
  smaller = proposals(device([[9, 0, 4, 2, 'a', 'b']]))
  expect smaller.has(device([[9, 0, 4, 1, 'a']])) and smaller.has(device([[8, 0, 4, 1, 'a']]))
}

test "a false count is kept, or kept as far off" {
  smaller = proposals(device([record(4, 9, "ab".bytes)]))
  expect smaller.has(device([record(4, 9, "a".bytes)]))
  expect smaller.has(device([record(4, 8, "a".bytes)]))
}

test "every cut of any bytes is smaller" (bytes: List<u8>) {
  expect proposals(bytes).all(smaller => smaller.size < bytes.size)
}

test "a cut of a generated descriptor is smaller" (seed: u64, number: CaseNumber, which: u32) {
  bytes = generate(seed, number).bytes
  cuts = Cuts.of(bytes)
  if not bytes.is_empty() {
    expect cuts.apply(Int(which) % cuts.count()).size < bytes.size
  }
}
