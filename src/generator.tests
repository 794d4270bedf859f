import codec
import sha256

fn first_cases(seed: u64, count: Size) -> List<Case> {
  List.filled_by(count, index => generate(seed, index + 1))
}

test "a seed gives the descriptors that it always has" {
  digest = sha256.sha256(first_cases(1, 500).map(case => case.bytes).join([]))
  expect codec.hex(digest[..8]) == "27ffb90c0e5ba9b7"
}

test "a case is the same whatever was generated before it" (seed: u64, number: CaseNumber) {
  first = generate(seed, number)
  _ = generate(seed +% 1, number)
  expect generate(seed, number).bytes == first.bytes
}

test "other seeds and other numbers give other descriptors" {
  cases = first_cases(1, 100) + first_cases(2, 100)
  expect Set.of(cases.map(case => case.bytes)).size >= 195
}

test "a label agrees with the length field" (seed: u64, number: CaseNumber) {
  case = generate(seed, number)
  is_length_right = case.bytes.size >= 4 and case.bytes.le16(0) == u16.of(case.bytes.size)
  expect is_length_right == (case.label is not :no_header | :wrong_length)
  if case.mutations.is_empty() { expect case.label == :valid }
}

test "a thousand cases have every label, and most of them are malformed" {
  cases = first_cases(1, 1000)
  for label in Label.all { expect cases.any(case => case.label == label) }
  expect 150 <= cases.count(case => case.label is :valid) <= 400
}

test "each mutation can make a descriptor invalid by itself" {
  cases = first_cases(1, 1000)
  for mutation in Mutation.all {
    expect cases.any(case => case.mutations == [mutation] and case.label is not :valid)
  }
}
