import codec
import sha256
import ./descriptor { Label }
import ./series { Case, case_of }

fn first_cases(seed: u64, count: Size) -> List<Case> {
  List.filled_by(count, index => case_of(seed, index + 1))
}

fn digest(cases: [Case]) -> Text {
  codec.hex(sha256.sha256(cases.map(case => case.bytes).join([]))[..8])
}

// Saved findings rely on these digests. If one changes, mend the generator and not the digest.
test "a seed gives the descriptors that it always has" {
  expect digest(first_cases(1, 500)) == "27ffb90c0e5ba9b7"
  expect digest(first_cases(0, 50)) == "9dc0a85794a65443"
  expect digest(first_cases(0x9e37_79b9_7f4a_7c15, 50)) == "10f2c736aec4ba52"
  expect digest(first_cases(u64.max_value(), 50)) == "e631726d5ee07cd4"
}

test "each bit of a seed and of a number has the effect that it always has" {
  expect digest(List.filled_by(64, bit => case_of(u64(1) << bit, 1))) == "dbf495596e6e86a1"
  expect digest(List.filled_by(63, bit => case_of(1, 1 << bit))) == "26fa155ebd11f84a"
}

test "a case is the same whatever was generated before it" (seed: u64, number: CaseNumber) {
  first = generate(seed, number)
  _ = generate(seed +% 1, number)
  expect generate(seed, number).bytes == first.bytes
}

test "other seeds and other numbers give other descriptors" {
  cases = first_cases(1, 100) + first_cases(2, 100)
  expect Set.of(cases.map(case => case.bytes)).size >= 195
}

test "a label agrees with the length field" (seed: u64, number: CaseNumber) {
  case = case_of(seed, number)
  is_length_right = case.bytes.size >= 4 and case.bytes.le16(0) == u16.of(case.bytes.size)
  expect is_length_right == (case.label is not :no_header | :wrong_length)
  if case.mutations.is_empty() { expect case.label == :valid }
}

test "a thousand cases have every label, and most of them are malformed" {
  cases = first_cases(1, 1000)
  for label in Label.all { expect cases.any(case => case.label == label) }
  expect 150 <= cases.count(case => case.label is :valid) <= 400
}

test "each mutation can make a descriptor invalid by itself" {
  cases = first_cases(1, 1000)
  for mutation in Mutation.all {
    expect cases.any(case => case.mutations == [mutation] and case.label is not :valid)
  }
}
