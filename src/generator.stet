// Makes each case's descriptor from a seed and its number: a valid one, with up to three mutations.
//
// Saved findings name their cases by seed and number. So any change to what is drawn here or in
// draft.stet, or to the order of the draws, makes those names mean other descriptors.
import random { Rng }
import ./descriptor { Kind, max_depth }
import ./draft { Draft, Record, random_record, random_string, string_of }

pub type CaseNumber = Int where it >= 1, "has to be at least 1"

pub type Mutation =
  | false_length
  | short_body
  | cut_short
  | padding
  | deep_nesting
  | wrong_kind
  | false_count
  | many_children
  | long_string
  | garbled_string

// A descriptor, and the mutations that made it from a valid one.
pub data Mutant { mutations: List<Mutation>, bytes: List<u8> }

// Each case has a random stream of its own, so it doesn't depend on which others were made.
pub fn generate(seed: u64, number: CaseNumber) -> Mutant uses nothing {
  var rng = random.stream(seed, number)
  var outline = Draft.random(edit rng)
  mutations = List.filled_by(pick(edit rng, [0, 1, 1, 1, 1, 1, 2, 2, 3]), _ => {
    pick(edit rng, Mutation.all)
  })

  for mutation in mutations { mutate_records(edit outline, edit rng, mutation) }
  var bytes = outline.encode()
  for mutation in mutations { mutate_bytes(edit bytes, edit rng, mutation) }
  Mutant { mutations, bytes }
}

fn pick<T: Copy>(edit rng: Rng, choices: [T]) -> T { choices[rng.below(choices.size)] }

// Sizes on both sides of the limits that a parser's buffers and counters are likely to have.
const awkward_sizes = [16, 17, 32, 33, 64, 65, 127, 128, 129, 254, 255, 256, 257]

// A NUL, a stray continuation, an overlong NUL, a surrogate, a code point past the last one, a
// byte that UTF-8 never has, and the first bytes of characters that don't end.
const garbage: List<List<u8>> = [
  [0],
  [0],
  [0x80],
  [0xc0, 0x80],
  [0xed, 0xa0, 0x80],
  [0xf4, 0x90, 0x80, 0x80],
  [0xff],
  [0xc3],
  [0xf0, 0x9f],
]

fn mutate_records(edit outline: Draft, edit rng: Rng, mutation: Mutation) {
  at = rng.below(outline.records.size)
  match mutation {
    :false_length => outline.records[at].length = if rng.below(2) == 0 {
      :off_by(pick(edit rng, [-4, -2, -1, 1, 2, 4, 256]))
    } else {
      :fixed(pick(edit rng, [u16(0), 0, 1, 3, 4, 0xff, 0x7fff, 0x8000, 0xffff]))
    }
    :short_body => {
      edit body = outline.records[at].body
      if not body.is_empty() { body.truncate(rng.below(body.size)) }
    }
    :deep_nesting => add_nest(edit outline, edit rng)
    :wrong_kind => outline.records[at].kind = pick(edit rng, [u8(0), 1, 2, 3, 4, 5, 0x80, 0xff])
    :false_count => outline.records[at].count_error = pick(edit rng, [u8(1), 2, 100, 128, 254, 255])
    :many_children => add_crowd(edit outline, edit rng)
    :long_string => outline.records.push(string_of(edit rng, 2, pick(edit rng, awkward_sizes)))
    :garbled_string => garble_string(edit outline, edit rng)
    :cut_short | :padding => {}  // These wait for the bytes.
  }
}

fn mutate_bytes(edit bytes: List<u8>, edit rng: Rng, mutation: Mutation) {
  if mutation is :cut_short and not bytes.is_empty() {
    bytes.truncate(rng.below(bytes.size))
  } else if mutation is :padding {
    for _ in 0..pick(edit rng, [1, 2, 4, 64]) { bytes.push(u8(rng.below(256))) }
  }
}

// Adds functions that are inside each other, down to the deepest level allowed or past it.
fn add_nest(edit outline: Draft, edit rng: Rng) {
  deepest = if rng.below(2) == 0 { max_depth + rng.below(2) } else { pick(edit rng, awkward_sizes) }

  for depth in 2..=deepest {
    outline.records.push(random_record(edit rng, :function, depth))
  }
}

// Adds a function with many endpoints.
fn add_crowd(edit outline: Draft, edit rng: Rng) {
  outline.records.push(random_record(edit rng, :function, 2))
  for _ in 0..pick(edit rng, awkward_sizes) {
    outline.records.push(random_record(edit rng, :endpoint, 3))
  }
}

fn garble_string(edit outline: Draft, edit rng: Rng) {
  if not outline.records.any(is_string) { outline.records.push(random_string(edit rng, 2, 12)) }
  var strings = List<Int>()
  for at, record in outline.records {
    if is_string(record) { strings.push(at) }
  }

  edit string = outline.records[pick(edit rng, strings)]
  at = rng.between(0, string.body.size)
  string.body = concat([string.body[..at], pick(edit rng, garbage), string.body[at..]])
  string.characters += 1
}

fn is_string(record: Record) -> Bool { record.kind == Kind.string.code }
