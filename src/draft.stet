// A descriptor that hasn't been encoded yet. Lengths and counts are worked out as it's encoded, so
// a mutation can change one thing and leave the rest of the descriptor consistent.
import random { Rng }
import ./descriptor { Kind, header_size }

// What a record's length field will say.
pub type Length = honest | off_by(Int) | fixed(u16)

pub data Record {
  depth: Int,
  kind: u8,
  body: List<u8>,  // The fixed fields, or a string's text.
  characters: Int = 0,
  length: Length = :honest,
  count_error: u8 = 0,  // This is added to the true count.
}

// The records are in the order of their bytes, so each is followed by its descendants.
pub data Draft { records: List<Record> }

// Characters of every UTF-8 size, and those that mean something to printf.
const alphabet = "abcxyzABC019 -_%%sn\\éßЖ€語🔌".char_list()

// Returns a valid descriptor.
pub fn Draft.random(edit rng: Rng) -> Draft {
  var draft = Draft { records: [random_record(edit rng, :device, 1)] }
  for _ in 0..rng.between(0, 2) { draft.records.push(random_string(edit rng, 2, 12)) }
  for _ in 0..rng.between(0, 3) { draft.add_function(edit rng, 2) }
  draft
}

fn Draft.add_function(edit self, edit rng: Rng, depth: Int) {
  @records.push(random_record(edit rng, :function, depth))
  for _ in 0..rng.between(0, 3) {
    match rng.below(4) {
      0 => @records.push(random_string(edit rng, depth + 1, 12))
      1 if depth < 4 => @add_function(edit rng, depth + 1)
      else => @records.push(random_record(edit rng, :endpoint, depth + 1))
    }
  }
}

pub fn random_record(edit rng: Rng, kind: Kind, depth: Int) -> Record {
  body = List.filled_by(kind.field_bytes, _ => u8(rng.below(256)))
  Record { depth, kind: kind.code, body }
}

pub fn random_string(edit rng: Rng, depth: Int, max_characters: Size) -> Record {
  string_of(edit rng, depth, rng.between(0, max_characters))
}

pub fn string_of(edit rng: Rng, depth: Int, characters: Int) -> Record {
  var text = ""
  for _ in 0..characters { text.push_char(alphabet[rng.below(alphabet.size)]) }
  Record { depth, kind: Kind.string.code, body: text.into_bytes(), characters }
}

// Returns the position just past the last descendant of the record at `at`.
pub fn Draft.subtree_end(self, at: Int) -> Int {
  var end = at + 1
  while end < @records.size and @records[end].depth > @records[at].depth { end += 1 }
  end
}

// A count or a false length that doesn't fit its field wraps, as it would in a device's firmware.
pub fn Draft.encode(self) -> List<u8> {
  var bytes = List<u8>()
  for at, record in @records {
    subtree = @records[at..@subtree_end(at)]
    size = subtree.sum(part => header_size + part.body.size)
    bytes.put_le16(match record.length {
      :honest => u16(size)
      :off_by(error) => u16.wrap(size + error)
      :fixed(length) => length
    })

    items = record.characters + subtree.count(part => part.depth == record.depth + 1)
    bytes.extend([record.kind, u8.wrap(items) +% record.count_error])
    bytes.extend(record.body)
  }

  bytes
}

test "a draft that isn't mutated is valid" (seed: u64) {
  var rng = random.new(seed)
  expect descriptor.label(Draft.random(edit rng).encode()) == :valid
}
