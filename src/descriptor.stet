// The bus's descriptor format, and the check that labels a descriptor valid or invalid.
//
// A descriptor is one device record. Every record has a header, then its fixed fields, and then its
// items, which are records, or in a string are characters. README.md has the whole format.

// A header is the record's whole length (two bytes, low one first), its kind and its item count.
pub const header_size = 4
pub const kind_offset = 2
pub const count_offset = 3

// How deeply records may nest. The device is at depth 1.
pub const max_depth = 8

pub table Kind | code: u8 | field_bytes: Size {
  device       | 1        | 4
  function     | 2        | 1
  endpoint     | 3        | 3
  string       | 4        | 0
}

pub fn Kind.from_code(code: u8) -> Kind? { Kind.all.first_where(kind => kind.code == code) }

// A parent of none stands for the top of the descriptor.
table may_hold(parent: Kind?, child: Kind) -> Bool {
  none            | :device                           => true
  some(:device)   | :function or :string              => true
  some(:function) | :function or :endpoint or :string => true
  _               | _                                 => false
}

// Every label but `valid` names the first flaw that a reader meets.
pub table Label    | phrase: Str {
  valid            | "a valid descriptor"
  no_header        | "a descriptor that is shorter than a header"
  wrong_length     | "a descriptor whose declared length isn't its byte count"
  short_record     | "a descriptor with a record that is too short for its header and fields"
  overrun          | "a descriptor with a record that runs past the end of its parent"
  unknown_kind     | "a descriptor with a record of an unknown kind"
  misplaced        | "a descriptor with a record where its kind may not be"
  too_deep         | "a descriptor whose records nest too deeply"
  wrong_count      | "a descriptor with a wrong count of children"
  bad_utf8         | "a descriptor with a string that isn't UTF-8"
  nul_in_string    | "a descriptor with a NUL in a string"
  wrong_char_count | "a descriptor with a wrong count of characters"
}

// Judges the bytes alone, and not the mutations that made them, since those may cancel out.
pub fn label(bytes: [u8]) -> Label uses nothing {
  claim (result is :no_header) == (bytes.size < 4)
  claim (result is :wrong_length)
    == (bytes.size >= 4 and Int(bytes[0]) + 256 * Int(bytes[1]) != bytes.size)

  // A parser is never expected to accept a descriptor that lies about its length.
  claim if result is :valid { bytes.le16(0) is some(declared) and declared == bytes.size }

  if bytes.size < header_size { return :no_header }
  if declared_length(bytes, 0) != bytes.size { return :wrong_length }
  label_record(bytes, none, 1)
}

// Returns the length field of the record that starts at `at`.
pub fn declared_length(bytes: [u8], at: Int) -> Size {
  require 0 <= at <= bytes.size - header_size

  Int(bytes[at]) + 256 * Int(bytes[at + 1])
}

fn label_record(record: [u8], parent: Kind?, depth: Int) -> Label {
  require record.size >= header_size
  claim result is not :no_header | :wrong_length

  if depth > max_depth { return :too_deep }
  kind = Kind.from_code(record[kind_offset]) else return :unknown_kind
  if not may_hold(parent, kind) { return :misplaced }
  if record.size < header_size + kind.field_bytes { return :short_record }

  var rest = record[header_size + kind.field_bytes..], children = 0
  if kind is :string { return label_string(rest, record[count_offset]) }
  while not rest.is_empty() {
    if rest.size < header_size { return :overrun }
    length = declared_length(rest, 0)
    if length < header_size { return :short_record }
    if length > rest.size { return :overrun }

    child = label_record(rest[..length], kind, depth + 1)
    if child is not :valid { return child }
    rest = rest[length..]
    children += 1
  }

  if children == record[count_offset] { :valid } else { :wrong_count }
}

fn label_string(bytes: [u8], count: u8) -> Label {
  text = bytes.utf8() else return :bad_utf8
  if bytes.has(0) { return :nul_in_string }
  if text.char_count() == count { :valid } else { :wrong_char_count }
}
