import ./samples { device, endpoint, function, keyboard, nested, record, string }

test "well-formed descriptors are valid" {
  expect label([8, 0, 1, 0, 0, 0, 0, 0]) == :valid
  expect label(keyboard()) == :valid
  expect label(device([string(""), string("🔌".repeat(255))])) == :valid
  expect label(device([function(List.filled(255, endpoint()))])) == :valid
}

test "a descriptor that is cut short or padded has the wrong length" {
  whole = keyboard()
  size = each(0..whole.size)
  expect label(whole[..size]) == if size < 4 { Label.no_header } else { Label.wrong_length }
  expect label(concat([whole, [0]])) == :wrong_length
}

test "the length is checked before anything else, and doesn't wrap" {
  expect label([9, 0, 77, 77]) == :wrong_length
  expect label(concat([device([]), List.filled(65_536, u8(0))])) == :wrong_length
}

test "an inner record has to fit" {
  expect label(record(1, 0, [1, 2, 3])) == :short_record
  expect label(device([[each(0, 3), 0, 4, 0]])) == :short_record
  expect label(device([function([record(3, 0, [1, 2])])])) == :short_record
  expect label(device([[5, 0, 4, 0]])) == :overrun
  expect label(device([[4, 0, 4]])) == :overrun
}

test "each kind has its place" {
  expect label(device([record(each(0, 5, 255), 0, [])])) == :unknown_kind
  expect label(function([])) == :misplaced
  expect label(device([each(endpoint(), device([]))])) == :misplaced
  expect label(device([function([record(3, 1, concat([[1, 2, 3], string("")]))])])) == :misplaced
}

test "records nest at most eight deep" {
  expect label(device([nested(6, endpoint())])) == :valid
  expect label(device([nested(7, endpoint())])) == :too_deep
  expect label(device([nested(5000, endpoint())])) == :too_deep
}

test "a count has to be right, and doesn't wrap" {
  expect label(record(1, 1, [0, 0, 0, 0])) == :wrong_count
  expect label(device([function([record(3, 1, [1, 2, 3])])])) == :wrong_count
  expect label(device([record(2, 0, concat([[9], List.filled(256, endpoint()).join([])]))]))
    == :wrong_count
}

test "a string is UTF-8 with no NUL, and is counted in characters" {
  expect label(device([record(4, 1, [0xc0, 0x80])])) == :bad_utf8
  expect label(device([record(4, 1, [0xed, 0xa0, 0x80])])) == :bad_utf8
  expect label(device([record(4, 2, [65, 0])])) == :nul_in_string
  expect label(device([record(4, 2, "é".bytes)])) == :wrong_char_count
}

test "any damage gets a label, and damage to the length is never valid" (at: u8, byte: u8) {
  var bytes = keyboard()
  index = Int(at) % bytes.size
  is_length_changed = index < 2 and bytes[index] != byte
  bytes[index] = byte
  expect (label(bytes) is :wrong_length) == is_length_changed
}
