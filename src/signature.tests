fn of(log: Str, markers: [Str] = []) -> Text? {
  signature_of(log.bytes, markers.map(marker => copy marker.bytes))
}

expect of("(812) panicked at utf8.rs:7:12: 0x1f") == "(N) panicked at utf8.rs:7:12: N"
expect of("") is none and of("Assertion\n failed\nsummary: none") is none

test "the first marker that any line has picks the first line that has it" {
  lines = [
    "Assertion a",
    "panicked at b",
    "SUMMARY: AddressSanitizer",
    "runtime error: d",
    "SUMMARY: e",
  ]
  rank = each(0..5)
  log = lines[rank..].reversed().map(line => "{line}\n{line} again\n").join("")
  expect of(log) == lines[rank]
}

test "markers replace the usual ones, and their order counts" {
  log = "Assertion failed\n#0 in memcpy\n#1 in parse_string\n#2 in parse_record"
  expect of(log, [" in parse_", " in memcpy"]) == "#N in parse_string"
  expect of(log, ["absent", " in memcpy", " in parse_"]) == "#N in memcpy"
  expect of(log, ["absent"]) is none and of(log, ["failed\n#0"]) is none
}

test "a marker is looked for before the line is changed" {
  expect of("stack-overflow at 12\tin é", ["12\tin é"]) == "stack-overflow"
  expect of("a\n \t\r\nb", [" "]) == ""
}

test "each step changes only what it says" {
  expect of("SUMMARY: stack-overflow p.c:9 stack-overflow") == "SUMMARY: stack-overflow"
  expect of("SUMMARY: 9stack-overflowing") == "SUMMARY: N-overflow"
  expect of(" \t\rAssertion \ta\rb é~ \r\t") == "Assertion ?a?b ??~"
  expect of("7 Assertion a1 _2 3_b (p+0x1a) :4 : 5 -6.7 é8")
    == "N Assertion a1 _2 N (p+0x1a) :4 : N -N.N ??N"
  expect signature_of([0x0c, 'x', 0x7f, 0xff, 0, 0x0b], [['x']]) == "?x????"
}

test "a number after a colon is only left out if the word before that colon was" {
  expect of("2027-01-07T15:57:20.123+01:00 Assertion 3.c:12:5 x1:2 so.6+0x1f")
    == "N-N-N:N:N.N+01:00 Assertion N.c:12:5 x1:2 so.N+0x1f"
  expect of("Assertion 9::4 N:5 7:a:8 [:40] [5:3]") == "Assertion N::4 N:5 N:a:8 [:40] [N:N]"
}

// Takes the four steps that NOTES.md gives for a signature one after another, a byte at a time.
fn normalize_plainly(line: [u8]) -> List<u8> {
  var bytes = List<u8>()
  for byte in line {
    if not bytes.ends_with("stack-overflow") { bytes.push(byte) }
  }

  while bytes.first() is some(' ' | '\t' | '\r') { _ = bytes.remove(0) }
  while bytes.last() is some(' ' | '\t' | '\r') { _ = bytes.pop() }
  for edit byte in bytes {
    if byte < 32 or byte > 126 { byte = '?' }
  }

  var result = List<u8>(), before: u8 = ' ', is_in_number = false
  var is_after_number_and_colon = false
  for byte in bytes {
    is_free = not is_in_word(before) and before != ':' and before != '+'
    if byte.is_digit() and (is_free or is_after_number_and_colon) {
      is_in_number = true
      result.push('N')
    }

    is_after_number_and_colon = is_in_number and byte == ':'
    if not is_in_word(byte) { is_in_number = false }
    if not is_in_number { result.push(byte) }
    before = byte
  }

  result
}

fn is_in_word(byte: u8) -> Bool { byte.is_letter() or byte.is_digit() or byte == '_' }

const phrases = ["stack-overflow", " ", "\t", "\r", ":", "+", "_", "0", "9", "x", "Z", "-"]

type Piece = phrase(u8) | byte(u8)

test "any line is changed as the four steps say" (pieces: List<Piece>) {
  var line = List<u8>()
  for piece in pieces {
    match piece {
      :phrase(number) => line.extend(phrases[Int(number) % phrases.size])
      :byte(byte) => line.push(byte)
    }
  }

  expect normalize(line).bytes == normalize_plainly(line)
}

test "when a crash happened doesn't change its signature, but where it happened does" (
  moments: [u32; 2],
  places: [(u8, u8); 2],
) {
  (before, after) = each(("", " "), ("[", "] "), ("2027-01-07T", "Z "), ("Jan 7 ", ".250: "))
  signatures = List.filled_by(2, at => {
    seconds = Int(moments[at])
    time = [seconds / 3600 % 24, seconds / 60 % 60, seconds % 60].map(part => part.zero_pad(2))
    (line, column) = places[at]
    of("{before}{time.join(":")}{after}Assertion failed at p.c:{line}:{column}")
  })

  expect (signatures[0] == signatures[1]) == (places[0] == places[1])
}
