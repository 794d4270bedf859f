// Picks the line of a parser's standard error that says which bug it crashed on.

// The most telling come first.
const usual_markers: List<Text> = [
  "Assertion ",
  "panicked at ",
  "SUMMARY: AddressSanitizer",
  "runtime error: ",
  "SUMMARY: ",
]

const overflow = "stack-overflow"
const blanks = ascii_set(" \t\r")
const word_bytes = ascii_set_where(byte => byte is 'a'..='z' | 'A'..='Z' | '0'..='9' | '_')

// Returns none if no line has a marker. Any `markers` take the place of the usual ones.
pub fn signature_of(log: [u8], markers: [List<u8>]) -> Text? uses nothing {
  wanted = if markers.is_empty() {
    usual_markers.map(text => copy text.bytes)
  } else {
    copy markers
  }

  for marker in wanted {
    if log.split('\n').first_where(line => line.contains(marker)) is some(line) {
      return normalize(line)
    }
  }

  none
}

// Leaves out what varies between two runs that meet the same bug, and what isn't safe to print.
fn normalize(line: [u8]) -> Text {
  // A parser can't put a line break or a terminal's escape in a report or a note.
  claim result.bytes.all(byte => 32 <= byte <= 126)

  end = if line.find_bytes(overflow) is some(at) { at + overflow.size } else { line.size }
  kept = line[..end].trim_chars(blanks)

  var text = "", at = 0, number_end: Int? = none
  while at < kept.size {
    // A number after a colon or a plus is a place in the code, which tells two bugs apart.
    // But if that colon follows a number that was left out, the two are parts of a time of day.
    is_place = at > 0 and (kept[at - 1] == '+' or (kept[at - 1] == ':' and number_end != at - 1))
    next = max(kept.skip(at, word_bytes), at + 1)
    if kept[at].is_digit() and not is_place {
      text.push('N')
      number_end = next
    } else {
      for byte in kept[at..next] {
        text.push(if byte is ' '..='~' { byte } else { '?' })
      }
    }

    at = next
  }

  text
}
