// The parsers that tests of several topics run, and the parts that other parsers are made of.
import codec
import sha256
import tasks
import unix { Stderr }
import server/scenarios { read_file_bytes }
import ../checks
import ../descriptor
import ../generator { CaseNumber, generate }
import ./results { log_of }

// A test gives one of these names to --parser.
type StockParser =
  | correct
  | rejects_all
  | configures_all
  | ignores_length
  | crashes_or_hangs
  | sanitized

pub fn play_stock_parser(name: Str, bytes: [u8]) -> u8 {
  parser = StockParser.from_name(name) else panic("there is no parser named {name}")
  match (parser, descriptor.label(bytes)) {
    (:rejects_all, _) => 65
    (:configures_all, _) => {
      say(remark(bytes))
      0
    }
    (:ignores_length, :wrong_length) => 0
    (:crashes_or_hangs, :bad_utf8) => 70
    (:crashes_or_hangs, :too_deep) => hang()
    (:sanitized, _) if bytes.size >= 12 => overflow(bytes)
    (:correct | :ignores_length | :crashes_or_hangs | :sanitized, _) => right_answer(bytes)
  }
}

// Always exits with 1, but has three bugs, and is silent on one. Its copies overtake each other.
fn overflow(bytes: [u8]) -> u8 {
  say(remark(bytes))
  _ = tasks.sleep(10ms * (1 + bytes.sum(byte => Int(byte)) % 7))
  if bytes.size >= 40 {
    say("SUMMARY: AddressSanitizer: SEGV p.c:{if bytes.size >= 100 { 61 } else { 34 }}")
  }

  1
}

pub fn case_bytes(seed: u64, number: CaseNumber) -> List<u8> { generate(seed, number).bytes }

pub fn check_bytes(number: Int) -> List<u8> { checks.descriptors[number - 1] }

pub fn right_answer(bytes: [u8]) -> u8 {
  if descriptor.label(bytes) is :valid { 0 } else { 65 }
}

// Makes its remark, and crashes with 70 on just that descriptor, so no cut of it does.
pub fn crash_only_on(target: [u8], bytes: [u8]) -> u8 {
  say(remark(bytes))
  if bytes == target { 70 } else { right_answer(bytes) }
}

pub fn hang() -> u8 {
  _ = tasks.sleep(24h)
  0
}

// Returns the address that the running parser was given.
pub fn own_address() -> Text { "{Env.args()[0]}" }

pub fn say(text: Str) {
  while Stderr.write(text.bytes) is not :done {}  // A simulation fails the parser's writes too.
}

// What some parsers write first. No two descriptors share one.
pub fn remark(bytes: [u8]) -> Text { "read {digest(bytes)}\r\n" }

// Checks that a reproducer's log is the remark on that very reproducer.
pub fn expect_log_is_of(file: Str) {
  bytes = read_file_bytes(file) else panic("{file} wasn't saved")
  expect log_of(file) == remark(bytes)
}

pub fn digest(bytes: [u8]) -> Text { codec.hex(sha256.sha256(bytes)) }
