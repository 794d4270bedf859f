import codec
import io
import system { FakeDisk }
import ./generator { generate }
import ./saving
import ./series { Tally, case_of }
import ./verdict { Outcome, judge }

with Fs, Disk, FileInfo, FileControl = FakeDisk.new()

fn saying(log: Str, outcome: Outcome) -> Response { Response.new(outcome, copy log.bytes) }

const crash = saying("a crash", :killed(11))
const rejection = saying("a rejection", :rejected)

fn crash_on_case_1(seed: u64) -> Finding {
  case = case_of(seed, 1)
  response = saying("the search", crash.outcome)
  sightings: List<Sighting> = [Sighting { case, address: 3, response }]
  valid = if case.label is :valid { 1 } else { 0 }
  cases = Tally { count: 1, valid }
  Finding.new(Failure { verdict: judge(case.bytes, response), sightings, cases })
}

// Saves the finding, and returns the reproducer and the note that are then on the disk.
fn saved(finding: Finding) -> (List<u8>, Text) {
  io.make_folders("out")
  :cases(seed, _) = finding.reproducer().sighting.case.series else panic("it's a seed's case")
  bytes = io.read(saving.save(finding, "out"))
  (bytes, io.read_text("out/seed-{seed}-case-1.txt"))
}

test "wherever shrinking stops, the parser has failed on what's saved, and wrote that log" (
  seed: u64,
  crashes: List<Bool>,
) {
  var finding = crash_on_case_1(seed)
  original = generate(seed, 1).bytes
  var last_crash = copy original, last_log = "the search", is_unrepeatable = false
  for at, has_crashed in crashes {
    if finding.shrinker.is_done() { break }
    tried = copy finding.shrinker.candidate
    is_unrepeatable = tried == last_crash and not has_crashed
    if has_crashed { (last_crash, last_log) = (tried, "attach {at}") }
    finding.take_response(
      saying("attach {at}", if has_crashed { crash.outcome } else { :rejected })
    )
  }

  (bytes, note) = saved(finding)
  expect bytes == if is_unrepeatable { original } else { last_crash }
  expect note.ends_with("hex: {codec.hex(bytes)}\n")
  expect io.read_text("out/seed-{seed}-case-1.log")
    == if is_unrepeatable { "the search" } else { last_log }
}

test "a finding that is cut off keeps its last crash, and not the cut that was being tried" {
  var finding = crash_on_case_1(4)
  finding.take_response(rejection)
  crashed = copy finding.shrinker.candidate
  finding.take_response(crash)
  expect finding.shrinker.candidate != crashed

  (bytes, note) = saved(finding)
  expect bytes == crashed
  expect note.contains("partly shrunk from {generate(4, 1).bytes.size} bytes to {crashed.size}\n")
}

test "a reproducer that was already there outlasts a power loss too" {
  finding = crash_on_case_1(4)
  io.make_folders("out")
  io.save("out/seed-4-case-1.bin", finding.reproducer().bytes, durable: false)
  file = saving.save(finding, "out")
  Disk.restart(each(0..9))
  expect file.display() == "out/seed-4-case-1.bin" and io.read(file) == finding.reproducer().bytes
}

test "a failure that stops repeating is saved whole, even after a cut seemed to keep it" {
  var finding = crash_on_case_1(4)
  original = generate(4, 1).bytes
  finding.take_response(crash)
  while not finding.shrinker.is_done() { finding.take_response(rejection) }
  expect finding.shrinker.smallest.size < original.size

  expect saved(finding)
    == (
      original,
      """
        failure: crashed with signal 11 on a valid descriptor
        seed: 4
        case: 1
        mutations: none
        address: 3
        reproducer: left at {original.size} bytes, since the failure didn't always repeat
        hex: {codec.hex(original)}

        """,
    )
}
