// Turns the search's failures into minimal reproducers, and saves them.
import codec
import io
import ./bus { Bus }
import ./search { Failure, Sighting }
import ./series { Tally }
import ./shrinker { Shrinker, Stage }
import ./stopwatch { despite_suspension }
import ./verdict { Response, judge }

// The shrinker works on one of the failure's sightings. The `flukes` before it didn't repeat.
pub type Finding {
  failure: Failure,
  flukes: Size = 0,
  shrinker: Shrinker,
  is_attached: Bool = false,
}
  // What's being shrunk is the failure that the finding reports.
  claim @shrinker.verdict == @failure.verdict
  claim @flukes < @failure.sightings.size
    and @shrinker.failed_on.has(
      (@failure.sightings[@flukes].case.bytes, @failure.sightings[@flukes].response.log)
    )

  // A failure is never said not to repeat while it has another case to try.
  claim if @shrinker.stage is :unrepeatable { @flukes == @failure.sightings.size - 1 }

pub fn Finding.new(failure: Failure) -> Finding {
  Finding { failure, shrinker: shrinker_for(failure, 0) }
}

fn shrinker_for(failure: Failure, position: Size) -> Shrinker {
  Sighting { case, response, .. } = failure.sightings[position]
  Shrinker.new(case.bytes, response)
}

// Takes the parser's response to the shrinker's candidate.
fn Finding.take_response(edit self, response: Response) {
  require not @shrinker.is_done()

  // A case gives way to the very next one, exactly when its last run ends in another way.
  spec is_fluke = (old @shrinker).stage is :confirming
    and judge((old @shrinker).candidate, response) != (old @failure).verdict
  claim @flukes == min(old @flukes + if is_fluke { 1 } else { 0 }, @failure.sightings.size - 1)

  @shrinker.take_response(response)
  if @shrinker.stage is :unrepeatable and @flukes + 1 < @failure.sightings.size {
    @flukes += 1
    @shrinker = shrinker_for(@failure, @flukes)
  }
}

// Shrinks all the findings at once. Each has one attach at a time, so its result doesn't depend on
// timing. A case stays at the address where it failed, since that may matter to the parser.
pub fn shrink_all(edit findings: [Finding], edit bus: Bus) {
  // A shrinker is only ever told how a parser has just ended.
  claim before Shrinker.take_response(_, response) {
    last Bus.wait returned attaches and attaches.any(ended => ended.response == response)
  }

  while findings.any(finding => not finding.shrinker.is_done()) {
    for index, edit finding in findings {
      if finding.is_attached or finding.shrinker.is_done() { continue }
      address = finding.reproducer().sighting.address
      if not bus.has_room_at(address) { continue }
      bus.attach(index, address, finding.shrinker.candidate)
      finding.is_attached = true
    }

    for ended in bus.wait() {
      edit finding = findings[ended.tag]
      finding.take_response(ended.response)
      finding.is_attached = false
    }
  }
}

// What a finding has to show: these bytes, shrunk from the sighting's case as far as `stage` says,
// and what the parser wrote as it failed on them.
data Reproducer { sighting: read Sighting, stage: Stage, bytes: [u8], log: [u8] }

fn Finding.reproducer(self) -> Reproducer {
  claim if @shrinker.stage is :unrepeatable { result.bytes == @failure.sightings[0].case.bytes }
  claim if @shrinker.stage is not :unrepeatable { result.bytes == @shrinker.smallest }

  // If a failure comes and goes, the cuts that seemed to keep it can't be trusted.
  stage = @shrinker.stage
  if stage is :unrepeatable {
    first = @failure.sightings[0]
    return Reproducer { sighting: first, stage, bytes: first.case.bytes, log: first.response.log }
  }

  sighting = @failure.sightings[@flukes]
  Reproducer { sighting, stage, bytes: @shrinker.smallest, log: @shrinker.log }
}

fn describe_shrinking(reproducer: Reproducer) -> Text {
  case = reproducer.sighting.case
  original = case.bytes.size.with_noun("byte", "bytes")
  size = reproducer.bytes.size.with_commas()
  match reproducer.stage {
    :minimal if reproducer.bytes == case.bytes => "already minimal at {original}"
    :minimal => "shrunk from {original} to {size}"
    :shrinking | :confirming => "partly shrunk from {original} to {size}"
    :unrepeatable => "left at {original}, since the failure didn't always repeat"
  }
}

pub fn Finding.summary(self) -> Text {
  Failure { verdict, sightings, cases: Tally { count, valid } } = @failure
  reproducer = @reproducer()
  Sighting { case, address, .. } = reproducer.sighting
  var cases = case.series.counted(count)
  if verdict.clue is :signature(_) { cases.add(" ({valid.with_commas()} valid)") }
  which = if case.number == sightings[0].case.number { "first" } else { "such as" }
  shrinking = describe_shrinking(reproducer)
  "FAILED: {verdict.describe()}\n"
    + "  {cases}, {which} {case.series.noun()} {case.number} at address {address}, {shrinking}"
}

fn Finding.note(self) -> Text {
  reproducer = @reproducer()
  Sighting { case, address, .. } = reproducer.sighting
  var note = """
    failure: {@failure.verdict.describe()}
    {case.origin()}
    address: {address}
    reproducer: {describe_shrinking(reproducer)}
    hex: {codec.hex(reproducer.bytes)}

    """

  // The first line doesn't give the label if it has a signature.
  if @failure.verdict.clue is :signature(_) { note.add("label: {case.label.phrase}\n") }
  note
}

// Whether the search or the shrinker was told that the parser failed in this way on those bytes, in
// an attach with that log.
spec fn Finding.has_failed_on(self, bytes: [u8], log: [u8]) -> Bool {
  first = @failure.sightings[0]
  (bytes == first.case.bytes and log == first.response.log)
    or @shrinker.failed_on.any(run => run.0 == bytes and run.1 == log)
}

// Saves the reproducer under the first name that no other has, and beside it its log and a note of
// where it came from. Returns the reproducer's path.
pub fn Finding.save(self, folder: Path) -> Path {
  // However far the shrinking got, the file has bytes on which the parser failed in this way.
  claim before save_unless_taken(_, bytes) {
    bytes == @reproducer().bytes and @has_failed_on(bytes, @reproducer().log)
  }

  // Another reproducer's note and log are left alone.
  claim before Finding.save_note_and_log(_, _, _) { last save_unless_taken returned true }

  Reproducer { sighting, bytes, .. } = @reproducer()
  var name = sighting.case.name(), number = 1
  while not despite_suspension(() => save_unless_taken("{folder}/{name}.bin", bytes)) {
    number += 1
    name = "{sighting.case.name()}-{number}"
  }

  despite_suspension(() => @save_note_and_log(folder, name))
  "{folder}/{name}.bin"
}

fn Finding.save_note_and_log(self, folder: Path, name: Str) {
  claim if succeeds {
    any io.save(_, contents, _) returned _ { contents == @reproducer().log }
  }

  // Each is tried even if the other can't be saved, since it may have an earlier run's to replace.
  io.save("{folder}/{name}.log", @reproducer().log) catch e {
    io.save("{folder}/{name}.txt", @note())
    fail e
  }

  io.save("{folder}/{name}.txt", @note())
}

// Returns whether the file now has these bytes. It's left as it was if it has any others.
fn save_unless_taken(file: Path, bytes: [u8]) -> Bool {
  claim before io.save_new(path, saved, _) { identical(path, file) and saved == bytes }
  claim if succeeds and result {
    io.save_new returned _ or any io.read(_, _) returned earlier { earlier == bytes }
  }

  io.save_new(file, bytes) catch io.Error { reason: :exists, .. } {
    // What can't be read may be another reproducer, and the next name costs nothing.
    is_same = has_contents(file, bytes) catch _ { false }
    if not is_same { return false }

    // Whoever wrote it may not have made it last.
    io.sync(file)
  }

  true
}

fn has_contents(file: Path, bytes: [u8]) -> Bool {
  // Reading a pipe could wait forever, and a file of another size may be huge.
  stat = io.stat(file) else return false
  stat.kind is :file and stat.size == bytes.size and io.read(file) == bytes
}
