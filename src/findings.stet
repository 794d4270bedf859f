// Turns the search's failures into minimal reproducers.
import ./bus { Bus }
import ./search { Failure, Sighting }
import ./shrinker { Shrinker, Stage }
import ./verdict { Response, judge }

// The shrinker works on one of the failure's sightings. The `flukes` before it didn't repeat.
pub type Finding {
  pub readonly failure: Failure,
  flukes: Size = 0,
  shrinker: Shrinker,
  is_attached: Bool = false,
}
  // What's being shrunk is the failure that the finding reports.
  claim @shrinker.verdict == @failure.verdict
  claim @flukes < @failure.sightings.size
    and @shrinker.failed_on.has(
      (@failure.sightings[@flukes].case.bytes, @failure.sightings[@flukes].response.log)
    )

  // A failure is never said not to repeat while it has another case to try.
  claim if @shrinker.stage is :unrepeatable { @flukes == @failure.sightings.size - 1 }

pub fn Finding.new(failure: Failure) -> Finding {
  Finding { failure, shrinker: shrinker_for(failure, 0) }
}

fn shrinker_for(failure: Failure, position: Size) -> Shrinker {
  Sighting { case, response, .. } = failure.sightings[position]
  Shrinker.new(case.bytes, response)
}

// Takes the parser's response to the shrinker's candidate.
fn Finding.take_response(edit self, response: Response) {
  require not @shrinker.is_done()

  // A case gives way to the very next one, exactly when its last run ends in another way.
  spec is_fluke = (old @shrinker).stage is :confirming
    and judge((old @shrinker).candidate, response) != (old @failure).verdict
  claim @flukes == min(old @flukes + if is_fluke { 1 } else { 0 }, @failure.sightings.size - 1)

  @shrinker.take_response(response)
  if @shrinker.stage is :unrepeatable and @flukes + 1 < @failure.sightings.size {
    @flukes += 1
    @shrinker = shrinker_for(@failure, @flukes)
  }
}

// Shrinks all the findings at once. Each has one attach at a time, so its result doesn't depend on
// timing. A case stays at the address where it failed, since that may matter to the parser.
pub fn shrink_all(edit findings: [Finding], edit bus: Bus) {
  // A shrinker is only ever told how a parser has just ended.
  claim before Shrinker.take_response(_, response) {
    last Bus.wait returned attaches and attaches.any(ended => ended.response == response)
  }

  while findings.any(finding => not finding.shrinker.is_done()) {
    for index, edit finding in findings {
      if finding.is_attached or finding.shrinker.is_done() { continue }
      address = finding.reproducer().sighting.address
      if not bus.has_room_at(address) { continue }
      bus.attach(index, address, finding.shrinker.candidate)
      finding.is_attached = true
    }

    for ended in bus.wait() {
      edit finding = findings[ended.tag]
      finding.take_response(ended.response)
      finding.is_attached = false
    }
  }
}

// What a finding has to show: these bytes, shrunk from the sighting's case as far as `stage` says,
// and what the parser wrote as it failed on them.
pub data Reproducer { sighting: read Sighting, stage: Stage, bytes: [u8], log: [u8] }

pub fn Finding.reproducer(self) -> Reproducer {
  claim if @shrinker.stage is :unrepeatable { result.bytes == @failure.sightings[0].case.bytes }
  claim if @shrinker.stage is not :unrepeatable { result.bytes == @shrinker.smallest }

  // If a failure comes and goes, the cuts that seemed to keep it can't be trusted.
  stage = @shrinker.stage
  if stage is :unrepeatable {
    first = @failure.sightings[0]
    return Reproducer { sighting: first, stage, bytes: first.case.bytes, log: first.response.log }
  }

  sighting = @failure.sightings[@flukes]
  Reproducer { sighting, stage, bytes: @shrinker.smallest, log: @shrinker.log }
}

// Whether the search or the shrinker was told that the parser failed in this way on those bytes, in
// an attach with that log.
pub spec fn Finding.has_failed_on(self, bytes: [u8], log: [u8]) -> Bool {
  first = @failure.sightings[0]
  (bytes == first.case.bytes and log == first.response.log)
    or @shrinker.failed_on.any(run => run.0 == bytes and run.1 == log)
}
