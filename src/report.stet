// Puts a finding into words, for the run's report and for the note beside its reproducer.
import codec
import ./findings { Finding, Reproducer }
import ./search { Failure, Sighting }
import ./series { Tally }

pub fn summary(finding: Finding) -> Text {
  Failure { verdict, sightings, cases: Tally { count, valid } } = finding.failure
  reproducer = finding.reproducer()
  Sighting { case, address, .. } = reproducer.sighting
  var cases = case.series.counted(count)
  if verdict.clue is :signature(_) { cases.add(" ({valid.with_commas()} valid)") }
  which = if case.number == sightings[0].case.number { "first" } else { "such as" }
  shrinking = describe_shrinking(reproducer)
  "FAILED: {verdict.describe()}\n"
    + "  {cases}, {which} {case.series.noun()} {case.number} at address {address}, {shrinking}"
}

pub fn note(finding: Finding) -> Text {
  reproducer = finding.reproducer()
  Sighting { case, address, .. } = reproducer.sighting
  var note = """
    failure: {finding.failure.verdict.describe()}
    {case.origin()}
    address: {address}
    reproducer: {describe_shrinking(reproducer)}
    hex: {codec.hex(reproducer.bytes)}

    """

  // The first line doesn't give the label if it has a signature.
  if finding.failure.verdict.clue is :signature(_) { note.add("label: {case.label.phrase}\n") }
  note
}

fn describe_shrinking(reproducer: Reproducer) -> Text {
  case = reproducer.sighting.case
  original = case.bytes.size.with_noun("byte", "bytes")
  size = reproducer.bytes.size.with_commas()
  match reproducer.stage {
    :minimal if reproducer.bytes == case.bytes => "already minimal at {original}"
    :minimal => "shrunk from {original} to {size}"
    :shrinking | :confirming => "partly shrunk from {original} to {size}"
    :unrepeatable => "left at {original}, since the failure didn't always repeat"
  }
}
