// Decides whether a parser did right by a descriptor.
import ./descriptor { Label }
import ./signature { signature_of }

// How one run of the parser ended.
pub type Outcome = configured | rejected | exited(code: Int) | killed(signal: Int) | hung

// This is EX_DATAERR. It isn't 1, since sanitizers and interpreters exit with that after a crash.
const rejection_code = 65

pub fn Outcome.of_exit_code(code: Int) -> Outcome {
  if code == 0 { :configured } else if code == rejection_code { :rejected } else { :exited(code) }
}

// Whether this is a failure on a descriptor with that label, whatever the parser wrote.
pub fn Outcome.is_failure_on(self, label: Label) -> Bool {
  match self {
    :configured => label is not :valid
    :rejected => label is :valid
    :exited(_) | :killed(_) | :hung => true
  }
}

// What came of one attach. `log` is the end of what the parser wrote to standard error.
pub type Response {
  pub readonly outcome: Outcome,
  pub readonly log: List<u8>,
  pub readonly signature: Text?,
}
  // Hangs and wrong answers never have a signature.
  claim @signature is none or @outcome is :exited(_) | :killed(_)

// Any `markers` take the place of the usual ones.
pub fn Response.new(outcome: Outcome, take log: List<u8>, markers: [List<u8>] = []) -> Response {
  claim result.outcome == outcome and result.log == old log

  signature = if outcome is :exited(_) | :killed(_) { signature_of(log, markers) } else { none }
  Response { outcome, log, signature }
}

// What tells apart two runs that end alike. The label only counts if there's no signature.
pub type Clue = signature(Text) | label(Label)

// Two runs fail in the same way if their verdicts are equal.
pub data Verdict { outcome: Outcome, clue: Clue }

// `label` is that of the descriptor that the parser was given.
pub fn Verdict.of(label: Label, response: Response) -> Verdict {
  // The shrinker's claims compare verdicts, so a verdict mustn't blur two ways of failing.
  claim result.outcome == response.outcome
  claim match result.clue {
    :signature(text) => response.signature == text
    :label(kept) => response.signature is none and kept == label
  }

  // Only two things pass: configuring a valid descriptor, and rejecting an invalid one.
  claim result.is_failure()
    == (response.outcome != if label is :valid { Outcome.configured } else { Outcome.rejected })

  clue: Clue = if response.signature is some(text) { :signature(text) } else { :label(label) }
  Verdict { outcome: response.outcome, clue }
}

pub fn judge(bytes: [u8], response: Response) -> Verdict {
  claim result.outcome == response.outcome
  claim response.signature is not none or result.clue == :label(descriptor.label(bytes))

  Verdict.of(descriptor.label(bytes), response)
}

pub fn Verdict.is_failure(self) -> Bool {
  match @clue {
    :signature(_) => true  // Only a crash has one.
    :label(label) => @outcome.is_failure_on(label)
  }
}

pub fn Verdict.describe(self) -> Text {
  ending = match @outcome {
    :configured => "configured"
    :rejected => "rejected"
    :exited(code) => "crashed with exit code {code}"
    :killed(signal) => "crashed with signal {signal}"
    :hung => "hung"
  }

  match @clue {
    :signature(text) => "{ending}: {text}"
    :label(label) if @outcome is :configured | :rejected => "{ending} {label.phrase}"
    :label(label) => "{ending} on {label.phrase}"
  }
}

expect Outcome.of_exit_code(0) == :configured and Outcome.of_exit_code(65) == :rejected
expect Outcome.of_exit_code(1) == :exited(1)
