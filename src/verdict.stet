// Decides whether a parser did right by a descriptor.
import ./descriptor { Label }

// How one run of the parser ended.
pub type Outcome = configured | rejected | exited(code: Int) | killed(signal: Int) | hung

// This is EX_DATAERR. It isn't 1, since sanitizers and interpreters exit with that after a crash.
const rejection_code = 65

pub fn Outcome.of_exit_code(code: Int) -> Outcome {
  if code == 0 { :configured } else if code == rejection_code { :rejected } else { :exited(code) }
}

// What came of one attach. `log` is the end of what the parser wrote to standard error.
pub data Response { outcome: Outcome, log: List<u8> }

// Two runs fail in the same way if their verdicts are equal.
pub data Verdict { outcome: Outcome, label: Label }

pub fn judge(bytes: [u8], outcome: Outcome) -> Verdict {
  // The shrinker's claims compare verdicts, so a verdict mustn't blur two ways of failing.
  claim result.outcome == outcome and result.label == descriptor.label(bytes)

  Verdict { outcome, label: descriptor.label(bytes) }
}

pub fn Verdict.is_failure(self) -> Bool {
  // Only two things pass: configuring a valid descriptor, and rejecting an invalid one.
  claim result == (@outcome != if @label is :valid { Outcome.configured } else { Outcome.rejected })

  match @outcome {
    :configured => @label is not :valid
    :rejected => @label is :valid
    :exited(_) | :killed(_) | :hung => true
  }
}

pub fn Verdict.describe(self) -> Text {
  match @outcome {
    :configured => "configured {@label.phrase}"
    :rejected => "rejected {@label.phrase}"
    :exited(code) => "crashed with exit code {code} on {@label.phrase}"
    :killed(signal) => "crashed with signal {signal} on {@label.phrase}"
    :hung => "hung on {@label.phrase}"
  }
}

expect Outcome.of_exit_code(0) == :configured and Outcome.of_exit_code(65) == :rejected
expect Outcome.of_exit_code(1) == :exited(1)
