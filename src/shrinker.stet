// Shrinks one failing descriptor. It runs nothing itself: its owner runs the parser on `candidate`
// and reports the response, until the shrinker is done.
import ./cuts { Cuts }
import ./descriptor { Label, label }
import ./verdict { Response, Verdict, judge }

// Once no cut helps, the smallest descriptor is run again. If it then fails in the same way it is
// `minimal`. Otherwise the failure is `unrepeatable`, and may have been the machine's doing.
pub type Stage = shrinking | confirming | minimal | unrepeatable

pub type Shrinker {
  pub readonly verdict: Verdict,
  // The case keeps its label, even where the verdict has a signature in its place.
  pub readonly label: Label,
  pub readonly smallest: List<u8>,
  // What the parser wrote when it last failed on `smallest`.
  pub readonly log: List<u8>,
  pub readonly candidate: List<u8>,
  pub readonly stage: Stage,
  // Each descriptor on which the parser was reported to fail with this verdict, and that run's log.
  pub readonly failed_on: ProofOnly<List<(List<u8>, List<u8>)>>,
  proposer: Proposer,
}
  claim @failed_on.has((@smallest, @log))
  claim label(@smallest) == @label and label(@candidate) == @label
  claim if @stage is :shrinking {
    @candidate.size < @smallest.size
  } else {
    @candidate == @smallest
  }

// Starts from a descriptor on which the parser has failed with this response.
pub fn Shrinker.new(bytes: [u8], response: Response) -> Shrinker {
  claim result.smallest == bytes and result.verdict == judge(bytes, response)
  claim result.failed_on.size == 1 and result.failed_on[0].0 == bytes
  claim result.log == response.log and result.failed_on[0].1 == response.log
  claim not result.is_done()

  var proposer = Proposer { cuts: Cuts.of(bytes) }
  (stage, candidate) = proposer.next_step(bytes)
  Shrinker {
    verdict: judge(bytes, response),
    label: label(bytes),
    smallest: bytes,
    log: response.log,
    candidate,
    stage,
    failed_on: proof_only([(copy bytes, response.log)]),
    proposer,
  }
}

pub fn Shrinker.is_done(self) -> Bool { @stage is :minimal | :unrepeatable }

// Takes the parser's response to `candidate`.
pub fn Shrinker.take_response(edit self, response: Response) {
  require not @is_done()

  // A descriptor takes the place of the smallest exactly when it fails in the same way.
  claim @verdict == old @verdict and @label == old @label
  claim @smallest
    == if judge(old @candidate, response) == @verdict { old @candidate } else { old @smallest }

  // A reproducer is only called minimal when the parser has just failed in that way on it.
  claim if @stage is :minimal {
    @smallest == old @candidate and judge(@candidate, response) == @verdict
  }

  // That last run alone decides whether the failure repeats.
  claim @is_done() == (old @stage is :confirming)
  claim if @stage is :unrepeatable { judge(@candidate, response) != @verdict }

  claim @failed_on
    == if judge(old @candidate, response) == @verdict {
      old @failed_on + [(old @candidate, response.log)]
    } else {
      old @failed_on
    }

  is_same = judge(@candidate, response) == @verdict
  if is_same {
    @failed_on = proof_only(@failed_on + [(@candidate, response.log)])
    @log = response.log
  }

  if @stage is :confirming {
    @stage = if is_same { :minimal } else { :unrepeatable }
    return
  }

  if is_same {
    @smallest = @candidate
    @proposer.move_to(@smallest)
  }

  (@stage, @candidate) = @proposer.next_step(@smallest)
}

// Goes round the cuts of the smallest descriptor. After a success it carries on with cuts of the
// same size and place, since those before have just failed. It stops after a whole round of
// failures.
type Proposer {
  cuts: Cuts,
  position: Size = 0,
  misses: Size = 0,
  seen: Set<List<u8>> = Set(),  // Many cuts give the same bytes.
}

fn Proposer.move_to(edit self, smallest: [u8]) {
  cuts = Cuts.of(smallest)
  self = Proposer { position: cuts.position_like(@cuts, @position), cuts }
}

fn Proposer.next_step(edit self, smallest: [u8]) -> (Stage, List<u8>) {
  claim label(result.1) == label(smallest)
  claim (result.0 is :shrinking and result.1.size < smallest.size)
    or (result.0 is :confirming and result.1 == smallest)

  wanted = label(smallest)
  while @misses < @cuts.count() {
    if @position >= @cuts.count() { @position = 0 }
    bytes = @cuts.apply(@position)
    if bytes.size < smallest.size and label(bytes) == wanted and @seen.add(bytes) {
      return (:shrinking, bytes)
    }

    @position += 1
    @misses += 1
  }

  (:confirming, copy smallest)
}
