// What a run tries: a seed's cases, and then the checks. A check is a Case too, since the same
// rules hold for it, and only this module tells the two apart.
import ./checks
import ./descriptor { Label }
import ./generator { CaseNumber, Mutant, Mutation, generate }

pub type Series = cases(seed: u64, count: Int) | checks

pub type Case {
  pub readonly series: Series,
  pub readonly number: CaseNumber,
  pub readonly mutations: List<Mutation>,
  pub readonly bytes: List<u8>,
  pub readonly label: Label,
}
  // The label is that of the finished bytes, so it has passed the length check.
  claim @label == descriptor.label(@bytes)

// `count` cases, of which `valid` are valid.
pub data Tally { count: Int = 0, valid: Int = 0 }

pub fn Tally.add(edit self, label: Label) {
  @count += 1
  if label is :valid { @valid += 1 }
}

// Its cases are numbered from 1 to this.
pub fn Series.size(self) -> Int {
  match self {
    :cases(_, count) => count
    :checks => checks.descriptors.size
  }
}

pub fn Series.case(self, number: CaseNumber) -> Case uses nothing {
  // A finding is saved under these, so they have to be the ones that make its descriptor again.
  claim result.series == self and result.number == number
  claim match self {
    :cases(seed, _) => generate(seed, number)
      == Mutant { mutations: result.mutations, bytes: result.bytes }
    :checks => result.bytes == checks.descriptors[number - 1]
  }

  made = match self {
    :cases(seed, _) => generate(seed, number)
    :checks => Mutant { mutations: [], bytes: checks.descriptors[number - 1] }
  }

  Mutant { mutations, bytes } = take made
  Case { series: self, number, mutations, label: descriptor.label(bytes), bytes }
}

pub fn Series.noun(self) -> Str {
  match self {
    :cases(_, _) => "case"
    :checks => "check"
  }
}

// Returns a phrase such as "2 cases".
pub fn Series.counted(self, count: Int) -> Text { count.with_noun(@noun(), "{@noun()}s") }

// Returns the line that says how many were tried. `has_stopped` is whether a failure ended that.
pub fn Series.tried_line(self, tried: Tally, has_stopped: Bool) -> Text {
  var line = "tried {@counted(tried.count)}"
  if self is :cases(_, count) {
    line.add(", {tried.valid.with_commas()} of them valid")
    if has_stopped and tried.count < count {
      line.add(", and stopped with {(count - tried.count).with_commas()} untried")
    }
  }

  line
}

// Returns the name that its finding's files begin with.
pub fn Case.name(self) -> Text {
  match @series {
    :cases(seed, _) => "seed-{seed}-case-{@number}"
    :checks => "check-{@number}"
  }
}

// Returns the lines of a note that say where it came from.
pub fn Case.origin(self) -> Text {
  :cases(seed, _) = @series else return "check: {@number}"
  mutations = @mutations.map(mutation => mutation.name).join(", ")
  """
    seed: {seed}
    case: {@number}
    mutations: {if mutations.is_empty() { "none" } else { mutations }}
    """
}
