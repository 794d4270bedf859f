// Checks afterward that every address that was claimed was either configured or released. It keeps
// its own books from what the pool reports, so it doesn't rely on the pool's state.
import ./pool { Address, Ledger }

pub type Audit {
  pub readonly claims: Int = 0,
  pub readonly configurations: Int = 0,
  pub readonly releases: Int = 0,
  held: Set<Address> = Set(),
  occupied: Set<Address> = Set(),  // These have a configured device.
  in_doubt: List<Address> = [],    // The parsers at these may still be running.
  mistakes: List<Text> = [],
}
  claim if @mistakes.is_empty() { @claims == @configurations + @releases + @held.size }

pub fn Audit.new() -> Audit { Audit {} }

pub Audit is Ledger {
  fn claimed(edit self, address: Address) {
    // An address that's claimed while it's in use always fails the audit.
    claim if (old @held).has(address) or (old @occupied).has(address) { not @mistakes.is_empty() }

    @claims += 1
    if not @held.add(address) or @occupied.has(address) {
      @mistakes.push("address {address} was claimed while it was in use")
    }
  }

  fn configured(edit self, address: Address) {
    @configurations += 1
    end_attach(edit @held, edit @mistakes, address)
    @occupied.add(address)
  }

  fn released(edit self, address: Address) {
    @releases += 1
    end_attach(edit @held, edit @mistakes, address)
  }

  fn abandoned(edit self, address: Address) {
    claim @in_doubt.has(address)

    @in_doubt.push(address)
  }

  fn unplugged(edit self, address: Address) {
    if not @occupied.swap_remove(address) {
      @mistakes.push("address {address} was unplugged, but had no device")
    }
  }
}

fn end_attach(edit held: Set<Address>, edit mistakes: List<Text>, address: Address) {
  if not held.swap_remove(address) {
    mistakes.push("address {address} was given up by an attach that didn't hold it")
  }
}

// Returns how many addresses have a configured device now.
pub fn Audit.devices(self) -> Size { @occupied.size }

// Returns what went wrong, given that the run is over.
pub fn Audit.problems(self) -> List<Text> {
  claim result.is_empty() == (@mistakes.is_empty() and @held.is_empty() and @in_doubt.is_empty())

  leaks = @held.map(address => "address {address} was neither configured nor released")
  doubts = @in_doubt.sorted().map(address => {
    "address {address} was released while its parser may still be running"
  })

  @mistakes + leaks + doubts
}

test "the audit notices a leak, a shared address and an address that nobody held" {
  var audit = Audit.new()
  with Ledger = edit audit {
    Ledger.claimed(1)
    Ledger.claimed(1)
    Ledger.claimed(2)
    Ledger.configured(2)
    Ledger.claimed(2)
    Ledger.released(2)
    Ledger.released(3)
    Ledger.unplugged(4)
  }

  expect audit.problems() == [
    "address 1 was claimed while it was in use",
    "address 2 was claimed while it was in use",
    "address 3 was given up by an attach that didn't hold it",
    "address 4 was unplugged, but had no device",
    "address 1 was neither configured nor released",
  ]
}
