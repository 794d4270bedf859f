// The pool of bus addresses. An attach holds its address by a Lease, which can't be copied or
// dropped, so every path through the program has to end it by `configure` or `release`.

pub const max_address = 127
pub type Address = Int where 1 <= it <= max_address

// A configured slot has its place in the order in which devices were configured.
pub type Slot = free | attaching | configured(turn: Int)

pub type Pool { slots: List<Slot>, next_turn: Int = 0 }
  claim 1 <= @slots.size <= max_address

pub unique type Lease { pub readonly address: Address } must finish

// Hears of each change to an address, for the audit at the end of a run.
pub port Ledger {
  claimed(address: Address)
  configured(address: Address)
  released(address: Address)
  unplugged(address: Address)

  // The address is about to be released, though its parser may still be running.
  abandoned(address: Address)
}

// Returns a pool of the addresses from 1 to `last`.
pub fn Pool.new(last: Address) -> Pool {
  claim result.slots.size == last and result.slots.all(slot => slot is :free)

  Pool { slots: List.filled(last, Slot.free) }
}

pub spec fn Pool.last_address(self) -> Int { @slots.size }

pub fn Pool.is_held(self, address: Address) -> Bool { @slots[address - 1] is :attaching }

// Returns the best address for a new device: a free one, or else the one that was configured
// longest ago.
pub fn Pool.vacancy(self) -> Address? {
  claim (result is none) == @slots.all(slot => slot is :attaching)
  claim if result is some(address) { address <= @slots.size and not @is_held(address) }

  // No device is unplugged while an address is free.
  claim if result is some(address) and @slots.has(:free) { @slots[address - 1] is :free }

  var best: Address? = none, oldest_turn = 0
  for at, slot in @slots {
    match slot {
      :free => return at + 1
      :configured(turn) => if best is none or turn < oldest_turn {
        best = at + 1
        oldest_turn = turn
      }
      :attaching => {}
    }
  }

  best
}

// Takes an address for an attach, and unplugs any device that is configured there. Returns none if
// another attach holds it.
pub fn Pool.claim_address(edit self, address: Address) -> Lease? {
  // An address is never given to a second attach, and is never refused for another reason.
  claim (result is none) == (old self).is_held(address)
  claim if result is some(lease) { lease.address == address }
  claim @is_held(address) and changes_only(address, old @slots, @slots)

  match @slots[address - 1] {
    :attaching => return none
    :configured(_) => Ledger.unplugged(address)
    :free => {}
  }

  @slots[address - 1] = :attaching
  Ledger.claimed(address)
  Lease { address }
}

pub fn Pool.configure(edit self, take lease: Lease) {
  claim @slots[old lease.address - 1] is :configured(_)
  claim changes_only(old lease.address, old @slots, @slots)

  Lease { address } = take lease
  @slots[address - 1] = :configured(@next_turn)
  @next_turn += 1
  Ledger.configured(address)
}

pub fn Pool.release(edit self, take lease: Lease) {
  claim @slots[old lease.address - 1] is :free
  claim changes_only(old lease.address, old @slots, @slots)

  Lease { address } = take lease
  @slots[address - 1] = :free
  Ledger.released(address)
}

spec fn changes_only(address: Int, before: [Slot], after: [Slot]) -> Bool {
  after.size == before.size
    and every at in 0..before.size { at == address - 1 or after[at] == before[at] }
}
