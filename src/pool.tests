import ./audit { Audit }

with Ledger = Audit.new()

fn Pool.plug_in(edit self) -> Address {
  address = @vacancy() else panic("no attach is running")
  @configure(@claim_address(address) else panic("a vacancy can be claimed"))
  address
}

test "a full pool unplugs the device that was configured longest ago" {
  var pool = Pool.new(3)
  var addresses = List<Address>()
  for _ in 0..5 { addresses.push(pool.plug_in()) }
  expect addresses == [1, 2, 3, 1, 2]
  expect Ledger.unplugged.calls.map(call => call.args.address) == [1, 2]
}

test "a released address is used before a device is unplugged" {
  var pool = Pool.new(2)
  _ = pool.plug_in()
  pool.release(pool.claim_address(2) else panic("it's free"))
  expect pool.plug_in() == 2
  expect Ledger.unplugged never called
}

type FewAddresses = Int where 1 <= it <= 3
type Step = claim_any | claim_this(FewAddresses) | configure(u8) | release(u8)

test "attaches that overlap never share an address, and the audit agrees" (steps: List<Step>) {
  var pool = Pool.new(3), leases = List<Lease>(), held = List<Address>()
  for step in steps {
    wanted: Address? = match step {
      :claim_any => pool.vacancy()
      :claim_this(address) => address
      :configure(which) | :release(which) => {
        if held.is_empty() { continue }
        at = Int(which) % held.size
        _ = held.remove(at)
        lease = leases.remove(at)
        if step is :configure(_) { pool.configure(take lease) } else { pool.release(take lease) }
        continue
      }
    }

    if step is :claim_any { expect (wanted is none) == (held.size == 3) }
    address = wanted else continue
    was_held = held.has(address)
    if pool.claim_address(address) is some(lease) {
      leases.push(take lease)
      held.push(address)
      expect not was_held
    } else {
      expect was_held
    }
  }

  expect Ledger.problems().size == held.size
  while leases.pop() is some(lease) { pool.release(take lease) }
  leases.drop_empty()
  expect Ledger.problems().is_empty()
  expect Ledger.claims == Ledger.configurations + Ledger.releases
}
