// The real bus can't leak or share an address, so these tests write the ledger themselves.

fn printed() -> List<Text> { Console.print.calls.map(call => call.args.t) }

test "an audit passes if each address was configured or released" {
  var audit = Audit.new()
  with Ledger = edit audit {
    for address in 1..=3 { Ledger.claimed(address) }
    Ledger.configured(1)
    Ledger.released(2)
    Ledger.released(3)
  }

  expect print_audit(audit, 8)
  expect printed() == [
    "addresses: 3 claimed = 1 configured + 2 released",
    "audit passed: 1 configured and 7 in the pool",
  ]
}

test "an audit fails if an address leaked" {
  var audit = Audit.new()
  with Ledger = edit audit { Ledger.claimed(5) }

  expect not print_audit(audit, 8)
  expect printed() == [
    "addresses: 1 claimed = 0 configured + 0 released",
    "AUDIT FAILED: address 5 was neither configured nor released",
  ]
}

test "an audit fails if an address was shared, even though its totals add up" {
  var audit = Audit.new()
  with Ledger = edit audit {
    for _ in 0..2 {
      Ledger.claimed(5)
      Ledger.configured(5)
    }
  }

  expect not print_audit(audit, 8)
  expect printed() == [
    "addresses: 2 claimed = 2 configured + 0 released",
    "AUDIT FAILED: address 5 was claimed while it was in use",
  ]
}
