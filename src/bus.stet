// Simulates attaches. Each takes an address from the pool, and holds it for as long as its own copy
// of the parser runs.
import children { Children }
import exec { Exec }
import ./parsers { Exit, Halt, Parser, Parsers, have_all_been_gone, was_heard }
import ./pool { Address, Lease, Ledger, Pool }
import ./survivors { Watch }
import ./verdict { Outcome, Response }

pub data Setup { parser: Parser, jobs: Int, addresses: Address }

// `tag` is the number that the caller gave the attach.
pub data Ended { tag: Int, address: Address, response: Response }

// An attach whose parser has ended, but which still holds its address.
pub data Pending { tag: Int, outcome: Outcome }

type Attach { tag: Int, lease: Lease }

pub type Bus {
  jobs: Int,
  pool: Pool,
  parsers: Parsers,
  attaches: Map<Address, Attach> = Map(),
  // These were settled by the `wait` that halted the bus, so it couldn't return them.
  unreported: List<Ended> = [],
}
  // Whoever attaches, no more than `jobs` parsers run at once.
  claim @attaches.is_empty() or @attaches.size <= @jobs

  // The pool holds an address exactly while an attach has its lease, and just one attach can.
  claim every address, attach in @attaches { attach.lease.address == address }
  claim every address: Address {
    @attaches.has(address) == (address <= @pool.last_address() and @pool.is_held(address))
  }

// Runs `work` on a new bus. However that ends, each parser is sent a kill and no address is held.
pub fn with_bus(setup: Setup, work: fn(edit Bus) fails Halt) {
  var bus = Bus {
    jobs: setup.jobs,
    pool: Pool.new(setup.addresses),
    parsers: Parsers.new(setup.parser),
  }

  work(edit bus) catch halt {
    bus.shut_down()
    fail halt
  }

  bus.shut_down()
}

fn Bus.shut_down(take self) {
  // Every attach's parser is stopped first.
  claim before Parsers.stop(_, addresses) { addresses == (old @attaches).keys() }
  claim before Pool.release(_, _) { Parsers.stop returned _ }

  // An address is only released once a look has found no process left, or the audit has been told.
  claim before Watch.may_have_survivors(_) { Parsers.stop returned _ }
  claim before Pool.release(_, lease) {
    last Watch.may_have_survivors returned false or Ledger.abandoned(lease.address) called
  }

  in_doubt = @parsers.shut_down(@attaches.keys())
  for _, attach in take @attaches {
    address = attach.lease.address
    if in_doubt.has(address) { Ledger.abandoned(address) }
    @pool.release(take attach.lease)
  }
}

// How many attaches hold an address.
pub spec fn Bus.load(self) -> Int { @attaches.size }

pub fn Bus.is_idle(self) -> Bool { @attaches.size == 0 }

// Returns an address at which another attach can begin now, if there is one.
pub fn Bus.vacancy(self) -> Address? {
  if @attaches.size < @jobs { @pool.vacancy() } else { none }
}

pub fn Bus.has_room_at(self, address: Address) -> Bool {
  @attaches.size < @jobs and not @pool.is_held(address)
}

// Returns the attaches whose parsers were heard to end during a later attach. `wait` settles them.
pub fn Bus.pending(self) -> List<Pending> {
  // No parser that's known to be gone is left out.
  claim every exit in @parsers.exits {
    result.has(Pending { tag: @attaches[exit.address].tag, outcome: exit.response.outcome })
  }

  @parsers.exits.map(exit => Pending {
    tag: @attaches[exit.address].tag,
    outcome: exit.response.outcome,
  })
}

// Starts a parser on the descriptor. A later `wait` says how it ended, or that it couldn't start.
pub fn Bus.attach(edit self, tag: Int, address: Address, descriptor: [u8]) {
  require @has_room_at(address)

  // A parser is only started at an address that no other attach holds.
  claim before parsers.start_process(_, at) { at == address and not (old @attaches).has(at) }

  // That parser is sent the whole descriptor, and nothing else.
  claim before Children<Address>.send(_, to, bytes) { to == address and bytes == descriptor }
  claim Children.send.calls.size == 1

  // Any parser that ends meanwhile is left for `wait`.
  claim @load() == (old self).load() + 1
  claim @parsers.has_all_news(old @parsers)

  lease = @pool.claim_address(address) else panic("there is room at this address")
  if @attaches.put(address, Attach { tag, lease }) is not none {
    panic("an address has two leases")
  }

  @parsers.start(address, descriptor)
}

// Waits for parsers to end, and configures or releases their addresses. If this halts the bus,
// `last_endings` has those that had ended.
pub fn Bus.wait(edit self) -> List<Ended> {
  require not @is_idle()

  // An address is only given up on the news that its own parser is gone, and as that parser ended.
  claim before Bus.settle(_, exit) { was_heard(exit, (old @parsers).exits) }
  claim if succeeds { @parsers.exits.is_empty() }

  // That news isn't enough, since it also comes for a parser whose processes were given up on. So
  // the last look for those came after all the news, and found none.
  claim before Bus.settle(_, _) {
    Parsers.wait_for_survivors returned _
      and if (old @parsers).watch is :watching(inherited) {
        after Children.wait returned _ { Exec.adopted called }
          and last Exec.adopted returned :ok(running)
          and running.all(pid => inherited.has(pid))
      }
  }

  // No attach ends without the caller hearing of it, so no case goes unjudged.
  claim if succeeds { result.size == Bus.settle.calls.size }
  claim if succeeds { @load() == (old self).load() - result.size }
  claim if fails {
    @unreported.size == (old @unreported).size + Bus.settle.calls.size
  }

  // If a parser can't be killed or run, the bus halts.
  claim if succeeds {
    not @parsers.has_stuck_parser() and (old @parsers).trouble is none and have_all_been_gone()
  }

  var ended = List<Ended>()
  for exit in @parsers.wait() { ended.push(@settle(exit)) }
  if @parsers.trouble is some(reason) {
    @unreported.append(ended)
    fail reason
  }

  ended
}

// Returns the attaches whose parsers had ended when the bus halted, and that no `wait` returned.
// Any that still hold an address keep it until the bus shuts down.
pub fn Bus.last_endings(edit self) -> List<Ended> {
  var ended = replace(edit @unreported, [])
  for exit in @parsers.last_exits() { ended.push(@ending_of(exit)) }
  ended
}

fn Bus.ending_of(self, take exit: Exit) -> Ended {
  address = exit.address
  Ended { tag: @attaches[address].tag, address, response: exit.into_response() }
}

fn Bus.settle(edit self, take exit: Exit) -> Ended {
  spec address = (old exit).address
  spec outcome = (old exit).response.outcome

  // A device keeps its address exactly when the parser configured it.
  claim (Pool.configure called) == (outcome is :configured)
  claim (Pool.release called) == (outcome is not :configured)

  // The attach that ends is the one at this address, and every other keeps its own.
  claim result.tag == (old @attaches)[address].tag
  claim result.address == address and result.response == (old exit).response
  claim every other: Address {
    @attaches.has(other) == (other != address and (old @attaches).has(other))
  }

  ended = @ending_of(exit)
  Attach { tag: _, lease } =
    @attaches.swap_remove(ended.address) else panic("each parser has an attach")
  if ended.response.outcome is :configured {
    @pool.configure(take lease)
  } else {
    @pool.release(take lease)
  }

  ended
}
