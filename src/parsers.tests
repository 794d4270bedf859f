// The parsers are tested through the bus, in bus.tests. These let those tests look inside.

pub fn running_log(parsers: Parsers, address: Address) -> [u8] { parsers.running[address].log }

pub fn running_pid(parsers: Parsers, address: Address) -> Int? { parsers.running[address].pid }

pub fn listen_for(edit parsers: Parsers, time: Duration) {
  tasks.limit_waits(time, () => parsers.listen_until_canceled())
}
