// Builds descriptors by hand for tests, from README.md's words and with none of the program's code.

pub fn record(kind: u8, count: Int, body: [u8]) -> List<u8> {
  var bytes = List<u8>()
  bytes.put_le16(u16(4 + body.size))
  bytes.extend([kind, u8(count)])
  bytes + body
}

pub fn device(children: [List<u8>]) -> List<u8> {
  record(1, children.size, concat([[0x34, 0x12, 0x78, 0x56], children.join([])]))
}

pub fn function(children: [List<u8>]) -> List<u8> {
  record(2, children.size, concat([[9], children.join([])]))
}

pub fn endpoint() -> List<u8> { record(3, 0, [1, 64, 0]) }

pub fn string(text: Str) -> List<u8> { record(4, text.char_count(), text.bytes) }

// Returns `inner` inside that many functions.
pub fn nested(levels: Int, inner: [u8]) -> List<u8> {
  var bytes = copy inner
  for _ in 0..levels { bytes = function([bytes]) }
  bytes
}

pub fn keyboard() -> List<u8> {
  device([string("Clavier é"), function([endpoint(), function([endpoint()]), string("keys")])])
}
