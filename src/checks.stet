// Invalid descriptors that each break a rule which the generator hardly ever does. They're kept
// apart from it so that seeds keep their descriptors.
//
// Saved findings name checks by their numbers, which start at 1, so only add to the end.
import ./descriptor { Kind }
import ./draft { Draft, Record }

const seven_functions = List.filled(7, Kind.function)

pub const descriptors: List<List<u8>> = [
  // A record where its kind may not be.
  nest([:device, :endpoint]),
  nest([:device, :device]),
  nest([:device, :function, :device]),
  nest([:device, :function, :endpoint, :device]),
  nest([:device, :function, :endpoint, :function]),
  nest([:device, :function, :endpoint, :endpoint]),
  nest([:device, :function, :endpoint, :string]),
  nest([:function]),
  nest([:endpoint]),
  nest([:string]),
  // An innermost record that's one level too deep.
  nest([Kind.device] + seven_functions + [Kind.endpoint]),
  nest([Kind.device] + seven_functions + [Kind.string]),
  // An overlong character of each size, a low surrogate, a first byte that UTF-8 never has, and a
  // second byte that isn't a continuation.
  device_named([0xc0, 0xaf]),
  device_named([0xe0, 0x80, 0xaf]),
  device_named([0xf0, 0x80, 0x80, 0xaf]),
  device_named([0xed, 0xb0, 0x80]),
  device_named([0xf8, 0x90, 0x80, 0x80]),
  device_named([0xc3, 0x28]),
]

// Returns records of these kinds, each inside the one before.
fn nest(kinds: [Kind]) -> List<u8> {
  Draft { records: List.filled_by(kinds.size, at => blank(kinds[at], at + 1)) }.encode()
}

// Returns a device with a string that gives these bytes as one character.
fn device_named(character: [u8]) -> List<u8> {
  string = Record { ..blank(:string, 2), body: character, characters: 1 }
  Draft { records: [blank(:device, 1), string] }.encode()
}

fn blank(kind: Kind, depth: Int) -> Record {
  Record { depth, kind: kind.code, body: List.filled(kind.field_bytes, u8(0)) }
}
