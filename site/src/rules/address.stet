// How a place in a machine is named.

pub type Id = Text where not it.is_empty() and not it.has('/'), "must be a word with no slash"

// The ids of the slots that lead down to a place. The whole machine's address is empty.
pub type Address = List<Id>

// Everything is within itself.
pub fn is_within(inner: [Id], outer: [Id]) -> Bool {
  // The way down to `inner` passes through `outer`.
  claim result == any rest: Address { inner == outer + rest }

  outer.size <= inner.size and inner[..outer.size] == outer
}

pub fn is_inside(inner: [Id], outer: [Id]) -> Bool {
  claim result == (is_within(inner, outer) and inner != outer)

  outer.size < inner.size and is_within(inner, outer)
}

pub fn overlap(a: [Id], b: [Id]) -> Bool {
  // Two units overlap if some part could belong to both.
  claim result == any part: Address { is_within(part, a) and is_within(part, b) }

  is_within(a, b) or is_within(b, a)
}

// The whole machine counts as its own parent.
pub fn parent_of(address: [Id]) -> Address {
  claim if address.last() is some(id) { result + [id] == address } else { result.is_empty() }

  address[..max(address.size - 1, 0)]
}

// An address is written as in "motor/rotor/shaft".
pub fn write_address(address: [Id]) -> Text { address.map(id => "{id}").join("/") }

pub fn read_address(text: Str) -> Address { text.split('/').list().filter_map(id => Id.of(id)) }

expect write_address(read_address("motor/rotor")) == "motor/rotor"
expect read_address("").is_empty()
expect is_inside(read_address("motor/rotor"), read_address("motor"))
expect not overlap(read_address("motor-bolt"), read_address("motor"))

test "an address reads back as it was written" (address: Address) {
  expect read_address(write_address(address)) == address
}
