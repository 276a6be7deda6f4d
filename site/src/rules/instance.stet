// How one physical copy of a part or subassembly is named.
import ./address { Address, Id, is_within, parent_of }
import ./design { Quantity }
import ./machine { Machine }
import ./places { Place, quantity_in_machine, total_of }

part proofs/instance

// One copy of a place's part or subassembly, which README.md and the code's own names call a piece.
// For each id in the address, `copies` says which of that slot's copies it's in. Those in a stack
// are numbered from 0, in the order that they come off.
pub data Instance { address: Address, copies: List<Int> } where copies.size == address.size

pub fn Instance.first_at(address: Address) -> Instance {
  Instance { address, copies: List.filled(address.size, 0) }
}

pub fn Instance.member(self, id: Id, number: Int) -> Instance {
  claim result.address == @address + [id]
  claim every piece: Instance {
    (piece == result)
      == (piece.address.last() == id and piece.parent() == self and piece.number() == number)
  }

  Instance { address: (copy @address) + [id], copies: (copy @copies) + [number] }
}

// The copy that this one is in, `depth` levels down from the whole machine.
pub fn Instance.outer(self, depth: Int) -> Instance {
  Instance { address: @address[..depth], copies: @copies[..depth] }
}

// The copies that this one is in, from the whole machine inward.
pub fn Instance.enclosing(self) -> List<Instance> {
  List.filled_by(@address.size, depth => @outer(depth))
}

// The whole machine counts as its own parent.
pub fn Instance.parent(self) -> Instance {
  claim result.address == parent_of(@address) and @is_within(result)

  @outer(max(@address.size - 1, 0))
}

// Which of its slot's copies this is.
pub fn Instance.number(self) -> Int { @copies.last() else 0 }

// Every copy is within itself.
pub fn Instance.is_within(self, outer: Instance) -> Bool {
  claim result == (outer.address.size <= @address.size and @outer(outer.address.size) == outer)

  is_within(@address, outer.address) and @copies[..outer.copies.size] == outer.copies
}

pub fn Instance.is_inside(self, outer: Instance) -> Bool {
  claim result == (@is_within(outer) and self != outer)

  outer.address.size < @address.size and @is_within(outer)
}

// Whether the machine has this place, and this copy of it and of each assembly round it.
pub spec fn is_in(machine: Machine, piece: Instance) -> Bool {
  claim if result { machine.has(piece.address) }
  decreases piece.address.size

  if piece.address.is_empty() { return true }
  machine.has(piece.address)
    and 0 <= piece.number() < machine.place(piece.address).slot.quantity
    and is_in(machine, piece.parent())
}

pub fn Instance.exists_in(self, machine: Machine) -> Bool {
  claim result == is_in(machine, self)

  for depth, number in @copies {
    invariant is_in(machine, @outer(depth))

    address: Address = copy @address[..depth + 1]
    proof outer_is_in(machine, self, depth + 1)
    if not machine.has(address) or not (0 <= number < machine.place(address).slot.quantity) {
      return false
    }
  }

  true
}

// Returns this instance if the machine has it, or else another copy, or the assembly that it was
// in.
pub fn Instance.nearest_in(self, machine: Machine) -> Instance {
  var found = Instance.first_at([])
  for depth, id in @address {
    address: Address = copy @address[..depth + 1]
    if not machine.has(address) { break }
    found = found.member(id, min(@copies[depth], machine.place(address).slot.quantity - 1))
  }

  found
}

// Whether these are just the copies of a place, once each.
pub spec fn are_copies_of(machine: Machine, address: Address, pieces: [Instance]) -> Bool {
  machine.has(address)
    and pieces.size == machine.place(address).count
    and pieces.all_distinct(piece => piece)
    and every piece: Instance {
      pieces.has(piece) == (piece.address == address and is_in(machine, piece))
    }
}

pub fn instances_at(machine: Machine, address: Address) -> List<Instance> {
  require machine.has(address)
  claim are_copies_of(machine, address, result)

  var found: List<Instance> = [Instance.first_at([])]
  for depth, id in address {
    invariant are_copies_of(machine, address[..depth], found)

    proof has_outer_place(machine, address, depth + 1)
    place = machine.place(copy address[..depth + 1])
    proof has_parent_place(machine, place.address)
    prove parent_of(place.address) == address[..depth] and place.address.last() == id
    found = members_of(found, id, place.slot.quantity)
  }

  found
}

spec fn is_member(piece: Instance, outers: [Instance], id: Id, quantity: Int) -> Bool {
  piece.address.last() == id and outers.has(piece.parent()) and 0 <= piece.number() < quantity
}

// Every copy of a slot, in each of some copies of its assembly.
fn members_of(outers: [Instance], id: Id, quantity: Quantity) -> List<Instance> {
  proved require outers.all_distinct(outer => outer)
  claim every piece: Instance { result.has(piece) == is_member(piece, outers, id, quantity) }
  claim result.all_distinct(piece => piece) and result.size == outers.size * quantity

  var members = List<Instance>()
  for at, outer in outers {
    invariant members.all_distinct(piece => piece) and members.size == at * quantity

    for number in 0..quantity {
      invariant every piece: Instance {
        members.has(piece)
          == (is_member(piece, outers[..at], id, quantity) or is_member(piece, [outer], id, number))
      }

      members.push(outer.member(id, number))
    }
  }

  members
}

pub spec fn count_of_item(machine: Machine, pieces: [Instance], item: Id) -> Int {
  pieces.count(
    piece => machine.has(piece.address) and machine.place(piece.address).slot.item == item
  )
}

// Every copy of every part and assembly, in the order of the machine's lists.
pub fn all_instances(machine: Machine) -> List<Instance> {
  claim every piece: Instance { result.has(piece) == is_in(machine, piece) }
  claim result.all_distinct(piece => piece)
  claim every item: Id {
    count_of_item(machine, result, item) == quantity_in_machine(machine.design, item)
  }

  var pieces = List<Instance>()
  for at, place in machine.places {
    invariant pieces.all_distinct(piece => piece)
    invariant every piece: Instance {
      pieces.has(piece)
        == (is_in(machine, piece)
          and machine.places[..at].any(done => done.address == piece.address))
    }

    invariant every item: Id {
      count_of_item(machine, pieces, item) == total_of(machine.places[..at], item)
    }

    copies = instances_at(machine, place.address)
    prove identical(machine.place(place.address), place)
    prove every item: Id {
      count_of_item(machine, copies, item) == total_of([place], item)
    } by {
      copies_are_counted(machine, place, copies, item)
    }

    pieces.append(copies)
  }

  pieces
}

// A place may have several copies of its part, as when it's in a subassembly that's repeated.
pub type Scope = one_copy | all_copies

pub data Choice { instance: Instance, scope: Scope = :one_copy }

pub spec fn Choice.names(self, piece: Instance) -> Bool {
  piece == @instance or (@scope == :all_copies and piece.address == @instance.address)
}

pub fn Choice.instances(self, machine: Machine) -> List<Instance> {
  require @instance.exists_in(machine)
  claim every piece: Instance {
    result.has(piece) == (is_in(machine, piece) and @names(piece))
  }

  match @scope {
    :one_copy => [@instance]
    :all_copies => instances_at(machine, @instance.address)
  }
}
