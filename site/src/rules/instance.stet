// How one physical copy of a part or subassembly is named.
import ./address { Address, Id, is_within, parent_of }
import ./machine { Machine }
import ./places { Place, quantity_in_machine }

// One copy of a place's part. For each id in the address, `copies` says which of that slot's
// copies it's in. Those in a stack are numbered from 0, in the order that they come off.
pub data Instance { address: Address, copies: List<Int> } where copies.size == address.size

pub fn Instance.first_at(address: Address) -> Instance {
  Instance { address, copies: List.filled(address.size, 0) }
}

pub fn Instance.member(self, id: Id, number: Int) -> Instance {
  Instance { address: (copy @address) + [id], copies: (copy @copies) + [number] }
}

// The copy that this one is in, `depth` levels down from the whole machine.
pub fn Instance.outer(self, depth: Int) -> Instance {
  Instance { address: @address[..depth], copies: @copies[..depth] }
}

// The copies that this one is in, from the whole machine inward.
pub fn Instance.enclosing(self) -> List<Instance> {
  List.filled_by(@address.size, depth => @outer(depth))
}

// The whole machine counts as its own parent.
pub fn Instance.parent(self) -> Instance {
  claim result.address == parent_of(@address) and @is_within(result)

  @outer(max(@address.size - 1, 0))
}

// Which of its slot's copies this is.
pub fn Instance.number(self) -> Int { @copies.last() else 0 }

// Every copy is within itself.
pub fn Instance.is_within(self, outer: Instance) -> Bool {
  claim result == (outer.address.size <= @address.size and @outer(outer.address.size) == outer)

  is_within(@address, outer.address) and @copies[..outer.copies.size] == outer.copies
}

pub fn Instance.is_inside(self, outer: Instance) -> Bool {
  claim result == (@is_within(outer) and self != outer)

  outer.address.size < @address.size and @is_within(outer)
}

// Whether the machine has this place, and this copy of it and of each assembly round it.
pub fn Instance.exists_in(self, machine: Machine) -> Bool {
  decreases @address.size

  if @address.is_empty() { return true }
  machine.has(@address)
    and 0 <= @number() < machine.place(@address).slot.quantity
    and @parent().exists_in(machine)
}

// Returns this instance if the machine has it, or else another copy, or the assembly that it was
// in.
pub fn Instance.nearest_in(self, machine: Machine) -> Instance {
  var found = Instance.first_at([])
  for depth, id in @address {
    address: Address = copy @address[..depth + 1]
    if not machine.has(address) { break }
    found = found.member(id, min(@copies[depth], machine.place(address).slot.quantity - 1))
  }

  found
}

pub fn instances_at(machine: Machine, address: Address) -> List<Instance> {
  require machine.has(address)
  claim every piece: Instance {
    result.has(piece) == (piece.address == address and piece.exists_in(machine))
  }

  claim result.all_distinct(piece => piece) and result.size == machine.place(address).count
  decreases address.size

  id = address.last() else return [Instance.first_at([])]
  quantity = machine.place(address).slot.quantity
  instances_at(machine, parent_of(address))
    .flat_map(outer => List.filled_by(quantity, number => outer.member(id, number)))
}

// Every copy of every part and assembly, in the order of the machine's lists.
pub fn all_instances(machine: Machine) -> List<Instance> {
  claim every piece: Instance { result.has(piece) == piece.exists_in(machine) }
  claim result.all_distinct(piece => piece)
  claim every item: Id {
    result.count(piece => machine.place(piece.address).slot.item == item)
      == quantity_in_machine(machine.design, item)
  }

  machine.places.flat_map(place => instances_at(machine, place.address))
}

// A place may have several copies of its part, as when it's in a subassembly that's repeated.
pub type Scope = one_copy | all_copies

pub data Choice { instance: Instance, scope: Scope = :one_copy }

pub fn Choice.instances(self, machine: Machine) -> List<Instance> {
  match @scope {
    :one_copy => [@instance]
    :all_copies => instances_at(machine, @instance.address)
  }
}
