// The lemmas about copies. They say that whatever is round a place or a copy is in the machine too.
part of instance

proof fn has_parent_place(machine: Machine, address: Address) {
  require machine.has(address) and not address.is_empty()
  claim machine.has(parent_of(address))
  claim machine.place(address).count
    == machine.place(parent_of(address)).count * machine.place(address).slot.quantity
}

proof fn has_outer_place(machine: Machine, address: Address, depth: Int) {
  require machine.has(address) and 0 <= depth <= address.size
  claim machine.has(address[..depth])
  decreases address.size

  if depth == address.size { return }
  has_outer_place(machine, parent_of(address), depth)
}

pub proof fn outer_is_in(machine: Machine, piece: Instance, depth: Int) {
  require 0 <= depth <= piece.address.size
  claim if is_in(machine, piece) { is_in(machine, piece.outer(depth)) }
  decreases piece.address.size

  if depth == piece.address.size { return }
  outer_is_in(machine, piece.parent(), depth)
}

pub proof fn first_is_in(machine: Machine, address: Address) {
  require machine.has(address)
  claim is_in(machine, Instance.first_at(address))
  decreases address.size

  if address.is_empty() { return }
  first_is_in(machine, parent_of(address))
  prove Instance.first_at(address).parent() == Instance.first_at(parent_of(address))
}

proof fn copies_are_counted(machine: Machine, place: Place, copies: [Instance], item: Id) {
  require machine.has(place.address) and machine.place(place.address).slot.item == place.slot.item
  require every piece in copies { piece.address == place.address }
  claim count_of_item(machine, copies, item)
    == if place.slot.item == item { copies.size } else { 0 }
  decreases copies.size

  if copies.size > 0 {
    copies_are_counted(machine, place, copies[..copies.size - 1], item)
  }
}
