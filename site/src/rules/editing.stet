// The changes that a person can make to a machine's lists. Each gives a design, which still has to
// pass `Machine.new`.
import ./address { Address, Id, is_within, parent_of }
import ./design { Design, Item, Role, Seat, Slot, whole_machine }
import ./drafting { assembly, fastener, hex, part, ring, seal, tube }
import ./machine { Machine }
import ./places { Place }
import ./shape { Offset }

// An item is shared by all its uses, so they all change.
pub fn with_item(machine: Machine, place: Place, change: fn(edit Item)) -> Design {
  var design = machine.design
  change(edit design.items[place.slot.item])
  design
}

pub fn with_slot(machine: Machine, place: Place, change: fn(edit Slot)) -> Design {
  with_item(machine, machine.place(parent_of(place.address)), parent => {
    if edit parent.slots.first_where(slot => slot.id == place.slot.id) is some(own) {
      change(edit own)
    }
  })
}

pub type Addition = new_item(Role) | another_of(Id)

table blank_item(role: Role) -> Item {
  :part     => part("New part", :aluminum, [tube(0, 10, 50, 16)])
  :fastener => fastener("New fastener", "", "Wrench", [hex(0, 8, 26, 16)])
  :seal     => seal("New seal", "", :rubber, [ring(0, 4, 30)])
  :assembly => assembly("New subassembly", [])
}

// Adds a slot to the end of an assembly's list, and returns the new place's address too.
pub fn with_member(
  machine: Machine,
  parent: Place,
  addition: Addition,
  along: Offset,
) -> (Design, Address) {
  var design = machine.design
  item = match addition {
    :another_of(existing) => existing
    :new_item(role) => {
      fresh = unused_id(role.name, design.items.keys())
      design.items[fresh] = blank_item(role)
      fresh
    }
  }

  id = unused_id(item, parent.item.slots.map(slot => slot.id))
  design.items[parent.slot.item].slots.push(Slot { id, item, seat: Seat { along } })
  (design, parent.address + [id])
}

fn unused_id(stem: Id, taken: [Id]) -> Id {
  var id: Id = stem, number = 1
  while taken.has(id) {
    number += 1
    id = "{stem}-{number}"
  }

  id
}

// Takes a slot out of its assembly, along with the ties to it and any items that only it used.
pub fn without(machine: Machine, place: Place) -> Design {
  // Nothing is forgotten unless it was in what's deleted.
  claim every id, _ in machine.design.items {
    result.items.has(id) or any inner in machine.places {
      inner.slot.item == id and is_within(inner.address, place.address)
    }
  }

  parent = machine.place(parent_of(place.address))
  shorter = with_item(machine, parent, item => item.slots.retain(slot => slot.id != place.slot.id))

  inside = machine.places.filter(inner => is_within(inner.address, place.address))
  deleted = Set.of(inside.map(inner => inner.slot.item))
  used =
    used_by(shorter, shorter.items.keys().filter(id => id == whole_machine or not deleted.has(id)))
  var items = shorter.items.filter((id, _) => used.has(id))
  prove every id, _ in machine.design.items { items.has(id) or deleted.has(id) }

  for id, edit item in items {
    for edit slot in item.slots {
      slot.ties.retain(tie => leads_somewhere(shorter, id, tie.to))
    }
  }

  Design { items }
}

// Returns these items and all that they hold. One that isn't in the machine hasn't been checked, so
// it may hold itself, or something that isn't described.
fn used_by(design: Design, items: [Id]) -> Set<Id> {
  claim every id in items { result.has(id) }

  var used = Set.of(items), waiting = items.list()
  while waiting.pop() is some(id) {
    item = design.items.get(id) else continue
    for slot in item.slots {
      if not used.has(slot.item) { waiting.push(copy slot.item) }
      used.add(slot.item)
    }
  }

  used
}

fn leads_somewhere(design: Design, item: Id, address: [Id]) -> Bool {
  [first, ..] = address else return true
  holder = design.items.get(item) else return false
  holder.slots.any(slot => slot.id == first and leads_somewhere(design, slot.item, address[1..]))
}
