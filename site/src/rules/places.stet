// Unfolds a design's nested lists into every place in the machine, and counts what's there.
import ./address { Address, Id }
import ./design { Design, Item, Slot, whole_machine }
import ./flaw { Flaw }

// These limits keep the drawing quick, and stop an assembly that contains itself.
pub const max_depth_of_nesting = 8
pub const max_pieces = 500

pub type Count = Int where 1 <= it <= max_pieces

// A slot, as it occurs in the whole machine. `count` takes in every copy of the assemblies round
// it.
pub data Place { address: Address, slot: Slot, item: Item, count: Count }

pub fn Place.name(self) -> Text {
  if @slot.label.is_blank() { @item.name } else { @slot.label }
}

pub fn Place.is_assembly(self) -> Bool { @item.role == :assembly }

// The copies in a stack can only come off in turn.
pub fn Place.is_stacked(self) -> Bool {
  @slot.quantity > 1 and @slot.seat.pitch > 0.0 and @slot.seat.exit != :outward
}

const outermost = Slot { id: whole_machine, item: whole_machine }

// How many of an item a slot accounts for: its quantity, times what's in one of its copies.
spec fn quantity_in(design: Design, slot: Slot, wanted: Id, levels: Int) -> Int {
  if levels <= 0 { return 0 }
  item = design.items.get(slot.item) else return 0
  inside = item.slots.sum(inner => quantity_in(design, inner, wanted, levels - 1))
  slot.quantity * ((if slot.item == wanted { 1 } else { 0 }) + inside)
}

pub spec fn quantity_in_machine(design: Design, wanted: Id) -> Int {
  quantity_in(design, outermost, wanted, max_depth_of_nesting)
}

pub fn total_of(places: [Place], item: Id) -> Int {
  places.sum(place => if place.slot.item == item { Int(place.count) } else { 0 })
}

// Whether `place` is where one of `assembly`'s slots ends up in the machine.
pub spec fn fills(place: Place, assembly: Place, slot: Slot) -> Bool {
  identical(place.slot, slot)
    and place.address == assembly.address + [slot.id]
    and place.count == assembly.count * slot.quantity
}

// Every slot of every assembly has a place.
pub spec fn leaves_nothing_out(places: [Place]) -> Bool {
  every assembly in places {
    every slot in assembly.item.slots { has_place_for(places, assembly, slot) }
  }
}

spec fn has_place_for(places: [Place], assembly: Place, slot: Slot) -> Bool {
  any place in places { fills(place, assembly, slot) }
}

// Every place but the first is for a slot of an assembly that comes before it.
pub spec fn adds_nothing(places: [Place]) -> Bool {
  every at in 1..places.size { has_assembly_of(places[..at], places[at]) }
}

spec fn has_assembly_of(places: [Place], place: Place) -> Bool {
  any assembly in places {
    any slot in assembly.item.slots { fills(place, assembly, slot) }
  }
}

spec fn has_items_of(design: Design, places: [Place]) -> Bool {
  every place in places {
    identical(design.items.get(place.slot.item), some(place.item))
  }
}

// Whether these are just the design's places, each with the right address, item and count.
pub spec fn are_places_of(design: Design, places: [Place]) -> Bool {
  whole = places.first() else return false
  identical(whole.slot, outermost)
    and whole.address.is_empty()
    and whole.count == 1
    and has_items_of(design, places)
    and leaves_nothing_out(places)
    and adds_nothing(places)
}

// Returns each assembly's place followed by those inside it.
pub fn unfold(design: Design) -> List<Place> fails Flaw {
  claim if succeeds { are_places_of(design, result) }

  // Quantities multiply exactly, and what a fastener holds has no bearing on how many there are.
  claim if succeeds {
    every item: Id { total_of(result, item) == quantity_in_machine(design, item) }
  }

  unfold_slot(design, outermost, [], 1, max_depth_of_nesting)
}

fn unfold_slot(
  design: Design,
  slot: Slot,
  address: Address,
  copies: Count,
  levels: Int,
) -> List<Place> fails Flaw {
  claim if succeeds {
    every item: Id {
      total_of(result, item) == copies * quantity_in(design, slot, item, levels)
    }
  }

  claim if succeeds {
    result.first() is some(own)
      and identical(own.slot, slot)
      and own.address == address
      and own.count == copies * slot.quantity
  }

  claim if succeeds { has_items_of(design, result) }
  claim if succeeds { leaves_nothing_out(result) }
  claim if succeeds { adds_nothing(result) }

  item = design.items.get(slot.item) else fail Flaw.unknown_item(slot.item)
  if levels <= 0 { fail Flaw.nested_too_deep(item.name) }
  count = Count.of(copies * slot.quantity) else fail Flaw.too_many_pieces

  var places: List<Place> = [Place { address, slot, item, count }]
  for at, inner in item.slots {
    invariant places.size > 0 and identical(places[0], Place { address, slot, item, count })
    invariant has_items_of(design, places)
    invariant adds_nothing(places)
    invariant every done in item.slots[..at] { has_place_for(places, places[0], done) }
    invariant every member in places[1..] {
      every listed in member.item.slots { has_place_for(places, member, listed) }
    }

    invariant every wanted: Id {
      own = if slot.item == wanted { 1 } else { 0 }
      inside = item.slots[..at].sum(done => quantity_in(design, done, wanted, levels - 1))
      total_of(places, wanted) == count * (own + inside)
    }

    places.append(unfold_slot(design, inner, (copy address) + [inner.id], count, levels - 1))
    if places.sum(place => Int(place.count)) > max_pieces { fail Flaw.too_many_pieces }
  }

  places
}
