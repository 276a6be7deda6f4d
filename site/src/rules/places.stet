// Unfolds a design's nested lists into every place in the machine, and counts what's there.
import ./address { Address, Id }
import ./design { Design, Item, Slot, whole_machine }
import ./flaw { Flaw }

// These limits keep the drawing quick, and stop an assembly that contains itself.
pub const max_depth_of_nesting = 8
pub const max_pieces = 500

pub type Count = Int where 1 <= it <= max_pieces

// A slot, as it occurs in the whole machine. `count` takes in every copy of the assemblies round
// it.
pub data Place { address: Address, slot: Slot, item: Item, count: Count }

pub fn Place.name(self) -> Text {
  if @slot.label.is_blank() { @item.name } else { @slot.label }
}

pub fn Place.is_assembly(self) -> Bool { @item.role == :assembly }

const outermost = Slot { id: whole_machine, item: whole_machine }

// How many of an item a slot accounts for: its quantity, times what's in one of its copies.
spec fn quantity_in(design: Design, slot: Slot, wanted: Id, levels: Int) -> Int {
  if levels <= 0 { return 0 }
  item = design.items.get(slot.item) else return 0
  inside = item.slots.sum(inner => quantity_in(design, inner, wanted, levels - 1))
  slot.quantity * ((if slot.item == wanted { 1 } else { 0 }) + inside)
}

pub fn total_of(places: [Place], item: Id) -> Int {
  places.sum(place => if place.slot.item == item { Int(place.count) } else { 0 })
}

// Returns each assembly's place followed by those inside it.
pub fn unfold(design: Design) -> List<Place> fails Flaw {
  // Quantities multiply exactly, and what a fastener holds has no bearing on how many there are.
  claim if succeeds {
    every item: Id {
      total_of(result, item) == quantity_in(design, outermost, item, max_depth_of_nesting)
    }
  }

  unfold_slot(design, outermost, [], 1, max_depth_of_nesting)
}

fn unfold_slot(
  design: Design,
  slot: Slot,
  address: Address,
  copies: Count,
  levels: Int,
) -> List<Place> fails Flaw {
  claim if succeeds {
    every item: Id {
      total_of(result, item) == copies * quantity_in(design, slot, item, levels)
    }
  }

  item = design.items.get(slot.item) else fail Flaw.unknown_item(slot.item)
  if levels <= 0 { fail Flaw.nested_too_deep(item.name) }
  count = Count.of(copies * slot.quantity) else fail Flaw.too_many_pieces

  var places: List<Place> = [Place { address, slot, item, count }]
  for at, inner in item.slots {
    invariant every wanted: Id {
      own = if slot.item == wanted { 1 } else { 0 }
      inside = item.slots[..at].sum(done => quantity_in(design, done, wanted, levels - 1))
      total_of(places, wanted) == count * (own + inside)
    }

    places.append(unfold_slot(design, inner, (copy address) + [inner.id], count, levels - 1))
    if places.sum(place => Int(place.count)) > max_pieces { fail Flaw.too_many_pieces }
  }

  places
}
