// Puts every copy of every part where it sits in the assembled machine.
import ../geometry/solids { bounds_of }
import ../geometry/space { Bounds, Frame, Vector, round_axis, vector }
import ../rules/address { Id }
import ../rules/design { Slot }
import ../rules/instance { Instance }
import ../rules/machine { Machine }
import ../rules/places { Place }
import ../rules/shape { Material }

// The two ways that a slot's copy can slide: along its assembly's axis, and away from that axis.
pub data Rail { along: Vector, outward: Vector }

// One copy of a part, as it's drawn. A subassembly has none of its own, and is drawn as its parts.
// There's a rail for each id in the address.
pub data DrawnPart {
  instance: Instance,
  item: Id,
  material: Material,
  frame: Frame,
  bounds: Bounds,
  rails: List<Rail>,
}

pub fn DrawnPart.is_in_any(self, units: [Instance]) -> Bool {
  units.any(unit => @instance.is_within(unit))
}

pub fn drawn_parts_of(machine: Machine) -> List<DrawnPart> {
  drawn_parts_in(machine, Instance.first_at([]), Frame {}, [])
}

fn drawn_parts_in(
  machine: Machine,
  instance: Instance,
  frame: Frame,
  rails: [Rail],
) -> List<DrawnPart> {
  place = machine.place(instance.address)
  if not place.is_assembly() {
    bounds = bounds_of(place.item.shapes).carried_by(frame)
    return [
      DrawnPart {
        instance,
        item: place.slot.item,
        material: place.item.material,
        frame,
        bounds,
        rails,
      },
    ]
  }

  var parts = List<DrawnPart>()
  for slot in place.item.slots {
    for number in 0..slot.quantity {
      inner = instance.member(slot.id, number)
      rail = Rail { along: frame.x, outward: frame.direction(outward_at(slot, number)) }
      parts.append(
        drawn_parts_in(machine, inner, frame.carry(seat_frame(slot, number)), rails + [rail])
      )
    }
  }

  parts
}

fn outward_at(slot: Slot, number: Int) -> Vector {
  turn = if slot.seat.pitch == 0.0 { 360.0 * F64(number) / F64(slot.quantity) } else { 0.0 }
  round_axis(0, 1, (slot.seat.angle + turn).to_radians())
}

fn seat_frame(slot: Slot, number: Int) -> Frame {
  (seat, out, left) = (slot.seat, outward_at(slot, number), vector(-1, 0, 0))
  (x, y) = match seat.exit {
    :right | :backward => (left.times(-1), out)
    :left => (left, out)
    :outward => (out, left)
  }

  // The copies in a stack are numbered in the order that they come off.
  position = if seat.exit == :right { slot.quantity - 1 - number } else { number }
  origin = vector(seat.along + seat.pitch * F64(position), 0, 0).plus(out.times(seat.radius))
  Frame { origin, x, y, z: x.cross(y) }
}

// The room that one copy of a place's item takes up, by the item's own axes.
pub fn item_bounds(machine: Machine, place: Place) -> Bounds {
  if not place.is_assembly() { return bounds_of(place.item.shapes) }
  Bounds.of_all(machine.members(place.address).map(member => slot_bounds(machine, member)))
}

// The room that all of a slot's copies take up in their assembly.
pub fn slot_bounds(machine: Machine, place: Place) -> Bounds {
  all_copies(place.slot, item_bounds(machine, place))
}

pub fn all_copies(slot: Slot, one: Bounds) -> Bounds {
  Bounds.of_all(List.filled_by(slot.quantity, number => one.carried_by(seat_frame(slot, number))))
}

// Measures a box in a slot's assembly by the axes of the slot's first copy.
pub fn seen_from(slot: Slot, bounds: Bounds) -> Bounds {
  frame = seat_frame(slot, 0)
  Bounds.around(bounds.corners().map(corner => frame.local_direction(corner.minus(frame.origin))))
}
