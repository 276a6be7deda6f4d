// How far parts slide, to explode an assembly or to pull one part off it.
import ../geometry/space { Bounds, vector }
import ../rules/address { Address, parent_of }
import ../rules/machine { Machine }
import ../rules/places { Place }
import ./pieces { all_copies, item_bounds, slot_bounds }

// Distances along a slot's rail.
pub data Slide { along: F64 = 0.0, outward: F64 = 0.0 }

fn gap_within(bounds: Bounds) -> F64 { bounds.span().length() * 0.04 }

// Returns the slides that explode the whole machine, and those of its subassemblies that are
// `open`.
pub fn explode(machine: Machine, open: Set<Address>) -> Map<Address, Slide> {
  var slides = Map<Address, Slide>()
  _ = lay_out(machine, machine.place([]), open, edit slides)
  slides
}

// Lays an open assembly's members along its axis in the order of its list, with a gap between each
// two. One that comes off outward stays beside the member before it, and rises away from that.
// Returns the room that the assembly then takes up.
fn lay_out(
  machine: Machine,
  place: Place,
  open: Set<Address>,
  edit slides: Map<Address, Slide>,
) -> Bounds {
  whole = item_bounds(machine, place)
  if not open.has(place.address) { return whole }

  gap = gap_within(whole)
  var taken = List<Bounds>(), end = whole.low.x, slide = Slide {}
  for member in machine.members(place.address) {
    bounds = all_copies(member.slot, lay_out(machine, member, open, edit slides))
    if member.slot.seat.exit == :outward {
      slide.outward = max(slide.outward, gap) + gap
    } else {
      slide = Slide { along: end - bounds.low.x }
      end += bounds.span().x + gap
    }

    slides[member.address] = slide
    taken.push(bounds.moved(vector(slide.along, 0, 0)))
  }

  Bounds.of_all(taken)
}

// Takes a part just clear of its neighbors, apart from those that are `gone`.
pub fn pull(machine: Machine, place: Place, gone: [Address]) -> Slide {
  neighbors = machine.members(parent_of(place.address))
    .filter(other => other.address != place.address and not gone.has(other.address))

  own = slot_bounds(machine, place)
  rest = Bounds.of_all(neighbors.map(other => slot_bounds(machine, other)))
  gap = 2 * gap_within(Bounds.of_all([own, rest]))
  match place.slot.seat.exit {
    :right => Slide { along: max(rest.high.x - own.low.x, 0.0) + gap }
    :left => Slide { along: min(rest.low.x - own.high.x, 0.0) - gap }
    :outward => Slide { outward: item_bounds(machine, place).span().x + gap }
  }
}
