// How far parts slide, to explode an assembly or to pull one part off it.
import ../geometry/space { Bounds, vector }
import ../rules/address { Address, is_inside, is_within, parent_of }
import ../rules/machine { Machine }
import ../rules/places { Place }
import ./drawn_parts { all_copies, item_bounds, seen_from, slot_bounds }

// Distances along a slot's rail. Each copy goes `apart` further along than the one before it.
pub data Slide { along: F64 = 0.0, outward: F64 = 0.0, apart: F64 = 0.0 }

fn gap_within(bounds: Bounds) -> F64 { bounds.span().length() * 0.05 }

type Explosion {
  targets: List<Address>,
  bared: Set<Address>,
  gap: F64,
  slides: Map<Address, Slide> = Map(),
}

// Spreads out the assemblies that the targets are in, and leaves the others whole. If a target is
// the whole machine, they're all spread out. A part that's `bared` is never left inside its
// neighbor.
pub fn explode(
  machine: Machine,
  targets: List<Address>,
  bared: Set<Address>,
) -> Map<Address, Slide> {
  whole = machine.place([])
  var explosion = Explosion { targets, bared, gap: gap_within(item_bounds(machine, whole)) }
  _ = explosion.lay_out(machine, whole)
  explosion.slides
}

// Lays an assembly's members along its axis in the order of its list, with a gap between each two.
// One that comes off outward stays beside the member before it, and rises away from that. Returns
// the room that the assembly then takes up.
fn Explosion.lay_out(edit self, machine: Machine, place: Place) -> Bounds {
  whole = item_bounds(machine, place)
  is_open = @targets.any(target => target.is_empty() or is_inside(target, place.address))
  if not is_open or not place.is_assembly() { return whole }

  var taken = List<Bounds>(), end = whole.low.x, slide = Slide {}, girth = 0.0
  for member in machine.members(place.address) {
    (bounds, row) = @lay_out_copies(machine, member)

    // A target and its assemblies get extra room on each side, so that nothing hides it.
    margin = if @targets.any(target => is_within(target, member.address)) {
      1.5 * @gap
    } else {
      0.0
    }

    if member.slot.seat.exit == :outward {
      slide.outward = max(slide.outward, @gap / 2) + @gap + margin / 2
      if @bared.has(member.address) {
        slide.outward = max(slide.outward, girth + 1.5 * @gap - member.slot.seat.radius)
      }
    } else {
      girth = max(max(bounds.high.y, -bounds.low.y), max(bounds.high.z, -bounds.low.z))
      slide = Slide { along: end + margin - bounds.low.x }
      end += bounds.span().x + @gap + 2 * margin
    }

    @slides[member.address] = Slide { ..slide, along: slide.along + row.along, apart: row.apart }
    taken.push(bounds.moved(vector(slide.along, 0, 0)))
  }

  Bounds.of_all(taken)
}

// A stack of subassemblies is drawn out, so that an open copy doesn't run into the next. Returns
// the room that all the copies take up, and how they slide for that.
fn Explosion.lay_out_copies(edit self, machine: Machine, place: Place) -> (Bounds, Slide) {
  one = @lay_out(machine, place)
  (all, whole) = (all_copies(place.slot, one), item_bounds(machine, place))
  if not place.is_stacked() or one == whole { return (all, Slide {}) }
  apart = max(Bounds.of_all([one, whole]).span().x + @gap - place.slot.seat.pitch, 0.0)
  growth = apart * F64(place.slot.quantity - 1)
  row = if place.slot.seat.exit == :right {
    Slide { along: growth, apart: -apart }
  } else {
    Slide { apart }
  }

  (Bounds { ..all, high: all.high.plus(vector(growth, 0, 0)) }, row)
}

// The room that a part's neighbors take up, and those of each assembly that's opened where it is.
fn room_round(machine: Machine, place: Place, gone: Set<Address>) -> List<Bounds> {
  parent = machine.place(parent_of(place.address))
  neighbors = machine.members(parent.address)
    .filter(other => other.address != place.address and not gone.has(other.address))
    .map(other => slot_bounds(machine, other))

  if parent.address.is_empty() or gone.has(parent.address) { return neighbors }
  neighbors + room_round(machine, parent, gone).map(bounds => seen_from(parent.slot, bounds))
}

// Takes a part just clear of what's round it, apart from what has `gone`.
pub fn pull(machine: Machine, place: Place, gone: Set<Address>) -> Slide {
  own = slot_bounds(machine, place)
  rest = Bounds.of_all(room_round(machine, place, gone))
  gap = 2 * gap_within(Bounds.of_all([own, rest]))
  match place.slot.seat.exit {
    :right => Slide { along: max(rest.high.x - own.low.x, 0.0) + gap }
    :left | :backward => Slide { along: min(rest.low.x - own.high.x, 0.0) - gap }
    :outward => {
      // A small part stays close, since there may be something beyond it, such as a base plate.
      size = item_bounds(machine, place).span()
      Slide { outward: min(size.x + gap, 1.25 * max(size.x, size.y)) }
    }
  }
}
