// A rough model of what's in whose way. It goes by the shapes in the picture, and reads no ties.
import math { pi, tau }
import ../geometry/space { Bounds, Vector, round_axis, vector }
import ../rules/address { is_within }
import ../rules/instance { Instance }
import ../rules/machine { Machine }
import ../rules/shape { Shape }
import ../scene/drawn_parts { DrawnPart, drawn_parts_of }
import ../scene/spread { pull }

// Probes run this many mm under a surface, so that a sliding fit isn't a collision.
const skin = 0.2

// This is half as thick as the thinnest part.
const least_stride = 0.5

// This is longer than any of the machines.
const past_the_end = 1000.0

// A tube between two radii, or if it has a depth, a box.
data Block { start: F64, end: F64, inner: F64, outer: F64, half_depth: F64? = none }

// Teeth, blades and wires count as all the room that they'd sweep if they turned.
fn blocks_of(shape: Shape) -> List<Block> {
  (outer, bore, end) = (shape.width / 2, shape.bore / 2, shape.start + shape.length)
  whole = Block { start: shape.start, end, inner: bore, outer }
  match shape.form {
    :box => [Block { ..whole, half_depth: shape.second / 2 }]
    :ring | :balls => [Block { ..whole, inner: outer - shape.length }]
    :spring => [Block { ..whole, inner: outer - shape.length / F64(shape.count + 1) / 2 }]
    :cone => sliced(shape, if bore == 0.0 { F64.infinity() } else { outer - bore }, share => {
      (share, outer + share * (shape.second / 2 - outer))
    })
    :cage => sliced(shape, 1, share => {
      ((share * pi / 2).sin(), bore + (share * pi / 2).cos() * (outer - bore))
    })
    :tube | :hex | :gear | :ball | :blades => [whole]
  }
}

// `outline` goes from 0 to 1, and gives a share of the shape's length and the radius there.
fn sliced(shape: Shape, wall: F64, outline: fn(F64) -> (F64, F64)) -> List<Block> {
  List.filled_by(6, at => {
    (near, far) = (outline(F64(at) / 6), outline(F64(at + 1) / 6))
    Block {
      start: shape.start + near.0 * shape.length,
      end: shape.start + far.0 * shape.length,
      inner: max(min(near.1, far.1) - wall, 0.0),
      outer: max(near.1, far.1),
    }
  })
}

// A point is at least this far from the block. It's negative inside.
fn Block.gap(self, point: Vector) -> F64 {
  along = max(@start - point.x, point.x - @end)
  if @half_depth is some(half) {
    return max(along, max(point.y.abs() - @outer, point.z.abs() - half))
  }

  radius = (point.y * point.y + point.z * point.z).sqrt()
  outside = max(along, radius - @outer)
  if @inner > 0.0 { max(outside, @inner - radius) } else { outside }
}

// Points just inside the face that the block starts with.
fn Block.face(self) -> List<Vector> {
  (x, sides) = (@start + skin, [-1.0, 0.0, 1.0])
  if @half_depth is some(half) {
    return sides.flat_map(y => sides.map(z => vector(x, y * (@outer - skin), z * (half - skin))))
  }

  [@inner + skin, @outer - skin].flat_map(
    radius => List.filled_by(12, at => round_axis(x, radius, F64(at) * tau / 12))
  )
}

data Probe { from: Vector, travel: Vector }

// A part as blocks, with probes that run through each from end to end.
data Solid { part: DrawnPart, is_fastener: Bool, blocks: List<Block>, probes: List<Probe> }

// How far a bolt or a screw reaches below its head, and so has to move to be free.
fn Solid.shank(self) -> F64? {
  if @is_fastener and @blocks[0].start < 0.0 { -@blocks[0].start } else { none }
}

fn solid_of(machine: Machine, part: DrawnPart) -> Solid {
  item = machine.design.items[part.item]
  blocks = item.shapes.flat_map(blocks_of)
  probes = blocks.flat_map(block => block.face().map(point => Probe {
    from: part.frame.point(point),
    travel: part.frame.x.times(block.end - block.start - 2 * skin),
  }))

  Solid { part, is_fastener: item.role == :fastener, blocks, probes }
}

fn Solid.is_met_by(self, probe: Probe, margin: F64) -> Bool {
  from = @part.frame.local_direction(probe.from.minus(@part.frame.origin))
  (heading, length) = (@part.frame.local_direction(probe.travel.unit()), probe.travel.length())
  for block in @blocks {
    var gone = 0.0
    loop {
      gap = block.gap(from.plus(heading.times(gone)))
      if gap < margin { return true }
      if gone >= length { break }
      gone = min(gone + max(gap, least_stride), length)
    }
  }

  false
}

fn are_apart(a: Bounds, b: Bounds) -> Bool {
  [a.low.minus(b.high), b.low.minus(a.high)].any(gap => max(gap.x, max(gap.y, gap.z)) > 1.0)
}

fn meet(a: Solid, b: Solid, margin: F64) -> Bool {
  if are_apart(a.part.bounds, b.part.bounds) { return false }
  a.probes.any(probe => b.is_met_by(probe, margin))
    or b.probes.any(probe => a.is_met_by(probe, margin))
}

fn Solid.runs_into(self, other: Solid, travel: Vector) -> Bool {
  swept = Bounds.of_all([@part.bounds, @part.bounds.moved(travel)])
  if are_apart(swept, other.part.bounds) { return false }

  // A screw can't be undone while its head is buried.
  is_undone = @shank() is not none and travel.dot(@part.frame.x) > 0.0
  head = Probe { from: @part.frame.point(vector(skin, 0, 0)), travel }
  if is_undone and other.is_met_by(head, 0) { return true }

  // Holes aren't drawn, so a part that's sunk in another slides free, unless it's pinned there.
  if meet(self, other, 0) { return other.is_fastener and not @is_fastener }
  @probes.any(probe => other.is_met_by(Probe { ..probe, travel }, 0))
    or other.probes.any(probe => @is_met_by(Probe { ..probe, travel: travel.times(-1) }, 0))
}

// Whether one copy of a part or a subassembly is, or is in, one copy of another.
pub fn belongs_to(inner: Instance, outer: Instance) -> Bool {
  is_within(inner.address, outer.address) and inner.copies.starts_with(outer.copies)
}

// The parts that a unit touches, and those that it would hit on its way off the whole machine.
pub data Surroundings { touching: List<Instance> = [], in_path: List<Instance> = [] }

// Each copy of a part or a subassembly is a unit of its own.
pub fn survey(machine: Machine) -> Map<Instance, Surroundings> {
  solids = drawn_parts_of(machine).map(part => solid_of(machine, part))
  var around = Map<Instance, Surroundings>()
  for solid in solids {
    for depth in 1..=solid.part.rails.size {
      unit = unit_of(solid.part, depth)
      if not around.has(unit) { around[unit] = surroundings(machine, solids, unit) }
    }
  }

  around
}

// The unit that a part belongs to, `depth` levels down.
pub fn unit_of(part: DrawnPart, depth: Int) -> Instance {
  Instance { address: part.instance.address[..depth], copies: part.instance.copies[..depth] }
}

fn surroundings(machine: Machine, solids: [Solid], unit: Instance) -> Surroundings {
  place = machine.place(unit.address)
  slide = pull(machine, place, Set())
  var found = Surroundings {}
  for own in solids {
    if not belongs_to(own.part.instance, unit) { continue }
    rail = own.part.rails[unit.address.size - 1]
    reach = if place.is_assembly() { past_the_end } else { own.shank() else past_the_end }
    along = if slide.along == 0.0 { 0.0 } else { reach.copysign(slide.along) }
    travel = rail.along.times(along).plus(rail.outward.times(slide.outward))
    for other in solids {
      instance = other.part.instance
      if belongs_to(instance, unit) { continue }
      if meet(own, other, least_stride) { found.touching.push_unique(copy instance) }
      if own.runs_into(other, travel) { found.in_path.push_unique(copy instance) }
    }
  }

  found
}
