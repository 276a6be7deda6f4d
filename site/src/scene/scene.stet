// What the picture should show: where each part goes, how it's colored, and what's in the middle.
import math { pi }
import ../geometry/space { Bounds, Vector }
import ../rules/address { Address, is_within }
import ../rules/instance { Choice, Instance }
import ../rules/job { Job, Step }
import ../rules/machine { Machine }
import ../rules/stop { Stop }
import ./drawn_parts { DrawnPart }
import ./spread { Slide, explode, pull }

// The `chosen` part only has that tone if it isn't being `replaced`. A `twin` is another use of it,
// and `current` is what a step is moving.
pub type Tone = plain | replaced | chosen | twin | current

pub data Pose { offset: Vector, tone: Tone, is_shown: Bool = true, is_faded: Bool = false }

// The camera usually stands to the left, and goes round to watch a part that comes off to the
// right. From the side, a long row of parts don't hide each other. `swing` is in radians.
pub table Viewpoint | swing: F64 {
  left              | 0.0
  side              | pi / 7
  right             | pi / 2
}

// There's a pose for each part. The camera looks at `center`, and takes in `radius` round it.
pub data Scene { poses: List<Pose>, center: Vector, radius: F64, viewpoint: Viewpoint = :left }

fn offset_along(part: DrawnPart, depth: Int, slide: Slide) -> Vector {
  rail = part.rails[depth]
  along = slide.along + slide.apart * F64(part.instance.copies[depth])
  rail.along.times(along).plus(rail.outward.times(slide.outward))
}

// How far each part slides to open just the copies that have one of the `targets` inside, or all
// of them for the whole machine. `spread` runs from 0, which is assembled, to 1.
pub fn offsets_to_show(
  machine: Machine,
  parts: [DrawnPart],
  targets: [Instance],
  spread: F64,
  bared: [Address] = [],
) -> List<Vector> {
  addresses = Set.of(targets.map(target => target.address))
  slides = explode(machine, addresses.keys(), Set.of(bared))
  opened = Set.of(targets.flat_map(target => target.enclosing()))
  is_all_open = targets.any(target => target.address.is_empty())
  parts.map(part => {
    var offset = Vector {}
    for depth in 0..part.rails.size {
      if not is_all_open and not opened.has(part.instance.outer(depth)) { break }
      offset =
        offset.plus(offset_along(part, depth, slides[copy part.instance.address[..depth + 1]]))
    }

    offset.times(spread)
  })
}

// The exploded view, which is centered on the chosen part and opens the job's subassemblies too.
pub fn overview(
  machine: Machine,
  parts: [DrawnPart],
  choice: Choice,
  job: Job,
  spread: F64,
) -> Scene {
  target = choice.instance.address
  chosen = choice.instances(machine)
  offsets = offsets_to_show(machine, parts, chosen + job.replaced, spread)
  uses = machine.uses_of(machine.place(target).slot.item).map(place => place.address)
  poses = List.filled_by(parts.size, at => Pose {
    offset: offsets[at],
    tone: overview_tone(parts[at], job, chosen, uses),
  })

  middle = bounds_where(parts, poses, part => part.is_in_any(chosen))
  size = middle.span().length()

  // The camera comes closer to a small part, but always takes in some of its neighbors.
  assembled = Bounds.of_all(parts.map(part => part.bounds)).span().length()
  context = if target.is_empty() { 0.0 } else { (8 * size).clamp(assembled / 3, assembled) }
  Scene { poses, center: middle.center(), radius: max(size / 2, context) }
}

fn overview_tone(part: DrawnPart, job: Job, chosen: [Instance], uses: [Address]) -> Tone {
  if part.is_in_any(job.replaced) { return :replaced }
  if chosen[0].address.is_empty() { return :plain }
  if part.is_in_any(chosen) { return :chosen }
  if uses.any(use => is_within(part.instance.address, use)) { :twin } else { :plain }
}

// Shows the machine once a stop's step has been done, or reversed. What earlier steps set aside has
// gone, and so has whatever a subassembly was lifted out of, until the job comes back to it.
pub fn at_stop(machine: Machine, parts: [DrawnPart], job: Job, stop: Stop) -> Scene {
  current = stop.step
  gone = Set.of(job.steps[..current].flat_map(step => step.pieces))
  in_hand = job.steps[current].pieces.map(piece => lump_of(piece, gone))
  var poses = parts.map(part => Pose {
    offset: Vector {},
    tone: if part.is_in_any(job.replaced) { :replaced } else { :plain },
    is_shown: in_hand.has(lump_of(part.instance, gone)),
  })

  var viewpoint = Viewpoint.left
  var cleared = Set<Address>()
  for at, step in job.steps[..current + 1] {
    leaving = machine.place(way_out(machine, step, cleared))
    slide = pull(machine, leaving, cleared)
    cleared.add(step.place.address)
    for index, edit pose in poses {
      if not parts[index].is_in_any(step.pieces) { continue }
      travel = offset_along(parts[index], leaving.address.size - 1, slide)
      if at < current or stop.direction == :taking_off { pose.offset = pose.offset.plus(travel) }
      if travel.x.abs() > 1.0 {
        viewpoint = if travel.x > 0.0 { :right } else { :left }
      }

      if at == current and pose.tone != :replaced { pose.tone = :current }
    }
  }

  shown = bounds_where(parts, poses, _ => true)
  Scene { poses, center: shown.center(), radius: shown.span().length() / 2, viewpoint }
}

// The place whose way a step's pieces go. A hidden seal that's all that's left of its subassembly
// goes the way that the subassembly would.
pub fn way_out(machine: Machine, step: Step, gone: Set<Address>) -> Address {
  own = step.place.address
  if step.is_needed() { return own }
  lifts = machine.teardown.links.filter(link => link.hides(own)).map(link => link.neighbor())
  lifts.filter(unit => not gone.has(unit)).min_by(unit => unit.size) else own
}

// What a piece is still joined to: the smallest unit round it that has `gone`, or else the machine.
pub fn lump_of(piece: Instance, gone: Set<Instance>) -> Instance {
  if piece.address.is_empty() or gone.has(piece) { piece } else { lump_of(piece.parent(), gone) }
}

fn bounds_where(parts: [DrawnPart], poses: [Pose], is_wanted: fn(DrawnPart) -> Bool) -> Bounds {
  var boxes = List<Bounds>()
  for at, part in parts {
    if poses[at].is_shown and is_wanted(part) { boxes.push(part.bounds.moved(poses[at].offset)) }
  }

  Bounds.of_all(boxes)
}
