// What the picture should show: where each piece goes, how it's colored, and what's in the middle.
import ../geometry/space { Bounds, Vector }
import ../rules/address { Address, is_inside, is_within }
import ../rules/instance { Choice }
import ../rules/job { Step }
import ../rules/machine { Machine }
import ./pieces { Piece, Rail }
import ./spread { Slide, explode, pull }

// A `twin` is another use of the chosen part, and `current` is what a step is taking off.
pub type Tone = plain | chosen | twin | current

pub data Pose { offset: Vector, tone: Tone, is_shown: Bool = true }

// There's a pose for each piece. The camera looks at `center`, and takes in `radius` round it. It
// usually stands to the left, and goes round to watch a part that comes off to the right.
pub data Scene { poses: List<Pose>, center: Vector, radius: F64, is_seen_from_right: Bool = false }

// Whether a piece is in the copies that the job is about, as far as `depth` levels down.
fn reaches(choice: Choice, piece: Piece, depth: Int) -> Bool {
  choice.scope == :all_copies
    or piece.instance.copies.starts_with(choice.instance.copies.first_items(depth))
}

// Whether a piece is in the chosen part's assembly at `depth`, or at full depth, in the part
// itself.
fn is_with(choice: Choice, piece: Piece, depth: Int) -> Bool {
  is_within(piece.instance.address, choice.instance.address[..depth])
    and reaches(choice, piece, depth)
}

pub fn moves(choice: Choice, step: Step, piece: Piece) -> Bool {
  unit = step.place.address
  depth = unit.size - 1
  if not is_within(piece.instance.address, unit) or not reaches(choice, piece, depth) {
    return false
  }

  if choice.scope == :all_copies or not is_within(choice.instance.address, unit) { return true }
  wanted = choice.instance.copies[depth]
  wanted - step.covers <= piece.instance.copies[depth] <= wanted
}

// Whether a step lifts out a subassembly that has the chosen part in it.
pub fn is_carried_by(choice: Choice, step: Step) -> Bool {
  is_inside(choice.instance.address, step.place.address)
}

fn offset_along(rail: Rail, slide: Slide) -> Vector {
  rail.along.times(slide.along).plus(rail.outward.times(slide.outward))
}

// The exploded view. `spread` runs from 0, which is assembled, to 1.
pub fn overview(machine: Machine, pieces: [Piece], choice: Choice, spread: F64) -> Scene {
  target = choice.instance.address
  slides = explode(machine, target)
  uses = machine.uses_of(machine.place(target).slot.item).map(place => place.address)
  poses = pieces.map(piece => {
    var offset = Vector {}
    for depth, rail in piece.rails {
      slide = slides.get(piece.instance.address[..depth + 1]) else break
      if reaches(choice, piece, depth) { offset = offset.plus(offset_along(rail, slide)) }
    }

    Pose { offset: offset.times(spread), tone: overview_tone(piece, choice, uses) }
  })

  chosen = bounds_where(pieces, poses, piece => is_with(choice, piece, target.size))
  size = chosen.span().length()

  // The camera comes closer to a small part, but always takes in some of its neighbors.
  assembled = Bounds.of_all(pieces.map(piece => piece.bounds)).span().length()
  context = if target.is_empty() { 0.0 } else { (8 * size).clamp(assembled / 3, assembled) }
  Scene { poses, center: chosen.center(), radius: max(size / 2, context) }
}

fn overview_tone(piece: Piece, choice: Choice, uses: [Address]) -> Tone {
  depth = choice.instance.address.size
  if depth == 0 { return :plain }
  if is_with(choice, piece, depth) { return :chosen }
  if uses.any(use => is_within(piece.instance.address, use)) { :twin } else { :plain }
}

// Shows the machine just after the step at `current`. What earlier steps set aside has gone, and so
// has whatever a subassembly was lifted out of.
pub fn at_step(
  machine: Machine,
  pieces: [Piece],
  choice: Choice,
  steps: [Step],
  current: Int,
) -> Scene {
  var poses = pieces.map(piece => {
    is_chosen = is_with(choice, piece, choice.instance.address.size)
    Pose { offset: Vector {}, tone: if is_chosen { :chosen } else { :plain } }
  })

  var is_seen_from_right = false
  units = steps.map(step => step.place.address)
  for at, step in steps[..current + 1] {
    slide = pull(machine, step.place, Set.of(units[..at]))
    for index, edit pose in poses {
      is_moved = moves(choice, step, pieces[index])
      is_kept = if is_carried_by(choice, step) {
        is_with(choice, pieces[index], units[at].size)
      } else {
        not is_moved
      }

      if at < current and not is_kept { pose.is_shown = false }
      if not is_moved { continue }
      travel = offset_along(pieces[index].rails[units[at].size - 1], slide)
      pose.offset = pose.offset.plus(travel)
      if travel.x.abs() > 1.0 { is_seen_from_right = travel.x > 0.0 }
      if at == current and pose.tone != :chosen { pose.tone = :current }
    }
  }

  shown = bounds_where(pieces, poses, _ => true)
  Scene { poses, center: shown.center(), radius: shown.span().length() / 2, is_seen_from_right }
}

fn bounds_where(pieces: [Piece], poses: [Pose], is_wanted: fn(Piece) -> Bool) -> Bounds {
  var boxes = List<Bounds>()
  for at, piece in pieces {
    if poses[at].is_shown and is_wanted(piece) { boxes.push(piece.bounds.moved(poses[at].offset)) }
  }

  Bounds.of_all(boxes)
}
