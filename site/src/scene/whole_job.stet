// The picture that has every step's part in view, with a balloon for each step.
import ../geometry/solids { bounds_of }
import ../geometry/space { Bounds, Vector, vector }
import ../rules/job { Job }
import ../rules/machine { Machine }
import ./callouts { spacing }
import ./camera { Camera, Orbit }
import ./drawn_parts { DrawnPart }
import ./picture { Look }
import ./scene { Pose, Scene, Tone, Viewpoint, lump_of, offsets_to_show }

// A picture's size in pixels, and the room that's kept clear at each side, and above and below.
pub data Viewport { width: F64, height: F64, side: F64, end: F64 }

pub fn whole_job(
  machine: Machine,
  parts: [DrawnPart],
  job: Job,
  spread: F64,
  room: Viewport,
) -> Scene {
  offsets = offsets_to_show(
    machine,
    parts,
    job.replaced,
    spread,
    bared: job.steps.map(step => step.place.address),
  )
  removed = Set.of(job.steps.flat_map(step => step.pieces))
  var poses = List<Pose>(), boxes = List<Bounds>()
  for at, part in parts {
    is_faded = not removed.has(lump_of(part.instance, removed))
    tone = if part.is_in_any(job.replaced) { Tone.replaced } else { :plain }
    poses.push(Pose { offset: offsets[at], tone, is_faded })
    if not is_faded { boxes.push(part.bounds.moved(offsets[at])) }
  }

  center = Bounds.of_all(boxes).center()
  orbit = Orbit {}.swung(Viewpoint.side.swing)
  camera = orbit.camera(center, 1, room.width, room.height)

  // There's room for a row of balloons above the parts, and for one below.
  (across, down) = (room.width / 2 - room.side, room.height / 2 - room.end - spacing)
  fits = boxes
    .flat_map(box => box.corners())
    .map(
      corner => camera.radius_to_show(
        corner.minus(center),
        max(across, spacing),
        max(down, spacing),
      )
    )

  // A job on one small part still shows some of what it's on.
  context = Bounds.of_all(parts.map(part => part.bounds)).span().length() / 4
  radius = max(fits.max_by(fit => fit) else 0.0, context)
  Scene { poses, center, radius, viewpoint: :side }
}

// What a balloon points at: a part, by its position, and the box round its widest shape.
pub data Anchor { part: Int, bounds: Bounds }

// Returns an anchor for each step, or none for an empty subassembly. It's on a prominent part, and
// if possible, not one that a later step takes out.
pub fn step_anchors(machine: Machine, parts: [DrawnPart], job: Job) -> List<Anchor?> {
  removed = Set.of(job.steps.flat_map(step => step.pieces))
  job.steps.map(step => {
    own = List.filled_by(parts.size, at => at).filter(at => parts[at].is_in_any(step.pieces))
    best = try own.max_by(at => {
      (part, lump) = (parts[at], lump_of(parts[at].instance, removed))
      prominence = part.bounds.high.y + part.bounds.high.z
      (step.pieces.has(lump), job.replaced.has(lump), prominence.to_int_clamped())
    })

    shapes = machine.place(parts[best].instance.address).item.shapes
    widest = shapes.map(shape => bounds_of([shape])).max_by(box => box.high.y.to_int_clamped())
    Anchor { part: best, bounds: widest?.carried_by(parts[best].frame) else parts[best].bounds }
  })
}

pub data Spot { x: F64, y: F64 }

fn Spot.distance_to(self, other: Spot) -> F64 { (other.x - @x).hypot(other.y - @y) }

// A line leads from the balloon to its `tip`.
pub data Balloon { key step: Int, middle: Spot, tip: Spot, radius: F64 }

// Whether a balloon at `spot` would hide some of this one's line.
fn Balloon.passes_under(self, spot: Spot) -> Bool {
  (run, rise) = (@tip.x - @middle.x, @tip.y - @middle.y)
  along =
    ((spot.x - @middle.x) * run + (spot.y - @middle.y) * rise) / max(run * run + rise * rise, 1.0)
  share = along.clamp(0.0, 1.0)
  spot.distance_to(Spot { x: @middle.x + run * share, y: @middle.y + rise * share }) < @radius + 2.0
}

// Room for one balloon. It `covers` something if it's over a step's part or another balloon's line.
data Cell { middle: Spot, covers: Bool }

// Each balloon takes the best cell that's left of a grid, so no two overlap. One is only left out
// if its part has been turned or zoomed out of the picture.
pub fn job_balloons(
  parts: [DrawnPart],
  looks: [Look],
  anchors: [Anchor?],
  camera: Camera,
  room: Viewport,
) -> List<Balloon> {
  outlines = List
    .filled_by(parts.size, at => at)
    .filter(at => looks[at].is_solid())
    .map(at => outline(parts[at].bounds.moved(looks[at].offset), camera))

  // The balloons only shrink if there are too many for the picture.
  var pitch = spacing
  while pitch > 1.0 and room.columns(pitch) * room.rows(pitch) < anchors.size { pitch *= 0.95 }

  var cells = grid(room, pitch, outlines), balloons = List<Balloon>()
  for step, anchor in anchors {
    tips = anchor.map(on => tips_of(on.bounds.moved(looks[on.part].offset), camera)) else []
    if anchor is not none and tips.is_empty() { continue }
    choices = best_cells(cells, tips).map(cell => Balloon {
      step,
      middle: cell.middle,
      radius: pitch * 3 / 7,
      tip: tips.min_by(tip => tip.distance_to(cell.middle).to_int_clamped()) else cell.middle,
    })

    balloon =
      choices.min_by(choice => balloons.any(other => choice.passes_under(other.middle))) else break
    cells.retain(cell => cell.middle != balloon.middle)
    for edit cell in cells {
      cell.covers = cell.covers or balloon.passes_under(cell.middle)
    }

    balloons.push(balloon)
  }

  balloons
}

fn best_cells(cells: [Cell], tips: [Spot]) -> List<Cell> {
  costs = cells.map(cell => cost(cell, tips))
  order = List.filled_by(cells.size, at => at).sorted_by(at => costs[at])
  order.first_items(12).map(at => cells[at])
}

fn Viewport.columns(self, pitch: F64) -> Int {
  ((@width - 2 * @side) / pitch).to_int_clamped(0, 1000)
}

fn Viewport.rows(self, pitch: F64) -> Int { ((@height - 2 * @end) / pitch).to_int_clamped(0, 1000) }

fn grid(room: Viewport, pitch: F64, outlines: [Bounds]) -> List<Cell> {
  columns = room.columns(pitch)
  List.filled_by(columns * room.rows(pitch), at => {
    x = room.side + (F64(at % columns) + 0.5) * pitch
    y = room.end + (F64(at / columns) + 0.5) * pitch
    covers = outlines.any(box => {
      box.low.x - pitch / 2 < x < box.high.x + pitch / 2
        and box.low.y - pitch / 2 < y < box.high.y + pitch / 2
    })

    Cell { middle: Spot { x, y }, covers }
  })
}

// A balloon is best close to its part, straight above or below it, and over none of the others.
fn cost(cell: Cell, tips: [Spot]) -> Int {
  reach = tips.map(tip => {
    (tip.distance_to(cell.middle) + (tip.x - cell.middle.x).abs() / 2).to_int_clamped(0, 1_000_000)
  })

  (reach.min() else 0) + if cell.covers { 120 } else { 0 }
}

// The pixels that a box takes up on the screen.
fn outline(box: Bounds, camera: Camera) -> Bounds {
  seen = box.corners().filter_map(corner => camera.project(corner))
  Bounds.around(seen.map(((x, y)) => vector(x, y, 0)))
}

// Where a line may end on a part, which is at its top or its bottom, if that's in the picture.
fn tips_of(box: Bounds, camera: Camera) -> List<Spot> {
  [box.high.y, box.low.y]
    .filter_map(height => camera.project(Vector { ..box.center(), y: height }))
    .map(((x, y)) => Spot { x, y })
    .filter(tip => 0.0 < tip.x < camera.width and 0.0 < tip.y < camera.height)
}
