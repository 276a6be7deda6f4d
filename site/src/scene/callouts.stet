// The balloons and tags that tie the picture to the lists beside it.
import ../geometry/space { Bounds, vector }
import ../rules/address { is_within }
import ../rules/job { Job, Step }
import ../rules/places { Place }
import ./camera { Camera }
import ./drawn_parts { DrawnPart }
import ./picture { Look }

// In pixels, the room that a balloon needs, and the length of its shortest leader.
pub const spacing = 28.0

// A step's balloon in the overview, which floats `rise` pixels above the point that it marks. The
// picture of the whole job has a kind of its own, in whole_job.stet.
pub data Callout { key step: Int, x: F64, y: F64, rise: F64 }

// Returns the positions of the parts that a step's balloon points at, which are those of the first
// copy that it takes off. A subassembly that's spread out has no one place, and so no balloon.
pub fn marked_parts(parts: [DrawnPart], job: Job, step: Step) -> List<Int> {
  if not job.opened_at(step).is_empty() { return [] }
  List.filled_by(parts.size, at => at).filter(at => parts[at].instance.is_within(step.pieces[0]))
}

// `marked` has a list of parts for each step.
pub fn callouts(
  parts: [DrawnPart],
  looks: [Look],
  marked: [List<Int>],
  camera: Camera,
) -> List<Callout> {
  var placed = List<Callout>()
  for step, positions in marked {
    if positions.is_empty() { continue }
    bounds = Bounds.of_all(positions.map(at => parts[at].bounds.moved(looks[at].offset)))
    (x, y) =
      camera.project(vector(bounds.center().x, bounds.high.y, bounds.center().z)) else continue
    if not (spacing / 2 < x < camera.width - spacing / 2 and 0.0 < y < camera.height) { continue }
    var rise = spacing
    while placed.any(other => (other.x - x).hypot(other.y - other.rise - (y - rise)) < spacing) {
      rise += spacing / 4
    }

    // In a crowd, a balloon that has been pushed out of the picture is left out.
    if rise < y { placed.push(Callout { step, x, y, rise }) }
  }

  placed
}

// In pixels, the room that's kept for a tag, and for the controls along the top and the bottom.
const tag_width = 150.0
const controls_height = 100.0

// More tags than this would cover the picture. The job sheet lists every use.
const max_tags = 8

// Names another use of the chosen part. If that's out of the picture, the tag waits at the edge,
// and `heading` is the way to it, in degrees clockwise from the right.
pub data Tag { use: Place, x: F64, y: F64, heading: F64? }

pub fn tags(parts: [DrawnPart], looks: [Look], uses: [Place], camera: Camera) -> List<Tag> {
  var placed = List<Tag>()
  for use in uses.first_items(max_tags) {
    at = parts.find_where(part => is_within(part.instance.address, use.address)) else continue
    bounds = parts[at].bounds.moved(looks[at].offset)
    (x, y) =
      camera.project(vector(bounds.center().x, bounds.low.y, bounds.center().z)) else continue
    var tag = keep_in_sight(Tag { use, x, y: y + spacing / 2, heading: none }, camera)
    shift = if tag.y > camera.height * 0.7 { -2.0 } else { 2.0 }
    while placed.any(
      other => (other.x - tag.x).abs() < tag_width and (other.y - tag.y).abs() < spacing
    ) {
      tag.y += shift
    }

    placed.push(tag)
  }

  placed
}

fn keep_in_sight(tag: Tag, camera: Camera) -> Tag {
  (middle_x, middle_y) = (camera.width / 2, camera.height / 2)
  (right, down) = (tag.x - middle_x, tag.y - middle_y)
  overshoot = max(
    right.abs() / max(middle_x - tag_width / 2, 1.0),
    down.abs() / max(middle_y - controls_height, 1.0),
  )
  if overshoot <= 1.0 { return tag }
  Tag {
    ..tag,
    x: middle_x + right / overshoot,
    y: middle_y + down / overshoot,
    heading: down.atan2(right).to_degrees(),
  }
}
