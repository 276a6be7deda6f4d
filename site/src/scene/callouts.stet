// The numbered balloons that tie the picture to the list of steps.
import ../geometry/space { Bounds, vector }
import ../rules/job { Step }
import ./camera { Camera }
import ./picture { Look }
import ./pieces { Piece }
import ./scene { Choice }

// In pixels, the room that a balloon needs, and the length of its shortest leader.
const spacing = 28.0

// A step's balloon floats `rise` pixels above the point that it marks.
pub data Callout { key step: Int, x: F64, y: F64, rise: F64 }

// Returns the positions of the pieces that a step's balloon points at, which are those of the first
// copy that it takes off. A subassembly that's spread out has no one place, and so no balloon.
pub fn marked_pieces(pieces: [Piece], choice: Choice, step: Step) -> List<Int> {
  if choice.is_carried_by(step) { return [] }
  first = pieces.first_where(piece => choice.moves(step, piece)) else return []
  copies = first.instance.copies[..step.place.address.size]
  List
    .filled_by(pieces.size, at => at)
    .filter(at => choice.moves(step, pieces[at]) and pieces[at].instance.copies.starts_with(copies))
}

// `marked` has a list of pieces for each step.
pub fn callouts(
  pieces: [Piece],
  looks: [Look],
  marked: [List<Int>],
  camera: Camera,
) -> List<Callout> {
  var placed = List<Callout>()
  for step, positions in marked {
    if positions.is_empty() { continue }
    bounds = Bounds.of_all(positions.map(at => pieces[at].bounds.moved(looks[at].offset)))
    (x, y) =
      camera.project(vector(bounds.center().x, bounds.high.y, bounds.center().z)) else continue
    var rise = spacing
    while placed.any(other => (other.x - x).hypot(other.y - other.rise - (y - rise)) < spacing) {
      rise += spacing / 4
    }

    placed.push(Callout { step, x, y, rise })
  }

  placed
}
