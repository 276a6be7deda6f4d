// Finds what's under the pointer. A faded part is only found where there's no solid one.
import ../geometry/mesh { Mesh }
import ../geometry/space { Bounds, Ray }
import ../rules/address { Id }
import ../rules/instance { Instance }
import ./drawn_parts { DrawnPart }
import ./picture { Look }

pub fn first_hit(
  parts: [DrawnPart],
  looks: [Look],
  meshes: Map<Id, Mesh>,
  ray: Ray,
  cut_side: F64,
) -> Instance? {
  var nearest = F64.infinity(), is_solid = false, found: Instance? = none
  for at, part in parts {
    look = looks[at]
    if look.is_gone() or not passes_near(ray, part.bounds.moved(look.offset)) { continue }
    frame = part.frame.moved(look.offset)
    local = Ray {
      origin: frame.local_direction(ray.origin.minus(frame.origin)),
      direction: frame.local_direction(ray.direction),
    }

    var crossings = meshes[part.item].crossings(local)
    crossings.retain(along => (ray.origin.z + ray.direction.z * along) * look.cut(cut_side) <= 0.0)
    distance = crossings.min() else continue
    is_better = if look.is_solid() == is_solid { distance < nearest } else { look.is_solid() }
    if is_better {
      (nearest, is_solid, found) = (distance, look.is_solid(), copy part.instance)
    }
  }

  found
}

// This cheap test spares most parts from having each of their triangles tried.
fn passes_near(ray: Ray, bounds: Bounds) -> Bool {
  bounds.center().minus(ray.origin).cross(ray.direction).length() <= bounds.span().length() / 2
}
