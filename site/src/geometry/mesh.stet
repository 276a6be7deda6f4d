// Surfaces made of triangles.
import math { tau }
import ./space { Ray, Vector, round_axis }

// The number of flat sides that stand in for a circle.
const sides = 48

pub data Vertex { position: Vector, normal: Vector }

// Each three of `corners` are a triangle, counterclockwise from outside. Each two of `creases` are
// the ends of a sharp edge, which is drawn as a line.
pub data Mesh { corners: List<Vertex> = [], creases: List<Vector> = [] }

// The corners may go round either way, since their normals say which side is out.
fn Mesh.add_quad(edit self, a: Vertex, b: Vertex, c: Vertex, d: Vertex) {
  facing = c.position.minus(a.position).cross(d.position.minus(b.position))
  if facing.dot(a.normal.plus(c.normal)) >= 0.0 {
    @corners.extend([a, b, c, a, c, d])
  } else {
    @corners.extend([a, c, b, a, d, c])
  }
}

// `outside` only has to point roughly the way that the face does.
pub fn Mesh.add_face(edit self, points: [Vector; 4], outside: Vector) {
  facing = points[2].minus(points[0]).cross(points[3].minus(points[1])).unit()
  normal = if facing.dot(outside) >= 0.0 { facing } else { facing.times(-1.0) }
  corners = points.map(position => Vertex { position, normal })
  @add_quad(corners[0], corners[1], corners[2], corners[3])
}

// Adds a smooth surface, from a function of two numbers that each run from 0 to 1.
pub fn Mesh.add_surface(edit self, rows: Int, columns: Int, vertex_at: fn(F64, F64) -> Vertex) {
  grid = List.filled_by(rows + 1, row => {
    List.filled_by(
      columns + 1,
      column => vertex_at(F64(row) / F64(rows), F64(column) / F64(columns)),
    )
  })

  for row in 0..rows {
    (near, far) = (grid[row], grid[row + 1])
    for at in 0..columns { @add_quad(near[at], far[at], far[at + 1], near[at + 1]) }
  }
}

// Spins an outline round the axis, as on a lathe. Its points are (along, radius), and it runs
// forward along the outside and back along the bore.
pub fn Mesh.add_turned(edit self, outline: [(F64, F64)]) {
  for at, (along, radius) in outline {
    (next_along, next_radius) = outline[(at + 1) % outline.size]
    (run, rise) = (next_along - along, next_radius - radius)
    if radius == 0.0 and next_radius == 0.0 { continue }
    @add_surface(1, sides, (share, turn) => Vertex {
      position: round_axis(along + run * share, radius + rise * share, turn * tau),
      normal: round_axis(-rise, run, turn * tau).unit(),
    })

    if radius > 0.0 {
      @add_loop(List.filled_by(sides, side => round_axis(along, radius, F64(side) * tau / sides)))
    }
  }
}

// Adds a solid with six faces, from two opposite ones.
pub fn Mesh.add_block(edit self, near: [Vector; 4], far: [Vector; 4]) {
  (near_middle, far_middle) = (near[0].toward(near[2], 0.5), far[0].toward(far[2], 0.5))
  @add_face(near, near_middle.minus(far_middle))
  @add_face(far, far_middle.minus(near_middle))
  for at in 0..4 {
    next = (at + 1) % 4
    outside = near[at].toward(near[next], 0.5).minus(near_middle)
    @add_face([near[at], near[next], far[next], far[at]], outside)
    @creases.extend([near[at], far[at]])
  }

  @add_loop(near)
  @add_loop(far)
}

pub fn Mesh.add_loop(edit self, points: [Vector]) {
  for at, point in points { @creases.extend([point, points[(at + 1) % points.size]]) }
}

// Returns how far along a ray each of its crossings of the surface is.
pub fn Mesh.crossings(self, ray: Ray) -> List<F64> {
  var distances = List<F64>()
  for at in 0..@corners.size by 3 {
    found =
      crossing(ray, @corners[at].position, @corners[at + 1].position, @corners[at + 2].position)
    if found is some(distance) { distances.push(distance) }
  }

  distances
}

// This is Möller and Trumbore's test of a ray against a triangle.
fn crossing(ray: Ray, a: Vector, b: Vector, c: Vector) -> F64? {
  (first, second, start) = (b.minus(a), c.minus(a), ray.origin.minus(a))
  (across, up) = (ray.direction.cross(second), start.cross(first))
  scale = first.dot(across)
  if scale.abs() < 1e-9 { return none }
  (u, v, distance) =
    (start.dot(across) / scale, ray.direction.dot(up) / scale, second.dot(up) / scale)
  if u >= 0.0 and v >= 0.0 and u + v <= 1.0 and distance > 0.0 { distance } else { none }
}
