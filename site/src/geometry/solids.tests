import ../rules/drafting { box, cone, hex, ring, tube }
import ../rules/shape { Form }
import ./space { Ray }

// This only comes out right if the surface is closed, and every triangle faces outward.
fn volume(shape: Shape) -> F64 {
  var total = 0.0
  for corner in mesh_of([shape]).corners.chunks(3) {
    total += corner[0].position.dot(corner[1].position.cross(corner[2].position)) / 6
  }

  total
}

test "each solid has the volume that geometry gives it" {
  expect volume(box(5, 2, 3, 4)).is_near(24, 1e-6)
  expect volume(hex(5, 10, 2)).is_near(25.98, 0.01)
  expect volume(tube(5, 10, 4, 2)).is_near(30 * pi, 0.5)
  expect volume(cone(5, 3, 4, 2)).is_near(7 * pi, 0.1)

  // A wire has eight sides, so its cross-section has the area of an octagon.
  expect volume(ring(5, 2, 22)).is_near(2.828 * 10 * tau, 1)
}

test "a shape stays within its bounds" {
  shape = Shape {
    form: each(Form.all),
    start: 7,
    length: each(0.1, 30.0),
    width: each(1.0, 50.0),
    bore: each(0.0, 90.0),
    count: each(1, 9),
  }

  bounds = bounds_of([shape])
  both = Bounds.around(mesh_of([shape]).corners.map(corner => corner.position) + bounds.corners())
  expect both.span().minus(bounds.span()).length() < 1e-6
}

test "a ray meets a tube's wall, and passes through its bore" {
  mesh = mesh_of([tube(5, 10, 8, 4)])
  forward = vector(1, 0, 0)
  wall = mesh.crossings(Ray { origin: vector(0, 3, 0.1), direction: forward })
  expect wall.map(distance => distance.to_fixed(1)).sorted() == ["15.0", "5.0"]
  expect mesh.crossings(Ray { origin: vector(0, 1, 0), direction: forward }).is_empty()
}
