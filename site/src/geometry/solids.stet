// Turns a part's list of shapes into triangles.
import math { pi, tau }
import ../rules/shape { Shape }
import ./mesh { Mesh, Vertex }
import ./space { Bounds, Vector, round_axis, vector }

pub fn mesh_of(shapes: [Shape]) -> Mesh {
  var mesh = Mesh {}
  for shape in shapes {
    radius = shape.width / 2
    match shape.form {
      :tube => add_cone(edit mesh, shape, radius)
      :cone => add_cone(edit mesh, shape, shape.second / 2)
      :hex => add_prism(edit mesh, shape, List.filled(6, radius))
      :gear => add_gear(edit mesh, shape)
      :ball => add_ball(edit mesh, vector(middle_of(shape), 0, 0), shape.length / 2, radius)
      :balls => add_balls(edit mesh, shape)
      :ring => add_coil(edit mesh, shape, shape.length / 2, 1)
      :spring => add_coil(edit mesh, shape, shape.length / F64(shape.count + 1) / 4, shape.count)
      :box => add_box(edit mesh, shape)
      :blades => add_blades(edit mesh, shape)
      :cage => add_cage(edit mesh, shape)
    }
  }

  mesh
}

pub fn bounds_of(shapes: [Shape]) -> Bounds {
  Bounds.of_all(shapes.map(shape => {
    height: F64 = if shape.form == :cone { max(shape.width, shape.second) } else { shape.width }
    depth: F64 = if shape.form == :box { shape.second } else { height }
    Bounds {
      low: vector(shape.start, -height / 2, -depth / 2),
      high: vector(end_of(shape), height / 2, depth / 2),
    }
  }))
}

fn middle_of(shape: Shape) -> F64 { shape.start + shape.length / 2 }
fn end_of(shape: Shape) -> F64 { shape.start + shape.length }

// A bore that's too wide for its shape leaves a thin wall, so that there's still something to see.
fn bore_within(shape: Shape, radius: F64) -> F64 { min(shape.bore / 2, radius * 0.99) }

fn angles(count: Int) -> List<F64> { List.filled_by(count, at => F64(at) * tau / F64(count)) }

// A hollow cone's wall is as thick at one end as at the other.
fn add_cone(edit mesh: Mesh, shape: Shape, end_radius: F64) {
  (start, end, radius) = (F64(shape.start), end_of(shape), shape.width / 2)
  bore = bore_within(shape, radius)
  end_bore = if bore == 0.0 { 0.0 } else { max(end_radius - (radius - bore), 0.0) }
  mesh.add_turned([(start, radius), (end, end_radius), (end, end_bore), (start, bore)])
}

fn add_gear(edit mesh: Mesh, shape: Shape) {
  tip = shape.width / 2
  root = tip * (1.0 - min(2.6 / F64(shape.count), 0.25))
  add_prism(edit mesh, shape, [root, tip, tip, root].repeat(shape.count))
}

// `radii` are those of the outline's corners, which are spread evenly round the axis.
fn add_prism(edit mesh: Mesh, shape: Shape, radii: [F64]) {
  (turns, length) = (angles(radii.size), vector(shape.length, 0, 0))
  bore = bore_within(shape, radii.min() else 0.0)
  rim = List.filled_by(radii.size, at => round_axis(shape.start, radii[at], turns[at]))
  hole = turns.map(turn => round_axis(shape.start, bore, turn))
  for at, turn in turns {
    next = (at + 1) % turns.size
    (a, b, c, d) = (rim[at], rim[next], hole[next], hole[at])
    outside = round_axis(0, 1, turn)
    mesh.add_face([a, b, c, d], length.times(-1))
    mesh.add_face([a.plus(length), b.plus(length), c.plus(length), d.plus(length)], length)
    mesh.add_face([a, b, b.plus(length), a.plus(length)], outside)
    if bore > 0.0 {
      mesh.add_face([d, c, c.plus(length), d.plus(length)], outside.times(-1))
    }

    mesh.creases.extend([a, a.plus(length)])
  }

  for outline in [rim, hole] {
    mesh.add_loop(outline)
    mesh.add_loop(outline.map(point => point.plus(length)))
  }
}

fn add_ball(edit mesh: Mesh, center: Vector, half_length: F64, radius: F64) {
  mesh.add_surface(10, 16, (down, turn) => {
    (along, out) = ((down * pi).cos(), (down * pi).sin())
    Vertex {
      position: center.plus(round_axis(along * half_length, out * radius, turn * tau)),
      normal: round_axis(along * radius, out * half_length, turn * tau).unit(),
    }
  })
}

fn add_balls(edit mesh: Mesh, shape: Shape) {
  radius = min(shape.length, shape.width) / 2
  for turn in angles(shape.count) {
    add_ball(
      edit mesh,
      round_axis(middle_of(shape), shape.width / 2 - radius, turn),
      radius,
      radius,
    )
  }
}

// A ring is one turn of a wire that's as thick as the shape is long.
fn add_coil(edit mesh: Mesh, shape: Shape, widest_wire: F64, turns: Int) {
  wire = min(widest_wire, shape.width / 4)
  mesh.add_surface(max(turns * 24, 48), 8, (share, twist) => {
    turn = share * F64(turns) * tau
    along = middle_of(shape) + (share - 0.5) * (shape.length - 2 * widest_wire)
    normal = round_axis((twist * tau).cos(), (twist * tau).sin(), turn)
    Vertex {
      position: round_axis(along, shape.width / 2 - wire, turn).plus(normal.times(wire)),
      normal,
    }
  })
}

fn add_box(edit mesh: Mesh, shape: Shape) {
  (up, across) = (vector(0, shape.width / 2, 0), vector(0, 0, shape.second / 2))
  mesh.add_block(
    rectangle(vector(shape.start, 0, 0), up, across),
    rectangle(vector(end_of(shape), 0, 0), up, across),
  )
}

fn rectangle(center: Vector, up: Vector, across: Vector) -> [Vector; 4] {
  (top, bottom) = (center.plus(up), center.minus(up))
  [top.plus(across), top.minus(across), bottom.minus(across), bottom.plus(across)]
}

// Each blade is a petal that's bent along a screw's thread, and has a front and a back.
fn add_blades(edit mesh: Mesh, shape: Shape) {
  (tip, sweep) = (shape.width / 2, min(tau / F64(shape.count) * 0.8, 1.3))
  root = bore_within(shape, tip)
  for turn in angles(shape.count) {
    for side in [-1.0, 1.0] {
      mesh.add_surface(10, 6, (row, column) => {
        out = (row * pi / 2).sin()
        radius = root + (tip - root) * out
        chord = (column - 0.5) * max(1.0 - out.powi(5), 0.0).sqrt()
        angle = turn + (chord + out * 0.3) * sweep
        slope = round_axis(sweep * radius, -shape.length, angle + pi / 2)
        bulge = side * (column * pi).sin() * (1.0 - out) * shape.length * 0.06
        Vertex {
          position: round_axis(middle_of(shape) + chord * shape.length + bulge, radius, angle),
          normal: slope.unit().times(side),
        }
      })
    }
  }
}

// A dome of wires, from a rim at the shape's start to the bore at its end.
fn add_cage(edit mesh: Mesh, shape: Shape) {
  wire = min(0.9, min(shape.length, shape.width) / 4)
  rim = shape.width / 2 - wire
  (hub, height) = (bore_within(shape, rim), shape.length - 2 * wire)
  for turn in angles(shape.count) {
    mesh.add_surface(8, 5, (share, twist) => {
      (up, out) = ((share * pi / 2).sin(), (share * pi / 2).cos())
      away = round_axis(up * (rim - hub), out * height, turn).unit()
      normal =
        away.times((twist * tau).cos()).plus(round_axis(0, (twist * tau).sin(), turn + pi / 2))
      center = round_axis(shape.start + wire + up * height, hub + out * (rim - hub), turn)
      Vertex { position: center.plus(normal.times(wire)), normal }
    })
  }
}
