// Points, frames and boxes in three dimensions. A machine's axis is x, and y is up.

pub data Vector { x: F64 = 0.0, y: F64 = 0.0, z: F64 = 0.0 }

pub fn vector(x: F64, y: F64, z: F64) -> Vector { Vector { x, y, z } }

// A point by its distance along the axis, its distance from it, and its radians from straight up.
pub fn round_axis(along: F64, radius: F64, angle: F64) -> Vector {
  vector(along, radius * angle.cos(), radius * angle.sin())
}

pub fn Vector.plus(self, other: Vector) -> Vector {
  vector(@x + other.x, @y + other.y, @z + other.z)
}

pub fn Vector.minus(self, other: Vector) -> Vector {
  vector(@x - other.x, @y - other.y, @z - other.z)
}

pub fn Vector.times(self, factor: F64) -> Vector { vector(@x * factor, @y * factor, @z * factor) }
pub fn Vector.dot(self, other: Vector) -> F64 { @x * other.x + @y * other.y + @z * other.z }
pub fn Vector.length(self) -> F64 { @dot(self).sqrt() }

pub fn Vector.unit(self) -> Vector {
  if @length() == 0.0 { self } else { @times(1.0 / @length()) }
}

pub fn Vector.cross(self, other: Vector) -> Vector {
  vector(@y * other.z - @z * other.y, @z * other.x - @x * other.z, @x * other.y - @y * other.x)
}

pub fn Vector.toward(self, goal: Vector, share: F64) -> Vector {
  @plus(goal.minus(self).times(share))
}

// Where a part's own origin and axes are.
pub data Frame {
  origin: Vector = Vector {},
  x: Vector = Vector { x: 1.0 },
  y: Vector = Vector { y: 1.0 },
  z: Vector = Vector { z: 1.0 },
}

pub fn Frame.direction(self, local: Vector) -> Vector {
  @x.times(local.x).plus(@y.times(local.y)).plus(@z.times(local.z))
}

pub fn Frame.point(self, local: Vector) -> Vector { @origin.plus(@direction(local)) }

pub fn Frame.local_direction(self, direction: Vector) -> Vector {
  vector(@x.dot(direction), @y.dot(direction), @z.dot(direction))
}

// Returns where `inner` is, if it's measured from this frame.
pub fn Frame.carry(self, inner: Frame) -> Frame {
  Frame {
    origin: @point(inner.origin),
    x: @direction(inner.x),
    y: @direction(inner.y),
    z: @direction(inner.z),
  }
}

pub fn Frame.moved(self, offset: Vector) -> Frame { Frame { ..self, origin: @origin.plus(offset) } }

pub data Bounds { low: Vector, high: Vector }

// With no points, it's a box of no size at the origin.
pub fn Bounds.around(points: [Vector]) -> Bounds {
  var low = points.first() else Vector {}
  var high = low
  for point in points {
    low = vector(min(low.x, point.x), min(low.y, point.y), min(low.z, point.z))
    high = vector(max(high.x, point.x), max(high.y, point.y), max(high.z, point.z))
  }

  Bounds { low, high }
}

pub fn Bounds.of_all(boxes: [Bounds]) -> Bounds {
  Bounds.around(boxes.flat_map(box => [box.low, box.high]))
}

pub fn Bounds.center(self) -> Vector { @low.toward(@high, 0.5) }
pub fn Bounds.span(self) -> Vector { @high.minus(@low) }

pub fn Bounds.corners(self) -> List<Vector> {
  [@low.x, @high.x].flat_map(x => [@low.y, @high.y].flat_map(y => [
    vector(x, y, @low.z),
    vector(x, y, @high.z),
  ]))
}

pub fn Bounds.carried_by(self, frame: Frame) -> Bounds {
  Bounds.around(@corners().map(corner => frame.point(corner)))
}

pub fn Bounds.moved(self, offset: Vector) -> Bounds {
  Bounds { low: @low.plus(offset), high: @high.plus(offset) }
}

pub data Ray { origin: Vector, direction: Vector }
