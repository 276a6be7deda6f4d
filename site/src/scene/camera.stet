// Where the machine is seen from, and where each point of it lands on the screen.
import ../geometry/space { Frame, Ray, Vector, vector }

// How far the eye is from the center of the picture, as a multiple of the picture's radius.
const eye_distance = 6.0

// The part of the camera that a person moves. Its angles are in radians.
pub data Orbit { yaw: F64 = -0.78, pitch: F64 = 0.46, zoom: F64 = 1.0, is_cutaway: Bool = false }

pub fn Orbit.follow(edit self, right: F64, down: F64, scale: F64) {
  @yaw -= right * 0.008
  @pitch = (@pitch + down * 0.008).clamp(-1.4, 1.4)
  @zoom = (@zoom * scale).clamp(0.25, 8.0)
}

pub fn Orbit.swung(self, radians: F64) -> Orbit { Orbit { ..self, yaw: @yaw + radians } }

// `eye` looks down its own negative z axis. `focal_length`, `width` and `height` are in pixels.
// `cut_side` is the sign of z in the half of the machine that's cut away, or 0 if it's whole.
pub data Camera {
  eye: Frame,
  distance: F64,
  focal_length: F64,
  width: F64,
  height: F64,
  cut_side: F64,
}

pub fn Orbit.camera(self, center: Vector, radius: F64, width: F64, height: F64) -> Camera {
  back = vector(@yaw.sin() * @pitch.cos(), @pitch.sin(), @yaw.cos() * @pitch.cos())
  right = vector(@yaw.cos(), 0, -@yaw.sin())
  distance = max(radius, 1.0) * eye_distance
  Camera {
    eye: Frame {
      origin: center.plus(back.times(distance)),
      x: right,
      y: back.cross(right),
      z: back,
    },
    distance,
    focal_length: min(width, height) / 2 * eye_distance * @zoom,
    width,
    height,
    cut_side: if @is_cutaway { 1.0.copysign(back.z) } else { 0.0 },
  }
}

// Returns a point's pixels from the top left corner, or none if it's behind the eye.
pub fn Camera.project(self, point: Vector) -> (F64, F64)? {
  seen = @eye.local_direction(point.minus(@eye.origin))
  if seen.z >= 0.0 { return none }
  scale = @focal_length / -seen.z
  (@width / 2 + seen.x * scale, @height / 2 - seen.y * scale)
}

// The least radius at which a point that's `offset` from the picture's center would land within so
// many pixels of it, `across` and `down`.
pub fn Camera.radius_to_show(self, offset: Vector, across: F64, down: F64) -> F64 {
  seen = @eye.local_direction(offset)
  (seen.z + @focal_length * max(seen.x.abs() / across, seen.y.abs() / down)) / eye_distance
}

pub fn Camera.ray_through(self, x: F64, y: F64) -> Ray {
  direction = @eye.direction(vector(x - @width / 2, @height / 2 - y, -@focal_length))
  Ray { origin: @eye.origin, direction: direction.unit() }
}
