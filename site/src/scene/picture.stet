// A scene as numbers that can be blended, so that the screen glides from one scene to the next.
import ../geometry/space { Vector, vector }
import ./drawn_parts { DrawnPart }
import ./scene { Scene, Tone }

// `glow` is how strongly a part shows through whatever is in front of it.
pub data Look { offset: Vector, color: Vector, opacity: F64, glow: F64 }

// The opacity of what stays on, in the picture of the whole job.
const faded = 0.16

pub fn Look.is_solid(self) -> Bool { @opacity >= 0.5 }
pub fn Look.is_gone(self) -> Bool { @opacity < faded / 2 }

// A cutaway spares whatever is highlighted.
pub fn Look.cut(self, side: F64) -> F64 {
  if @glow > 0.5 { 0.0 } else { side }
}

// There's a look for each part. `swing` is how far the camera has gone round, in radians.
pub data Picture { looks: List<Look>, center: Vector, radius: F64, swing: F64 = 0.0 }

fn rgb(hex: Int) -> Vector {
  vector(F64(hex >> 16), F64((hex >> 8) & 0xff), F64(hex & 0xff)).times(1.0 / 255)
}

// style.css has the same colors, for the legend.
table color_of(tone: Tone, natural: Vector) -> Vector {
  :plain    | _ => natural
  :replaced | _ => rgb(0xff5a1f)
  :chosen   | _ => rgb(0x19c8f0)
  :twin     | _ => rgb(0xb264f0)
  :current  | _ => rgb(0xffd91f)
}

pub fn picture_of(parts: [DrawnPart], scene: Scene) -> Picture {
  looks = List.filled_by(parts.size, at => {
    pose = scene.poses[at]
    Look {
      offset: pose.offset,
      color: color_of(pose.tone, rgb(parts[at].material.color)),
      opacity: if not pose.is_shown { 0.0 } else if pose.is_faded { faded } else { 1.0 },
      glow: if pose.is_shown and pose.tone != :plain { 1.0 } else { 0.0 },
    }
  })

  Picture { looks, center: scene.center, radius: scene.radius, swing: scene.viewpoint.swing }
}

fn blend(from: F64, to: F64, share: F64) -> F64 { from + (to - from) * share }

// If a part has been added or removed, the looks no longer pair up, so they change at once.
pub fn Picture.toward(self, goal: Picture, share: F64) -> Picture {
  var looks = goal.looks
  if looks.size == @looks.size {
    for at, edit look in looks { look = @looks[at].toward(look, share) }
  }

  Picture {
    looks,
    center: @center.toward(goal.center, share),
    radius: blend(@radius, goal.radius, share),
    swing: blend(@swing, goal.swing, share),
  }
}

fn Look.toward(self, goal: Look, share: F64) -> Look {
  Look {
    offset: @offset.toward(goal.offset, share),
    color: @color.toward(goal.color, share),
    opacity: blend(@opacity, goal.opacity, share),
    glow: blend(@glow, goal.glow, share),
  }
}
