// The simple shapes that parts are drawn from. Sizes are in millimeters.
import json { Json }

pub type Offset = F64 where -2000.0 <= it <= 2000.0, "must be from -2000 to 2000 mm"
pub type Length = F64 where 0.1 <= it <= 2000.0, "must be from 0.1 to 2000 mm"
pub type Distance = F64 where 0.0 <= it <= 2000.0, "must be from 0 to 2000 mm"
pub type Repeats = Int where 1 <= it <= 60, "must be from 1 to 60"

// The last two columns say what a form makes of a Shape's `second` and `count`, if it uses them.
pub table Form | label: Str      | has_bore: Bool | second: Str? | count: Str? {
  tube         | "Tube"          | true           | none         | none
  cone         | "Cone"          | true           | "End width"  | none
  hex          | "Hexagon"       | true           | none         | none
  gear         | "Gear"          | true           | none         | "Teeth"
  ball         | "Ball"          | false          | none         | none
  balls        | "Ring of balls" | false          | none         | "Balls"
  ring         | "Ring"          | false          | none         | none
  box          | "Box"           | false          | "Depth"      | none
  spring       | "Spring"        | false          | none         | "Turns"
  blades       | "Blades"        | true           | none         | "Blades"
  cage         | "Cage"          | true           | none         | "Wires"
}

pub Form is Json

// A shape begins `start` along its part's axis, and is `width` across.
pub data Shape {
  form: Form,
  start: Offset = 0.0,
  length: Length,
  width: Length,
  bore: Distance = 0.0,
  second: Length = 10.0,
  count: Repeats = 12,
}

pub Shape is Json

pub table Material | label: Str    | color: Int | shine: F64 {
  steel            | "Steel"       | 0xaab4bf   | 1.0
  black_steel      | "Black steel" | 0x59616c   | 0.7
  aluminum         | "Aluminum"    | 0xd3d8dc   | 0.6
  brass            | "Brass"       | 0xbb9c62   | 1.0
  copper           | "Copper"      | 0xa8624a   | 0.8
  rubber           | "Rubber"      | 0x34373c   | 0.1
  fiber            | "Fiber"       | 0x7fa36b   | 0.0
  plastic          | "Plastic"     | 0xe9e2cf   | 0.3
  blue_paint       | "Blue paint"  | 0x3f74ad   | 0.4
  green_paint      | "Green paint" | 0x4f9a8a   | 0.4
}

pub Material is Json
