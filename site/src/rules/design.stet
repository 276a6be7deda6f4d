// The lists that describe a machine, as a person edits and saves them. Nothing here has been
// checked to make sense as a whole.
import json { Json }
import ./address { Address, Id }
import ./shape { Distance, Material, Offset, Shape }

pub type Name = Text where not it.is_blank(), "can't be blank"
pub type Quantity = Int where 1 <= it <= 99, "must be from 1 to 99"
pub type Degrees = F64 where -360.0 <= it <= 360.0, "must be from -360 to 360"

// The id of the item that's the whole machine.
pub const whole_machine: Id = "machine"

// Each kind of part or subassembly is described once, however many places it's used in.
pub data Design { items: Map<Id, Item> }

pub table Role | label: Str {
  part         | "Part"
  fastener     | "Fastener"
  seal         | "Seal"
  assembly     | "Subassembly"
}

// `size` is what to ask a shop for, and `tools` are what it takes to remove the item.
pub data Item {
  name: Name,
  role: Role,
  size: Text = "",
  tools: List<Name> = [],
  is_single_use: Bool = false,
  material: Material = :steel,
  shapes: List<Shape> = [],
  slots: List<Slot> = [],
}
  where if role == :assembly { shapes.is_empty() } else { slots.is_empty() },
    "only a subassembly has slots, and it has no shapes"

// An item's own axis points the way that it comes off, unless it comes off backward.
pub table Exit | label: Str {
  right        | "To the right"
  left         | "To the left"
  outward      | "Outward"
  backward     | "Faces right, comes off left"
}

// Where one of a slot's copies sits, by its assembly's axis. The others follow it along that axis,
// `pitch` apart, or are spread evenly round the axis if that's 0. An angle of 0 is straight up.
pub data Seat {
  along: Offset = 0.0,
  radius: Distance = 0.0,
  angle: Degrees = 0.0,
  pitch: Distance = 0.0,
  exit: Exit = :right,
}

// One use of an item in an assembly. A blank `label` stands for the item's name.
pub data Slot {
  id: Id,
  item: Id,
  label: Text = "",
  quantity: Quantity = 1,
  seat: Seat = Seat {},
  ties: List<Tie> = [],
}

// What fastens or blocks a part has to come off before it. A seal doesn't, but it's broken when
// the two are parted. What hides a part stays on, and the part's subassembly is lifted away from
// it.
pub table Bond | label: Str | participle: Str {
  fastens      | "Fastens"  | "fastened"
  blocks       | "Blocks"   | "blocked"
  seals        | "Seals"    | "sealed"
  hides        | "Hides"    | "hidden"
}

// `to` starts from the assembly that the slot is in, so it's a neighbor or something inside one.
pub data Tie { bond: Bond, to: Address }

pub Design is Json
pub Role is Json
pub Item is Json
pub Exit is Json
pub Seat is Json
pub Slot is Json
pub Bond is Json
pub Tie is Json
