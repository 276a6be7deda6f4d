// Shorthand for writing a design in code.
import ./address { Id, read_address }
import ./design { Bond, Degrees, Exit, Item, Name, Quantity, Seat, Slot, Tie }
import ./shape { Distance, Length, Material, Offset, Repeats, Shape }

pub fn assembly(name: Name, slots: List<Slot>, tools: List<Name> = []) -> Item {
  Item { name, role: :assembly, slots, tools }
}

pub fn part(
  name: Name,
  material: Material,
  shapes: List<Shape>,
  tools: List<Name> = [],
  size: Str = "",
) -> Item {
  Item { name, role: :part, material, shapes, tools, size }
}

pub fn fastener(name: Name, size: Str, tool: Name, shapes: List<Shape>) -> Item {
  Item { name, role: :fastener, size, tools: [tool], material: :black_steel, shapes }
}

pub fn seal(
  name: Name,
  size: Str,
  material: Material,
  shapes: List<Shape>,
  tools: List<Name> = [],
) -> Item {
  Item { name, role: :seal, size, material, shapes, tools, is_single_use: true }
}

// `fastens`, `blocks`, `seals` and `hides` are addresses with spaces between them. A slot holds the
// item that has the same id, unless `item` names another.
pub fn slot(
  id: Id,
  along: Offset = 0.0,
  exit: Exit = :right,
  item: Id? = none,
  label: Str = "",
  quantity: Quantity = 1,
  radius: Distance = 0.0,
  angle: Degrees = 0.0,
  pitch: Distance = 0.0,
  fastens: Str = "",
  blocks: Str = "",
  seals: Str = "",
  hides: Str = "",
) -> Slot {
  Slot {
    id,
    item: item else id,
    label,
    quantity,
    seat: Seat { along, radius, angle, pitch, exit },
    ties: ties(:fastens, fastens)
      + ties(:blocks, blocks)
      + ties(:seals, seals)
      + ties(:hides, hides),
  }
}

fn ties(bond: Bond, addresses: Str) -> List<Tie> {
  addresses.words().list().map(to => Tie { bond, to: read_address(to) })
}

pub fn tube(start: Offset, length: Length, width: Length, bore: Distance = 0.0) -> Shape {
  Shape { form: :tube, start, length, width, bore }
}

pub fn hex(start: Offset, length: Length, width: Length, bore: Distance = 0.0) -> Shape {
  Shape { form: :hex, start, length, width, bore }
}

pub fn cone(
  start: Offset,
  length: Length,
  width: Length,
  end: Length,
  bore: Distance = 0.0,
) -> Shape {
  Shape { form: :cone, start, length, width, second: end, bore }
}

pub fn ring(start: Offset, length: Length, width: Length) -> Shape {
  Shape { form: :ring, start, length, width }
}

pub fn box(start: Offset, length: Length, width: Length, depth: Length) -> Shape {
  Shape { form: :box, start, length, width, second: depth }
}

// Gives the size of `outline` to a form that repeats, such as a gear with `count` teeth.
pub fn repeated(form: shape.Form, count: Repeats, outline: Shape) -> Shape {
  Shape { ..outline, form, count }
}
