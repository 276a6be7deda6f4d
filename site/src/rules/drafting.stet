// Shorthand for writing a design in code.
import ./address { Id, read_address }
import ./design { Bond, Degrees, Exit, Item, Name, Quantity, Seat, Slot, Tie }
import ./shape { Distance, Offset }

pub fn assembly(name: Name, slots: List<Slot>, tools: List<Name> = []) -> Item {
  Item { name, role: :assembly, slots, tools }
}

// `fastens`, `blocks` and `seals` are addresses with spaces between them. A slot holds the item
// that has the same id, unless `item` names another.
pub fn slot(
  id: Id,
  along: Offset = 0.0,
  exit: Exit = :right,
  item: Id? = none,
  label: Str = "",
  quantity: Quantity = 1,
  radius: Distance = 0.0,
  angle: Degrees = 0.0,
  pitch: Distance = 0.0,
  fastens: Str = "",
  blocks: Str = "",
  seals: Str = "",
) -> Slot {
  Slot {
    id,
    item: item else id,
    label,
    quantity,
    seat: Seat { along, radius, angle, pitch, exit },
    ties: ties(:fastens, fastens) + ties(:blocks, blocks) + ties(:seals, seals),
  }
}

fn ties(bond: Bond, addresses: Str) -> List<Tie> {
  addresses.words().list().map(to => Tie { bond, to: read_address(to) })
}
