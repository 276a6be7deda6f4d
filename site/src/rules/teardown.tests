import ./address { parent_of, read_address, write_address }
import ./design { Bond }

// Plans a job from lines such as "screw fastens lid".
fn plan(target: Str, lines: [Str]) -> List<Text> {
  links = lines.map(line => {
    [from, bond, to] = line.words().list() else panic("a link is three words")
    Link {
      from: read_address(from),
      bond: Bond.from_name(bond) else panic("no such bond"),
      to: read_address(to),
    }
  })

  units = links.flat_map(link => [link.from, link.to]) + [read_address(target)]
  Teardown(units, links, []).steps_to(read_address(target)).map(step => write_address(step))
}

test "only what's in the way comes off" {
  lines = ["lid blocks gear", "screw fastens lid", "bolt fastens foot", "gear blocks pin"]
  expect plan("gear", lines) == ["screw", "lid", "gear"]
  expect plan("label", lines) == ["label"]
}

test "a shared fastener comes out once" {
  lines = ["bolt fastens lid", "bolt fastens tray", "lid blocks gear", "tray blocks gear"]
  expect plan("gear", lines) == ["bolt", "lid", "tray", "gear"]
}

test "a subassembly that's only in the way comes off whole" {
  lines = ["motor blocks seal", "motor/clip fastens motor/rotor", "pulley blocks motor/rotor"]
  expect plan("seal", lines) == ["pulley", "motor", "seal"]
}

test "a subassembly that's held is lifted out before it's opened" {
  lines = ["motor/clip fastens motor/rotor", "bolt fastens motor"]
  expect plan("motor/rotor", lines) == ["bolt", "motor", "motor/clip", "motor/rotor"]
}

test "a subassembly that's held by another of its parts is opened where it is" {
  lines = ["motor/clip fastens motor/cowl", "bolt fastens motor/frame"]
  expect plan("motor/cowl", lines) == ["motor/clip", "motor/cowl"]
}

test "a subassembly is lifted out for a part that's hidden, and not for its others" {
  lines = ["bolt fastens motor/frame", "wall hides motor/rotor/clip"]
  expect plan("motor/rotor/clip", lines) == ["bolt", "motor", "motor/rotor/clip"]
  expect plan("motor/rotor", lines) == ["bolt", "motor", "motor/rotor"]
  expect plan("motor/rotor/fan", lines) == ["motor/rotor/fan"]
  expect plan("motor", lines) == ["bolt", "motor"]
}

test "what hides a part can wait for that part's subassembly without a jam" {
  lines = ["wall hides motor/clip", "motor blocks wall"]
  expect plan("wall", lines) == ["motor", "wall"]
  expect plan("motor/clip", lines) == ["motor", "motor/clip"]
}

test "a seal doesn't hold anything" {
  expect plan("lid", ["gasket seals lid", "lid blocks gasket"]) == ["lid"]
}

test "parts that wait for each other are a jam" {
  lines = ["a blocks d", "b blocks a", "c blocks b", "b fastens c"]
  expect plan("d", lines) fails Jam { units: [read_address("b"), read_address("c")] }
}

// With so few names, generated links often meet.
type Letter = a | b | c
data Spot { top: Letter, middle: Letter?, bottom: Letter? }

fn Spot.address(self) -> Address {
  read_address("{@top.name}/{@middle?.name else ""}/{@bottom?.name else ""}")
}

// The slow way to strip a machine is to keep taking off whatever is free.
fn can_be_stripped(units: [Address], links: [Link]) -> Bool {
  var left = units.list()
  while not left.is_empty() {
    at = left.find_where(
      unit => left.all(other => not links.any(link => link.puts_first(other, unit)))
    )
    left.remove(at else return false)
  }

  true
}

test "a machine is refused only if it's really jammed" (ties: List<(Spot, Bond, Spot)>) {
  var links = List<Link>()
  for (holder, bond, held) in ties.first_items(8) {
    from = holder.address()
    to = parent_of(from) + held.address()
    if not overlap(from, to) { links.push(Link { from, bond, to }) }
  }

  units = links.flat_map(link => [link.from, link.to])
  _ = Teardown(units, links, []) catch jam {
    expect not can_be_stripped(units, links)
    for at, unit in jam.units {
      expect obstacles(links, [], unit).has(jam.units[(at + 1) % jam.units.size])
    }

    return
  }

  expect can_be_stripped(units, links)
}
