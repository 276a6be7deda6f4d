import ./address { Id }
import ./design { Design, Name }
import ./drafting { assembly, part, slot }
import ./fixtures { engine, stages }
import ./instance { Scope, all_instances }

test "a list reads back as it was written, whatever its ids and names" (
  id: Id,
  name: Name,
  picks: List<(u8, Scope)>,
) {
  var design = engine()
  design.items["new"] = part(name, :steel, [])
  design.items["valve"].slots.push(slot("{id} ", item: "new", quantity: 2))
  (machine, original) = (Machine(design), Machine(engine()))
  pieces = all_instances(machine)[1..]
  var list = JobList(machine)
  for (pick, scope) in picks {
    list.add(Choice { instance: pieces[pick % pieces.size], scope })
  }

  (read_back, lost) = read_list(write_list(list, original), machine, original)
  expect read_back.entries == list.entries and lost == []
}

fn lost_from(text: Str, design: Design) -> List<Text> {
  (list, lost) = read_list("1.0/stage/ring//{text}", Machine(design), Machine(stages()))
  expect write_list(list, Machine(stages())) == "1.0/stage/ring"
  lost
}

test "an entry that the machine doesn't have is dropped, and isn't taken for its nearest" {
  (text, name) = each(
    ("3.0/stage/disc", "Disc (the copy in the address)"),
    ("0/stage/disc", "Disc (the copy in the address)"),
    ("-1.0/stage/disc", "Disc (the copy in the address)"),
    ("0.x.0/stage/disc", "Disc (the copy in the address)"),
    ("99999999999999999999/stage", "Stage (the copy in the address)"),
    ("all/stage/flux", "“stage/flux”"),
    ("all/", "“”"),
    ("stage", "“stage”"),
    ("0:Gear/stage", "Gear"),
  )
  expect lost_from(text, stages()) == [name]
}

test "one of the original's parts isn't known under a new name, or as another kind of part" {
  var design = stages()
  design.items["disc"].name = "Plate"
  expect lost_from("all/stage/disc", design) == ["Disc"]
  expect lost_from("3.0:Plate/stage/disc", design) == ["Plate (the copy in the address)"]
  expect lost_from("all:1~12 in~~Shim~0/stage/disc", design) == ["1/2 in (Shim~)"]
  design.items["disc"] = assembly("Disc", [])
  expect lost_from("all/stage/disc", design) == ["Disc"]
}

test "any text gives a list" (text: Text) {
  machine = Machine(stages())
  expect read_list(text, machine, machine).0.instances().all(piece => piece.exists_in(machine))
}

// The Disc, under names that an address could easily mix up.
fn renamed_discs() -> List<Machine> {
  names: List<Name> = [
    "Disc", "disc", "a", "b", "a b", "a/b", "a//b", "a:b", "a~1b", "a~~b", "a (b)",
  ]
  names.flat_map(name => ([""] + names.map(label => Text(label))).map(label => {
    var design = stages()
    design.items["disc"].name = name
    design.items["stage"].slots[1].label = label
    Machine(design)
  }))
}

test "an entry is read just where its part is called what it was, both there and in the shop" {
  set_time_limit(120s)
  (original, machines) = (Machine(stages()), renamed_discs())
  entry = Choice { instance: Instance.first_at(["stage", "disc"]) }
  for sender in machines {
    var list = JobList(sender)
    list.add(entry)
    (text, sent) = (write_list(list, original), sender.place(["stage", "disc"]))
    for reader in machines {
      (found, lost) = read_list(text, reader, original)
      own = reader.place(["stage", "disc"])
      if (own.name(), own.item.name) == (sent.name(), sent.item.name) {
        expect found.entries == [entry] and lost == []
      } else {
        expect found.entries == [] and lost.size == 1 and lost[0].starts_with(sent.name())
      }
    }
  }
}
