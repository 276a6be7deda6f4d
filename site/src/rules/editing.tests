import ./address { is_inside, overlap }
import ./design { Bond, Tie }
import ./drafting { slot }
import ./fixtures { engine, job_at }
import ./instance { Scope }

test "a change inside a repeated subassembly reaches every copy" {
  machine = Machine(engine())
  rings = machine.place(["head", "valve", "ring"])
  expect Machine(with_slot(machine, rings, slot => slot.quantity = 5)).total("ring") == 30
}

test "a second use of an item gets an id of its own" {
  machine = Machine(engine())
  (design, address) = with_member(machine, machine.place(["head"]), :another_of("bolt"), 0)
  expect address == ["head", "bolt-2"]
  expect Machine(design).total("bolt") == 16
}

test "deleting a subassembly drops its ties and its own items, and nothing else" {
  machine = Machine(engine())
  smaller = Machine(without(machine, machine.place(["head"])))
  expect smaller.design.items.keys() == ["machine", "bolt", "cover", "gasket", "piston"]
  expect smaller.place(["bolt"]).slot.ties == [Tie { bond: :fastens, to: ["cover"] }]
}

test "deleting a part keeps a spare that a file describes but doesn't use yet" {
  var design = engine()
  design.items["spare"] = part("Spare", :steel, [])
  machine = Machine(design)
  expect without(machine, machine.place(["cover"])).items.has("spare")
}

test "a spare subassembly keeps the parts that it holds, even if it makes no sense yet" {
  var design = engine()
  design.items["spare"] =
    assembly("Spare", [slot("cover", blocks: "gone/pin"), slot("gone"), slot("spare")])
  machine = Machine(design)
  expect without(machine, machine.place(["cover"])).items.keys() == design.items.keys()
}

type Change = add(u8, Role) | delete(u8) | tie(u8, Bond, u8)

fn pick(machine: Machine, number: u8) -> Place { machine.places[number % machine.places.size] }

fn after(machine: Machine, change: Change) -> Machine {
  match change {
    :add(number, role) => {
      parent = pick(machine, number)
      if not parent.is_assembly() { return machine }
      (design, _) = with_member(machine, parent, :new_item(role), 0)
      pieces = machine.places.sum(place => Int(place.count)) + machine.total(parent.slot.item)
      Machine(design) catch flaw {
        expect flaw is :nested_too_deep(_) or (flaw == :too_many_pieces and pieces > 500)
        machine
      }
    }
    :delete(number) => Machine(without(machine, pick(machine, number)))
    :tie(holder, bond, held) => {
      (from, to) = (pick(machine, holder), pick(machine, held).address)
      if overlap(from.address, to) or not is_inside(to, parent_of(from.address)) { return machine }
      tie = Tie { bond, to: to[from.address.size - 1..] }
      Machine(with_slot(machine, from, slot => slot.ties.push(tie))) catch :jammed(_) { machine }
    }
  }
}

test "after any edits, no job needs more of a part than the machine has" (
  changes: List<Change>,
  scope: Scope,
) {
  set_time_limit(120s)
  var machine = Machine(engine())
  for change in changes { machine = after(machine, change) }
  for place in machine.places[1..] {
    job = job_at(machine, place.address, scope)
    expect job.steps.all(step => 1 <= step.pieces.size <= step.place.count)
    expect job.purchases.all((item, count) => 1 <= count <= machine.total(item))
    expect job.purchases.has(place.slot.item)
  }
}
