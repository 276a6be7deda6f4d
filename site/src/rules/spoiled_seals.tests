import ./design { Design, Item, Slot }
import ./drafting { assembly, slot }
import ./fixtures { job_on, manifold }
import ./job { Job }

// A slot is a plain part, unless it seals something or has `members`, as the one called "box" does.
fn machine_of(slots: List<Slot>, members: List<Slot> = []) -> Design {
  var design = Design { items: Map() }
  for member in slots + members {
    is_single_use = member.ties.any(tie => tie.bond == :seals)
    name = "{member.id}"
    design.items[member.item] = Item { name, role: :part, is_single_use, tools: ["{name} tool"] }
  }

  design.items["machine"] = assembly("Machine", slots)
  if not members.is_empty() { design.items["box"] = assembly("box", members) }
  design
}

fn Job.names(self) -> Text { @steps.map(step => step.place.name()).join(" ") }

fn Job.shopping(self) -> Text { @purchases.map((item, _) => "{item}").join(" ") }

test "seals that one step spoils follow it in the order of the parts tree" {
  // The whole machine is stripped with the outer seal first, for the sake of the plate.
  design = machine_of([
    slot("plate"),
    slot("inner", seals: "lid"),
    slot("outer", blocks: "plate", seals: "lid"),
    slot("lid", blocks: "gear"),
    slot("gear"),
  ])
  expect job_on(Machine(design), ["gear"]).names() == "lid inner outer gear"
}

test "a spoiled seal that blocks another goes first, whatever the tree says" {
  design = machine_of([
    slot("inner", seals: "lid"),
    slot("outer", blocks: "inner", seals: "lid"),
    slot("lid"),
  ])
  expect job_on(Machine(design), ["lid"]).names() == "lid outer inner"
}

test "a seal that's held waits for the step that frees it, and stays on if none does" {
  clip = each(slot("clip", fastens: "ring"), slot("clip", blocks: "ring"))
  design = machine_of([slot("lid"), slot("pin"), clip, slot("gear"), slot("ring", seals: "lid")])
  expect job_on(Machine(design), ["lid", "pin", "clip", "gear"]).names() == "lid pin clip ring gear"
  job = job_on(Machine(design), ["lid"])
  expect job.names() == "lid" and job.tools == ["lid tool"] and job.shopping() == "lid ring"
}

test "a subassembly holds a seal until the last of its parts is off" {
  design = machine_of(
    [slot("box", blocks: "ring"), slot("ring", seals: "box/lid")],
    [slot("lid"), slot("tray")],
  )
  expect job_on(Machine(design), ["box/lid"]).names() == "lid"
  expect job_on(Machine(design), ["box/lid", "box/tray"]).names() == "lid tray ring"
}

test "a hidden seal stays on, unless its subassembly is lifted out or has nothing else left" {
  design = machine_of(
    [slot("wall", hides: "box/ring box/gear"), slot("box")],
    [slot("lid"), slot("ring", seals: "lid"), slot("gear")],
  )
  expect job_on(Machine(design), ["box/lid"]).names() == "lid"
  expect job_on(Machine(design), ["box/lid", "box/gear"]).names() == "box lid ring gear"

  bare = machine_of(
    [slot("wall", hides: "box/ring"), slot("box")],
    [slot("lid"), slot("ring", seals: "lid")],
  )
  expect job_on(Machine(bare), ["box/lid"]).names() == "lid ring"
}

test "a seal stays on if taking it off would spoil another, so that there's no more to buy" {
  design = machine_of([slot("lid"), slot("ring", seals: "lid"), slot("lip", seals: "ring")])
  job = job_on(Machine(design), ["lid"])
  expect job.names() == "lid" and job.shopping() == "lid ring"

  both = machine_of([slot("lid"), slot("ring", seals: "lid"), slot("lip", seals: "ring lid")])
  expect job_on(Machine(both), ["lid"]).names() == "lid ring lip"
}

test "a single-use subassembly that's spoiled comes off whole, but not after it has been opened" {
  var design = machine_of([slot("box", seals: "lid"), slot("lid")], [slot("gear"), slot("pin")])
  design.items["box"].is_single_use = true
  expect job_on(Machine(design), ["lid"]).names() == "lid box"
  expect job_on(Machine(design), ["lid", "box/gear"]).names() == "gear lid"
}

// Each step's part, with the number of the valve that each of its pieces is in.
fn Job.by_valve(self) -> List<Text> {
  @steps.map(step => {
    valves = step.pieces.map(piece => "{piece.copies[0] + 1}").join("")
    "{step.place.name()} {valves}{if step.spoils.is_empty() { "" } else { " spoils" }}"
  })
}

test "a place has one step, after the last of those that spoil its copies" {
  design = machine_of(
    [slot("valve", item: "box", quantity: 3)],
    [slot("ring", seals: "cap body"), slot("cap"), slot("pin"), slot("body")],
  )
  expect job_on(Machine(design), ["valve 1/cap", "valve 2/pin", "valve 3/body"]).by_valve()
    == ["cap 1 spoils", "pin 2", "body 3 spoils", "ring 13"]
}

test "a seal's own step stays where it is, even before the one that spoils its other copies" {
  var design = manifold()
  design.items["valve"].slots[1].ties = []
  expect job_on(Machine(design), ["valve 1/cap", "valve 2/o-ring"]).by_valve()
    == ["O-ring 112", "Cap 1 spoils"]
}

test "a seal's step takes just the copies that are free" {
  design = machine_of(
    [slot("valve", item: "box", quantity: 3)],
    [slot("clip", fastens: "ring"), slot("cap"), slot("ring", seals: "cap")],
  )
  freeing = each("valve 3/clip", "valve 3/ring")
  expect job_on(Machine(design), ["valve 1/cap", "valve 3/cap", freeing]).by_valve()
    == ["clip 3", "cap 13 spoils", "ring 3"]
}
