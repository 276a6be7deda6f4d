import ./drafting { slot }
import ./fixtures { engine }

fn refusal(extra: design.Slot) -> Text {
  var changed = engine()
  changed.items["machine"].slots.push(extra)
  _ = Machine(changed) catch flaw { return flaw.explain() }
  "accepted"
}

test "a bolt that holds two parts is counted once" {
  machine = Machine(engine())
  expect machine.uses_of("bolt").map(place => Int(place.count)) == [4, 10]
  expect machine.total("bolt") == 14
}

test "an assembly's parts are counted for one copy of it" {
  machine = Machine(engine())
  expect machine.parts_inside(["head"]) == 14
  expect machine.parts_inside([]) == 35
}

test "a design that makes no sense is refused, with the reason" {
  expect refusal(slot("ring", blocks: "head/valve/stem")) == "accepted"
  expect refusal(slot("cover")) == "Cover has the same id as one of its neighbors."
  loose = "Ring is tied to itself, or to something that isn't there."
  expect refusal(slot("ring", blocks: "head/spark")) == loose
  expect refusal(slot("ring", blocks: "ring")) == loose
  expect Machine(Design { items: Map() }) fails Flaw.no_machine
}

test "a jam names the parts that wait for each other" {
  var jammed = engine()
  jammed.items["machine"].slots[4] = slot("piston", blocks: "cover")
  expect Machine(jammed) fails Flaw.jammed(["Cover", "Piston", "Head"])
  expect Flaw.jammed(["Lid", "Pin"]).explain()
    == "Nothing could come off first: Lid waits for Pin, which waits for Lid."
}
