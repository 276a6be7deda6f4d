import ../rules/address { read_address }
import ../rules/design { Design }
import ../rules/drafting { slot }
import ../rules/editing { without }
import ../rules/fixtures { engine, stages_with_nut }

fn on_deleting(design: Design, part: Str) -> Text? {
  (machine, address) = (Machine(design), read_address(part))
  deletion_warning(machine, Machine(without(machine, machine.place(address))), address)
}

fn warning_for(fastens: Str, blocks: Str) -> Text? {
  var design = engine()
  design.items["machine"].slots.push(slot("ring"))
  design.items["machine"].slots.push(
    slot("stem", fastens: fastens, blocks: blocks, seals: "gasket")
  )
  on_deleting(design, "stem")
}

test "a part that's held twice is named once, and one that's only sealed isn't named" {
  expect warning_for("cover piston", "cover head")
    == "It was in the way of Cover, Piston and Head, whose jobs may now be too short."
  expect warning_for("", "") is none
}

test "two parts with one name are told apart by where they are" {
  expect warning_for("ring", "head/valve/ring")
    == "It was in the way of Engine › Ring and Engine › Head › Valve › Ring, "
      + "whose jobs may now be too short."
}

test "an outside part is only named for a kind of tie that it no longer has to the subassembly" {
  (fastens, blocks, expected) = each(
    ("stage/disc stage/ring", "", ""),
    ("stage/disc stage", "", ""),
    (
      "stage/disc",
      "stage/ring",
      "Stage is no longer fastened by Nut. So jobs may now be too short.",
    ),
  )
  var design = stages_with_nut()
  design.items["machine"].slots[1] = slot("nut", fastens: fastens, blocks: blocks)
  expect (on_deleting(design, "stage/disc") else "") == expected
}

test "a part leaves every use of its subassembly, so one that wasn't chosen is warned of too" {
  var design = engine()
  design.items["machine"].slots.push(slot("valve"))
  design.items["machine"].slots.push(slot("ring", seals: "head/valve/stem valve/stem"))
  expect on_deleting(design, each("valve/stem", "head/valve/stem"))
    == "Head is no longer sealed by Ring. Engine › Head › Valve is no longer sealed by Ring. "
      + "Engine › Valve is no longer sealed by Ring. So jobs may now be too short."
}
