import ./drafting { slot }
import ./fixtures { engine }

fn warning_for(fastens: Str, blocks: Str) -> Text? {
  var design = engine()
  design.items["machine"].slots.push(slot("ring"))
  design.items["machine"].slots.push(
    slot("stem", fastens: fastens, blocks: blocks, seals: "gasket")
  )
  deletion_warning(Machine(design), ["stem"])
}

test "a part that's held twice is named once, and one that's only sealed isn't named" {
  expect warning_for("cover piston", "cover head")
    == "It was in the way of Cover, Piston and Head, whose jobs may now be too short."
  expect warning_for("", "") is none
}

test "two parts with one name are told apart by where they are" {
  expect warning_for("ring", "head/valve/ring")
    == "It was in the way of Engine › Ring and Engine › Head › Valve › Ring, "
      + "whose jobs may now be too short."
}
