import ../rules/design { Design }
import ../rules/drafting { slot }
import ../rules/fixtures { engine, job_on, manifold, stages }
import ../rules/refit { put_back }

// Each step's words, in the job on these pieces.
fn words_for(design: Design, wanted: [Str]) -> List<Text> {
  machine = Machine(design)
  job = job_on(machine, wanted)
  List.filled_by(job.steps.size, at => {
    which = which_copies(machine, job.steps[at]) else ""
    "{instruction(job, job.steps[at])} | {which} | {purpose(machine, job, at)}"
  })
}

test "a stack's step says which copies are replaced, which are opened, and that the rest stay whole" {
  expect words_for(stages(), ["stage 3/disc", "stage 1"]) == [
    "Lift out 3 × Stage to open 1 of them |  | Replace just Stage 1. It's in a stack, so it can't "
      + "be opened where it is. Open just Stage 3, and keep the rest whole. "
      + "Carry on with it at the bench.",
    "Remove Ring | Just the one in Stage 3. | Blocks Disc.",
    "Remove Disc | Just the one in Stage 3. | Replace it.",
  ]
}

test "copies are named by the largest units that have them all" {
  wanted = [
    "head 2/valve 1/stem",
    "head 2/valve 2/stem",
    "head 2/valve 3/stem",
    "head 1/valve 3/ring 2",
  ]
  expect words_for(engine(), wanted)[4..] == [
    "Undo 10 × Valve bolt |  | Fastens Valve.",
    "Lift out 4 × Valve to open | Just Head 1 › Valve 3, Head 2 › Valve 1, Head 2 › Valve 2 and "
      + "Head 2 › Valve 3. | Carry on with it at the bench.",
    "Remove 7 × Ring | Just Head 1 › Valve 3 › Ring 2, Head 2 › Valve 1 › Ring 1, "
      + "Head 2 › Valve 1 › Ring 2, Head 2 › Valve 2 › Ring 1, Head 2 › Valve 2 › Ring 2, "
      + "Head 2 › Valve 3 › Ring 1 and Head 2 › Valve 3 › Ring 2. | "
      + "Replace just Head 1 › Valve 3 › Ring 2. Blocks Stem.",
    "Remove 3 × Stem | Just those in Head 2. | Replace them.",
  ]
}

test "a seal's step says which copies are replaced, and which only come off as they're spoiled" {
  expect words_for(manifold(), ["valve 1/cap", "valve 3/o-ring 2"])[1]
    == "Remove 4 × O-ring | Just those in Valve 1 and Valve 3. | Replace just Valve 3 › O-ring 2. "
      + "This also takes off Valve 1 › O-ring 1, Valve 1 › O-ring 2 and Valve 3 › O-ring 1, which "
      + "are spoiled."
}

test "a spoiled copy isn't said to be stacked over the chosen one" {
  var design = engine()
  design.items["machine"].slots[2].quantity = 2
  design.items["machine"].slots[2].seat.pitch = each(0.0, 2.0)
  expect words_for(design, ["gasket 1"])[2]
    == "Remove 2 × Gasket |  | Replace just Gasket 1. This also takes off Gasket 2, which is spoiled."
}

test "the spoiled copies of a chosen seal go in at its step, and not as the joint is closed" {
  var design = engine()
  design.items["machine"].slots[2].quantity = each(2, 3)
  machine = Machine(design)
  job = job_on(machine, ["gasket 2"])
  expect put_back(job).map(fitting => what_is_new(machine, fitting))
    == ["All {machine.total("gasket")} are new.", "It isn't new.", "None of them is new."]
}

test "a spoiled seal that has no step goes in as its joint is closed" {
  var design = engine()
  design.items["machine"].slots[2].quantity = each(1, 2)
  design.items["machine"].slots.push(slot("stem", fastens: "gasket"))
  machine = Machine(design)
  job = job_on(machine, ["cover"])
  seals = if machine.total("gasket") == 1 { "a new Gasket" } else { "2 × new Gasket" }
  expect put_back(job).map(fitting => what_is_new(machine, fitting))
    == ["It's new. Fit {seals} with it.", "None of them is new."]
}

test "a step warns against reusing its part, and of each seal that it spoils or leaves on" {
  var design = engine()
  design.items["cover"].is_single_use = true
  design.items["machine"].slots.push(slot("ring", quantity: 2, seals: "cover"))
  design.items["machine"].slots.push(slot("stem", fastens: "gasket"))
  machine = Machine(design)
  fittings = put_back(job_on(machine, ["cover"]))
  expect fittings.reversed().map(fitting => removal_warnings(machine, fitting).join(" ")) == [
    "",
    "Don't reuse it. Spoils Gasket. Spoils Ring. This job can't take off the old Gasket. "
      + "Add it to the job too, to see how.",
    "Don't reuse them.",
  ]
}
