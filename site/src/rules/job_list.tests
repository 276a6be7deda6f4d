import ./address { read_address }
import ./design { Design }
import ./drafting { assembly, box }
import ./fixtures { stages }

fn disc(stage: Int) -> Choice {
  Choice { instance: Instance { address: read_address("stage/disc"), copies: [stage, 0] } }
}

const all_discs = Choice { ..disc(0), scope: :all_copies }

fn list_of(choices: [Choice]) -> JobList {
  var list = JobList(Machine(stages()))
  for choice in choices { list.add(choice) }
  list
}

test "different copies are added in turn, and a copy that's listed isn't added again" {
  expect list_of([disc(2), disc(0), disc(2)]).entries == [disc(2), disc(0)]
  expect list_of([all_discs, disc(1), all_discs]).entries == [all_discs]
  expect list_of([disc(0), disc(1), disc(2), all_discs]).entries == [disc(0), disc(1), disc(2)]
}

test "an entry for all the copies takes over from one for a copy, whichever was chosen" {
  expect list_of([disc(1), Choice { ..disc(2), scope: :all_copies }]).entries == [all_discs]
}

fn after_edit(
  choices: [Choice],
  change: fn(edit Design),
  edition: Edition? = first_edition + 1,
) -> JobList {
  var design = stages()
  change(edit design)
  list_of(choices).carried_to(Machine(design), edition)
}

test "an entry for a copy that has gone is dropped, and one for all follows the quantity" {
  expect after_edit([disc(0), disc(2)], it => it.items["machine"].slots[0].quantity = 2).entries
    == [disc(0)]
  quantity = each(2, 5)
  expect after_edit([all_discs], it => it.items["machine"].slots[0].quantity = quantity)
      .instances().size
    == quantity
}

test "an entry outlasts a renaming or a new shape, but no other change of name" {
  expect after_edit(
    [disc(1)],
    it => it.items["disc"].name = "Plate",
    edition: first_edition,
  ).entries == [disc(1)]
  expect after_edit([disc(1)], it => it.items["disc"].name = "Plate").entries == []
  expect after_edit([disc(1)], it => it.items["disc"].name = "Plate", edition: none).entries == []
  expect after_edit([disc(1)], it => it.items["disc"].shapes.clear()).entries == [disc(1)]
}

test "an entry is dropped when another part has its address" {
  expect after_edit([disc(1)], it => it.items["stage"].slots[1].item = "ring").entries == []
  expect after_edit([disc(1)], it => it.items["disc"] = assembly("Disc", [])).entries == []
  lever = after_edit([disc(1)], it => {
    it.items["disc"].name = "Lever"
    it.items["disc"].shapes = [box(0, 5, 40, 5)]
  })

  expect lever.entries == []
}
