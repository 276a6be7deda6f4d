// Repairs of several parts, as the page lists and plans them.
import json
import test_tabs { BrowserTab, css, open_tab, role }
import ../helpers {
  NoGraphics, add_to_job, chosen, delete, enter, entries, find, instructions, messages, open_text,
  purchases, tools,
}
import ../rules/fixtures { manifold, stages }
import ../samples/samples { Sample }
import ../stage/painter { Graphics }

with test_tabs, Graphics = NoGraphics {}

fn pump_job(names: [Str]) -> BrowserTab {
  tab = open_tab("/")
  add_to_job(tab, names)
  tab
}

fn sheet(tab: BrowserTab) -> List<Text> { tab.texts(css(".steps li, .tools li, .purchases li")) }

fn add_copies(tab: BrowserTab, picker: Str, copies: [Str]) {
  for which in copies {
    tab.type(picker, which)
    tab.click("Add to job")
  }
}

test "both of the pump's bearings are one job, in either order, whatever is chosen next" {
  set_time_limit(120s)
  front = instructions(open_tab("/"))
  tab = pump_job(["rear bearing", "front bearing"])
  expect instructions(tab) == front + ["Remove Rear bearing"] and tools(tab).size == 11
  expect purchases(tab) == [
    "2 × Ball bearing 6203, 17 × 40 × 12 mm",
    "1 × Casing gasket 128 × 146 mm single use",
    "1 × Impeller locknut M16 nylon insert single use",
    "1 × Mechanical seal 17 mm single use",
  ]

  before = sheet(tab)
  expect sheet(pump_job(["front bearing", "rear bearing", "front bearing"])) == before
  find(tab, "lid")
  expect chosen(tab) == "Lid" and sheet(tab) == before
  friend = open_tab(tab.address(), browser: "friend")
  expect chosen(friend) == "Lid" and sheet(friend) == before and entries(friend) == entries(tab)
  tab.click(role(:treeitem, "Water pump"))
  expect sheet(tab) == before and not tab.is_visible("Add to job")
}

test "every use of the hub's bearing is one job, which a deleted one leaves" {
  tab = open_tab("/?machine=hub&part=shell/left-bearing")
  expect instructions(tab)[5..]
    == ["Lift off Freehub whole", "Remove Freehub seal", "Remove Axle", "Remove Left bearing"]
  tab.click("Add every use")
  expect tab.texts(css(".entries b"))
    == ["Left bearing", "Right bearing", "Inner bearing", "Outer bearing"]
  expect instructions(tab) == [
    "Lift off Left end cap whole", "Remove Dust seal", "Undo Lockring", "Lift off Cassette whole",
    "Lift off Right end cap whole", "Lift out Freehub to open", "Remove Axle",
    "Remove Freehub seal", "Remove Left bearing", "Remove Ratchet ring", "Remove Right bearing",
    "Undo Circlip", "Remove Outer bearing", "Remove Spacer sleeve", "Remove Inner bearing",
  ]
  expect tools(tab).size == 8
  expect purchases(tab) == [
    "4 × Ball bearing 6902, 15 × 28 × 7 mm",
    "1 × Freehub seal 38 × 46 mm single use",
    "1 × Dust seal 15 × 28 mm single use",
  ]

  find(tab, "outer bearing")
  delete(tab)
  expect messages(tab).has(
    "Outer bearing in Bicycle hub › Freehub has left the job, since the machine doesn't have it."
  )
  tab.click(role(:tab, "The job"))
  expect entries(tab).size == 3 and purchases(tab)[0].starts_with("3 × Ball bearing")
}

test "a part that's replaced and in the way, or replaced and spoiled, is bought once" {
  tab = pump_job(["impeller", "casing bolt", "casing gasket", "drain plug"])
  expect instructions(tab) == [
    "Undo 6 × Casing bolt", "Lift out Casing to open", "Undo Drain plug", "Remove Crush washer",
    "Remove Casing gasket", "Undo Impeller locknut", "Remove Impeller",
  ]
  expect entries(tab).size == 4
  expect tab.texts(css(".steps .notes"))[0]
    == "13 mm wrench Replace just Casing bolt 1. Fastens Casing."
  expect tab.texts(css(".replaces .balloon")) == ["1", "3", "5", "7", "8", "10", "12", "14"]
  expect purchases(tab) == [
    "1 × Casing bolt M8 × 28",
    "1 × Drain plug M10 × 8",
    "1 × Casing gasket 128 × 146 mm single use",
    "1 × Impeller",
    "1 × Crush washer 10 mm single use",
    "1 × Impeller locknut M16 nylon insert single use",
  ]
}

test "a bearing comes with its rotor, until the rotor is taken out of the list" {
  front = instructions(open_tab("/"))
  tab = pump_job(["front bearing", "rotor"])
  expect entries(tab)
    == ["Front bearing Water pump › Motor › Rotor Comes with Rotor", "Rotor Water pump › Motor"]
  expect instructions(tab) == front[..13] + ["Lift off Rotor whole"]
  expect not tools(tab).has("Bearing puller")
  expect purchases(tab)[0] == "1 × Rotor"
    and not purchases(tab).any(line => line.contains("bearing"))
  tab.click("Take out Rotor in Water pump › Motor")
  expect instructions(tab) == front and entries(tab) == ["Front bearing Water pump › Motor › Rotor"]
  tab.click("Clear the list")
  expect entries(tab) == [] and instructions(tab).last() == "Lift off Rotor whole"
}

test "only the feet with something to replace are opened, even when they all come off" {
  tab = open_tab("/?machine=fan&part=stand/foot/pad")
  add_copies(tab, "Which Foot", ["1 of 4", "3 of 4"])
  opening: List<Text> = ["Undo 2 × Foot screw", "Remove 2 × Rubber foot"]
  which = List<Text>.filled(2, "Just those in Foot 1 and Foot 3.")
  expect instructions(tab) == opening and tab.texts(css(".steps .which")) == which
  expect purchases(tab) == ["2 × Rubber foot"]

  add_to_job(tab, ["column and base"])
  lifting: List<Text> = ["Lift out 4 × Foot to open 2 of them", "Remove Column and base"]
  expect instructions(tab) == lifting + opening
  expect tab.texts(css(".steps .which")) == which
  expect tab.has_text(css("#step-0"), "Open just Foot 1 and Foot 3, and keep the rest whole.")
  expect purchases(tab) == ["1 × Column and base", "2 × Rubber foot"]
}

test "one of four rubber feet comes with a foot that's replaced whole" {
  tab = open_tab("/?machine=fan&part=stand/foot/pad&copy=all")
  tab.click("Add to job")
  tab.click(role(:treeitem, "Foot ×4"))
  add_copies(tab, "Which Foot", ["2 of 4"])
  expect entries(tab) == [
    "4 × Rubber foot Desk fan › Stand › Foot 1 comes with Foot 2 of 4",
    "Foot 2 of 4 Desk fan › Stand",
  ]
  expect instructions(tab)
    == ["Lift off Foot whole", "Undo 3 × Foot screw", "Remove 3 × Rubber foot"]
  expect tab.texts(css(".steps .which"))[..2]
    == ["Just Foot 2.", "Just those in Foot 1, Foot 3 and Foot 4."]
  expect purchases(tab) == ["1 × Foot", "3 × Rubber foot"]
}

test "two of four rubber feet come with their feet, and the steps say which are left to open" {
  tab = open_tab("/?machine=fan&part=stand/foot/pad&copy=all")
  tab.click("Add to job")
  tab.click(role(:treeitem, "Foot ×4"))
  add_copies(tab, "Which Foot", ["1 of 4", "3 of 4"])
  expect tab.texts(css(".entries .carried")) == ["2 come with Foot 1 of 4 and Foot 3 of 4"]
  expect instructions(tab)
    == ["Lift off 2 × Foot whole", "Undo 2 × Foot screw", "Remove 2 × Rubber foot"]
  expect tab.texts(css(".steps .which"))[1..]
    == List<Text>.filled(2, "Just those in Foot 2 and Foot 4.")
  expect purchases(tab) == ["2 × Foot", "2 × Rubber foot"]
}

test "a stage between two that are opened stays whole, and one that has gone leaves the job" {
  tab = open_tab("/")
  open_text(tab, json.encode(stages()))
  find(tab, "disc")
  add_copies(tab, "Which Stage", ["1 of 3", "3 of 3"])
  expect instructions(tab)
    == ["Lift out 3 × Stage to open 2 of them", "Remove 2 × Ring", "Remove 2 × Disc"]
  expect tab.has_text(css("#step-0"), "Open just Stage 1 and Stage 3, and keep the rest whole.")
  expect purchases(tab) == ["2 × Disc", "2 × Ring single use"]

  find(tab, "stage")
  tab.click(role(:tab, "Edit"))
  enter(tab, "Quantity", "2")
  expect messages(tab)
    == ["Disc in Booster › Stage 3 of 3 has left the job, since the machine doesn't have it."]
  tab.click(role(:tab, "The job"))
  expect instructions(tab) == ["Lift out Stage to open", "Remove Ring", "Remove Disc"]
  expect entries(tab) == ["Disc Booster › Stage 1 of 2"]
}

test "the O-rings come off in just the valves whose caps do, unless they can be reused" {
  tab = open_tab("/")
  open_text(tab, json.encode(manifold()))
  find(tab, "cap")
  add_copies(tab, "Which Valve", ["1 of 3", "3 of 3"])
  expect tab.texts(css(".steps .words")) == [
    "Remove 2 × Cap Just those in Valve 1 and Valve 3. This is the one to replace. Spoils O-ring.",
    "Remove 4 × O-ring Just those in Valve 1 and Valve 3. Seal pick They're spoiled. Don't reuse them.",
  ]
  expect tools(tab) == ["Seal pick"] and purchases(tab) == ["2 × Cap", "4 × O-ring single use"]

  find(tab, "o-ring")
  tab.click(role(:tab, "Edit"))
  tab.click("It can only be used once")
  tab.click(role(:tab, "The job"))
  expect instructions(tab) == ["Remove 2 × Cap"] and tools(tab) == []
  expect purchases(tab) == ["2 × Cap"]
}

test "the entries inside a deleted subassembly leave with one message, and Undo leaves them out" {
  tab = pump_job(["volute", "drain plug", "impeller"])
  find(tab, "casing")
  delete(tab)
  expect messages(tab).size == 2 and messages(tab).any(text => text.contains("too short"))
  expect messages(tab).has(
    "Volute in Water pump › Casing and Drain plug in Water pump › Casing have left the job, since "
      + "the machine doesn't have them."
  )
  tab.click("Undo")
  tab.click(role(:tab, "The job"))
  expect entries(tab) == ["Impeller Water pump"]
}

test "a new part that gets a deleted one's address doesn't get its entry" {
  tab = open_tab("/?machine=own")
  tab.click("Add to job")
  for round in 0..2 {
    tab.click(role(:treeitem, "My machine"))
    tab.click(role(:tab, "Edit"))
    tab.click("Add a part")
    tab.click(role(:tab, "The job"))
    expect entries(tab) == ["Wheel My machine"]
    tab.click("Add to job")
    if round == 0 { delete(tab) }
  }

  tab.click("Undo")
  expect entries(tab) == ["Wheel My machine"]
}

test "another machine or a file empties the list without a word, and the same machine doesn't" {
  tab = open_tab("/?machine=own")
  tab.click("Add to job")
  tab.click("Your own")
  open_text(tab, "not a machine")
  expect entries(tab) == ["Wheel My machine"]
  if each(true, false) {
    open_text(tab, json.encode(each(Sample.own, Sample.hub).design()))
  } else {
    for button in ["Fan", "Your own"] { tab.click(button) }
  }

  expect entries(tab) == [] and not messages(tab).any(text => text.contains("left the job"))
}

test "another tab's edits replan the job, and drop what they delete" {
  tab = open_tab("/?machine=own")
  add_to_job(tab, ["nut", "shaft"])
  delete(open_tab("/?machine=own&part=nut"))
  expect instructions(tab) == ["Remove Wheel", "Remove Shaft"]
  expect messages(tab) == ["Nut in My machine has left the job, since the machine doesn't have it."]
}

test "an address keeps the entries that the machine has, and says which it dropped" {
  tab = open_tab("/?machine=fan&job=0.4.0/stand/foot/pad//0.3.0/stand/foot/pad//0/flux")
  expect entries(tab) == ["Rubber foot Desk fan › Stand › Foot 4 of 4"]
  expect messages(tab) == [
    "Rubber foot (the copy in the address) and “flux” have left the job, since the machine doesn't "
      + "have them.",
  ]
  tab.reload()
  expect entries(tab).size == 1 and messages(tab) == []
  tab.click("Clear the list")
  expect not tab.address().contains("job")
}

fn own_with_new_part(name: Str, browser: Str) -> BrowserTab {
  tab = open_tab("/?machine=own&part=", browser: browser)
  tab.click(role(:tab, "Edit"))
  tab.click("Add a part")
  tab.click(role(:tab, "The job"))
  tab.click("Add to job")
  tab.click(role(:tab, "Edit"))
  enter(tab, "Name", name)
  tab
}

test "a part of my own outlasts a new name and a reload, and isn't taken for a friend's" {
  mine = own_with_new_part("Gear", "mine")
  mine.reload()
  expect entries(mine) == ["Gear My machine"]
  friend = own_with_new_part("Lever", "friend")
  friend.visit(mine.address())
  expect entries(friend) == []
  expect messages(friend) == ["Gear has left the job, since the machine doesn't have it."]
}
