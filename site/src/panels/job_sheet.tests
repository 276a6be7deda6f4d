import json
import test_tabs { BrowserTab, css, open_tab, role }
import ../helpers {
  NoGraphics, add_to_job, chosen, find, fittings, instructions, offers, open_text, purchases, tools,
}
import ../rules/design { Design }
import ../rules/drafting { slot }
import ../rules/fixtures { manifold, stages, stages_with_nut }
import ../stage/painter { Graphics }

with test_tabs, Graphics = NoGraphics {}

test "the page opens on the job of replacing the pump's front bearing" {
  tab = open_tab("/")
  expect chosen(tab) == "Front bearing"
  expect instructions(tab) == [
    "Undo 6 × Casing bolt", "Lift off Casing whole", "Remove Casing gasket",
    "Undo Impeller locknut", "Remove Impeller", "Remove Shaft key", "Remove Mechanical seal",
    "Undo 3 × Cowl screw", "Remove Fan cowl", "Undo Fan circlip", "Remove Cooling fan",
    "Undo 4 × Tie bolt", "Remove Rear shield", "Lift out Rotor to open", "Undo Bearing circlip",
    "Remove Front bearing",
  ]
  expect tools(tab) == [
    "13 mm wrench", "Soft mallet", "Scraper", "24 mm socket", "Two-jaw puller", "Pliers",
    "Seal pick", "PH2 screwdriver", "Circlip pliers", "8 mm wrench", "Bearing puller",
  ]

  // The crush washer and the lid gasket stay in subassemblies that aren't opened.
  expect purchases(tab) == [
    "1 × Ball bearing 6203, 17 × 40 × 12 mm",
    "1 × Casing gasket 128 × 146 mm single use",
    "1 × Impeller locknut M16 nylon insert single use",
    "1 × Mechanical seal 17 mm single use",
  ]
}

test "each step gives its tool, its reason and what it spoils" {
  notes = open_tab("/").texts(css(".steps .notes"))
  expect notes[..4] == [
    "13 mm wrench Fastens Casing.",
    "Soft mallet Blocks Impeller locknut. Spoils Casing gasket.",
    "Scraper It's spoiled. Don't reuse it.",
    "24 mm socket Fastens Impeller. Don't reuse it.",
  ]
  expect notes[13] == "Carry on with it at the bench."
  expect notes[15] == "Bearing puller This is the one to replace."
}

test "a part's other uses are counted, and lead to them" {
  tab = open_tab("/")
  find(tab, "cowl screw")
  expect tab.texts(css(".uses li")) == [
    "4 × Foot screw Water pump › Base › Foot",
    "4 × Lid screw Water pump › Motor › Terminal box",
  ]
  expect tab.texts(css(".total")) == ["11 in the machine"]
  tab.click(css(".uses li:first-child button"))
  expect chosen(tab) == "Foot screw"
}

test "replacing every copy multiplies the job" {
  tab = open_tab("/")
  find(tab, "washer m4")
  expect instructions(tab) == ["Undo Foot screw", "Remove Washer"]
  expect purchases(tab) == ["1 × Washer M4"]
  tab.click("Replace all 8")
  expect instructions(tab) == ["Undo 4 × Foot screw", "Remove 8 × Washer"]
  expect purchases(tab) == ["8 × Washer M4"]
}

test "the tree chooses a subassembly, or the whole machine, which has no job" {
  tab = open_tab("/")
  tab.click(role(:treeitem, "Casing"))
  expect instructions(tab)
    == ["Undo 6 × Casing bolt", "Lift off Casing whole", "Remove Casing gasket"]
  expect tab.texts(css(".about")) == ["An assembly of 4 parts"]
  tab.click(role(:treeitem, "Water pump"))
  expect instructions(tab).is_empty() and tab.has_text(css(".details"), "Choose a part")
}

test "a search offers the parts in the order of the tree" {
  expect offers(open_tab("/"), "Find a part", "fan")
    == ["Cooling fan", "Fan circlip", "Fan cowl"].map(name => "{name} Water pump › Motor")
}

test "a search that finds nothing says so, and leaves the choice alone" {
  tab = open_tab("/")
  tab.type("Find a part", "carburetor")
  expect tab.has_text(css("body"), "No part has that name or size.")
  tab.press("enter")
  expect chosen(tab) == "Front bearing"
}

test "another machine opens on a job of its own, even in the middle of a walk" {
  tab = open_tab("/")
  tab.click(css("#step-13"))
  tab.click("Bicycle hub")
  expect chosen(tab) == "Inner bearing" and tab.is_visible("Walk me through it")
  expect tab.texts(css(".total")) == ["4 in the machine"]
  expect purchases(tab)
    == ["1 × Ball bearing 6902, 15 × 28 × 7 mm", "1 × Freehub seal 38 × 46 mm single use"]
}

test "the keyboard can choose any copy of a part, as a click in the picture can" {
  tab = open_tab("/")
  find(tab, "washer m4")
  tab.type("Which Foot", "3 of 4")
  tab.type("Which Washer", "2 of 2")
  expect tab.value("Which Foot") == "2"
  expect instructions(tab) == ["Undo Foot screw", "Remove Washer, after the 1 stacked over it"]
  expect purchases(tab) == ["1 × Washer M4"]
}

fn open_job(design: Design, part: Str) -> BrowserTab {
  tab = open_tab("/")
  open_text(tab, json.encode(design))
  find(tab, part)
  tab
}

test "a stage is lifted out of its stack, with those over it, before it's opened" {
  (which, lift) = each(
    ("3 of 3", "Lift out Stage to open, after the 2 stacked over it"),
    ("1 of 3", "Lift out Stage to open"),
  )
  tab = open_job(stages(), "disc")
  tab.type("Which Stage", which)
  expect instructions(tab) == [lift, "Remove Ring", "Remove Disc"]
  expect tools(tab) == ["Puller", "Pliers"]
  expect purchases(tab) == ["1 × Disc", "1 × Ring single use"]
}

test "every stage is lifted out to replace every disc, even after a reload" {
  tab = open_job(stages(), "disc")
  tab.reload()
  tab.click("Replace all 3")
  expect instructions(tab) == ["Lift out 3 × Stage to open", "Remove 3 × Ring", "Remove 3 × Disc"]
  expect purchases(tab) == ["3 × Disc", "3 × Ring single use"]
}

test "what holds any part of a stacked stage comes off before the stage does" {
  tab = open_job(stages_with_nut(), "ring")
  tab.type("Which Stage", "2 of 3")
  expect instructions(tab)
    == ["Undo Nut", "Lift out Stage to open, after the 1 stacked over it", "Remove Ring"]
  expect tools(tab) == ["Wrench", "Puller", "Pliers"]
  expect purchases(tab) == ["1 × Ring single use"]
  expect tab.texts(css(".steps .notes"))[..2] == [
    "Wrench Fastens Stage.",
    "Puller It's in a stack, so it can't be opened where it is. Keep the 1 over it whole. "
      + "Carry on with it at the bench.",
  ]
}

test "stages that come off outward aren't a stack, and are opened where they are" {
  var design = stages()
  design.items["machine"].slots[0].seat.exit = :outward
  tab = open_job(design, "disc")
  tab.type("Which Stage", "3 of 3")
  expect instructions(tab) == ["Remove Ring", "Remove Disc"] and tools(tab) == ["Pliers"]
}

test "one stage isn't a stack, though it has a spacing" {
  var design = stages()
  design.items["machine"].slots[0].quantity = 1
  expect instructions(open_job(design, "disc")) == ["Remove Ring", "Remove Disc"]
}

test "each of the fan's feet takes just its own screw" {
  tab = open_tab("/?machine=fan")
  find(tab, "rubber foot")
  expect instructions(tab) == ["Undo Foot screw", "Remove Rubber foot"]
  expect tools(tab) == ["PH2 screwdriver"]
  tab.click("Replace all 4")
  expect instructions(tab) == ["Undo 4 × Foot screw", "Remove 4 × Rubber foot"]
}

// This is the worked example in README.md.
test "the impeller goes back new, and so does the gasket that its casing spoiled" {
  tab = open_tab("/?machine=pump&part=impeller")
  expect instructions(tab) == [
    "Undo 6 × Casing bolt", "Lift off Casing whole", "Remove Casing gasket",
    "Undo Impeller locknut", "Remove Impeller",
  ]
  expect tools(tab) == ["13 mm wrench", "Soft mallet", "Scraper", "24 mm socket", "Two-jaw puller"]
  expect purchases(tab) == [
    "1 × Impeller",
    "1 × Casing gasket 128 × 146 mm single use",
    "1 × Impeller locknut M16 nylon insert single use",
  ]
  expect fittings(tab) == [
    "Fit Impeller Two-jaw puller It's new.",
    "Fit Impeller locknut 24 mm socket It's new.",
    "Fit Casing gasket Scraper It's new.",
    "Fit Casing Soft mallet It isn't new.",
    "Fit 6 × Casing bolt 13 mm wrench None of them is new.",
  ]
}

test "the lid's job ends with its gasket, which isn't marked as the one to replace" {
  tab = open_tab("/?part=motor/terminal-box/lid")
  expect tab.texts(css(".steps .words")) == [
    "Undo 4 × Lid screw PH2 screwdriver Fastens Lid.",
    "Remove Lid This is the one to replace. Spoils Lid gasket.",
    "Remove Lid gasket It's spoiled. Don't reuse it.",
  ]
  expect tools(tab) == ["PH2 screwdriver"]
  expect tab.texts(css(".replaces .instruction")) == ["Remove Lid", "Fit Lid"]
  expect fittings(tab)[..2] == ["Fit Lid gasket It's new.", "Fit Lid It's new."]
}

test "a step warns of a spoiled seal that's still held, until that's added to the job" {
  var design = manifold()
  design.items["valve"].slots.push(slot("clip", item: "cap", label: "Clip", fastens: "o-ring"))
  tab = open_job(design, "cap")
  expect tab.texts(css(".steps .notes")) == [
    "This is the one to replace. Spoils O-ring. This job can't take off the old O-ring (those in "
      + "Valve 1). Add them to the job too, to see how.",
  ]
  expect fittings(tab)[0].ends_with("It's new. Fit 2 × new O-ring with it.")
  add_to_job(tab, ["cap", "o-ring"])
  expect instructions(tab) == ["Remove Cap", "Remove Clip", "Remove 2 × O-ring"]
  expect not tab.has_text(css(".steps"), "can't take off")
}

test "a new seal with a step of its own isn't named again when its joint is closed" {
  tab = open_tab("/")
  add_to_job(tab, ["impeller", "casing bolt", "casing gasket", "drain plug"])
  expect fittings(tab)[2..] == [
    "Fit Casing gasket Scraper It's new.",
    "Fit Crush washer It's new.",
    "Fit Drain plug 17 mm wrench It's new.",
    "Fit Casing Soft mallet It isn't new.",
    "Fit 6 × Casing bolt 13 mm wrench 1 of them is new: Casing bolt 1.",
  ]
}

test "a stack goes back with as many as came off" {
  tab = open_tab("/?part=base/foot/washer&copy=0.2.1")
  expect fittings(tab)[0]
    == "Fit Washer, then the 1 stacked over it Just those in Foot 3. 1 of them is new: Foot 3 › Washer 2."
  tab.click("Replace all 8")
  expect fittings(tab)[0] == "Fit 8 × Washer All 8 are new."
}
