import test_tabs { BrowserTab, css, open_tab, role }
import ../helpers {
  NoGraphics, chosen, enter, find, instructions, offers, open_editor, pick, purchases, tools,
}
import ../rules/machine { Machine }
import ../samples/samples { Sample }
import ../stage/painter { Graphics }

with test_tabs, Graphics = NoGraphics {}

fn edit_part(tab: BrowserTab, name: Str) {
  find(tab, name)
  tab.click(role(:tab, "Edit"))
}

fn show_job(tab: BrowserTab, name: Str) {
  find(tab, name)
  tab.click(role(:tab, "The job"))
}

test "a new quantity multiplies through the machine, and outlasts a reload" {
  tab = open_tab("/")
  edit_part(tab, "foot")
  enter(tab, "Quantity", "7")
  tab.reload()
  show_job(tab, "washer m4")
  expect tab.texts(css(".total")) == ["14 in the machine"]
}

test "a quantity that's out of range isn't saved" {
  tab = open_tab("/")
  edit_part(tab, "foot")
  for text in ["0", "100", "", "2.5"] { enter(tab, "Quantity", text) }
  expect tab.stored(:local, "machines") is none
}

test "a change that's too large is refused, and its field goes back" {
  tab = open_tab("/")
  edit_part(tab, "base")
  enter(tab, "Quantity", "99")
  expect tab.has_text(css(".toast"), "A machine can have 500 parts and assemblies at most.")
  expect tab.value("Quantity") == "1" and tab.is_disabled("Undo")
}

test "what's typed goes to the part that it was typed for" {
  tab = open_tab("/")
  edit_part(tab, "backplate")
  tab.type("Name in this place", "Wear plate")
  tab.click(role(:treeitem, "Bracket"))
  expect chosen(tab) == "Bracket" and tab.is_visible(role(:treeitem, "Wear plate"))
}

test "each machine has its own undo and redo" {
  tab = open_tab("/")
  edit_part(tab, "front bearing")
  enter(tab, "Quantity", "2")
  tab.click("Fan")
  expect tab.is_disabled("Undo")
  tab.click("Pump")
  tab.press("ctrl+z")
  expect tab.value("Quantity") == "1"
  tab.click("Redo")
  expect tab.value("Quantity") == "2"
}

test "two tabs keep each other's edits" {
  (first, second) = (open_tab("/"), open_tab("/"))
  edit_part(first, "foot")
  edit_part(second, "washer m4")
  enter(first, "Quantity", "5")
  enter(second, "Quantity", "3")
  expect first.is_disabled("Undo")
  show_job(first, "washer m4")
  expect first.texts(css(".total")) == ["15 in the machine"]
}

test "saved lists that make no sense are set aside, and the page says so" {
  tab = open_tab("/")
  tab.store(:local, "machines", each("nonsense", `{"designs": {"pump": {"items": {}}}}`))
  tab.reload()
  expect chosen(tab) == "Front bearing" and tab.has_text(css(".top-bar"), "couldn't be read")
}

fn tie(tab: BrowserTab, bond: Str, name: Str) {
  tab.type(bond, name)
  tab.click(role(:option, name))
}

test "a part that's made to block another joins its job" {
  tab = open_tab("/")
  edit_part(tab, "terminal box")
  tie(tab, "Blocks", "Rotor › Rear bearing")
  show_job(tab, "front bearing")
  expect instructions(tab).size == 17 and instructions(tab).has("Lift off Terminal box whole")
  edit_part(tab, "rear bearing")
  expect tab.texts(css(".holders")) == ["It's held by Terminal box, Rear shield"]
}

test "a tie to a whole subassembly is explained, for as long as it's there" {
  (bond, effect) = each(
    ("Fastens", "this comes off and Motor is lifted out to reach any part inside"),
    ("Blocks", "this comes off and Motor is lifted out to reach any part inside"),
    ("Seals", "taking off any part inside breaks this seal"),
  )
  tab = open_tab("/")
  edit_part(tab, "motor bolt")
  expect tab.count(css(".caution")) == 0
  tie(tab, bond, "Motor")
  verb = bond.lower_ascii()
  expect tab.texts(css(".caution")) == [
    "This {verb} the whole of Motor, so {effect}; if some can be reached without lifting it out, "
      + "choose just the parts that this {verb} instead, listed as “Motor › …”.",
  ]
  tab.click("Undo")
  expect tab.count(css(".caution")) == 0
}

test "a part that's made hidden has its subassembly lifted out, even after a reload" {
  tab = open_tab("/")
  edit_part(tab, "bracket")
  tie(tab, "Hides", "Base › Foot")
  tab.reload()
  show_job(tab, "foot screw")
  expect instructions(tab) == ["Undo 2 × Base bolt", "Lift out Base to open", "Undo Foot screw"]
  tab.click(role(:tab, "Edit"))
  expect tab.texts(css(".hiders")) == ["It's hidden by Bracket until Base is lifted out."]
}

test "a tie that would jam the machine is refused, and the loop is named" {
  tab = open_tab("/")
  edit_part(tab, "shaft key")
  tie(tab, "Fastens", "Impeller")
  expect tab.has_text(css(".toast"), "Impeller waits for Shaft key, which waits for Impeller.")
  expect tab.stored(:local, "machines") is none
  expect not tab.texts(css(".chip")).any(chip => chip.contains("Impeller"))
}

test "a part's tools and its single use reach the job sheet" {
  tab = open_tab("/")
  edit_part(tab, "fan circlip")
  expect tab.texts(css(".shared")) == ["It's also used in 1 other place, which will change too."]
  tab.click("It can only be used once")
  enter(tab, "Tools", "Safety glasses")
  enter(tab, "Name", " ")
  show_job(tab, "front bearing")
  expect purchases(tab).last() == "2 × Circlip 17 mm single use"
  expect tools(tab).count(tool => tool == "Safety glasses") == 1
}

test "a 3 mm wrench isn't taken for the 13 mm one" {
  tab = open_tab("/")
  edit_part(tab, "cowl screw")
  for tool in ["3 mm wrench", "3 mm wrench", "pliers"] { enter(tab, "Tools", tool) }
  show_job(tab, "cowl screw")
  expect tools(tab) == ["PH2 screwdriver", "3 mm wrench", "Pliers"]
}

// The pump's own members whose names are also part of a longer one.
fn short_names() -> List<Text> {
  names = Machine(Sample.pump.design()).members([]).map(member => member.name())
  names.filter(name => names.count(other => other.contains(name)) > 1)
}

test "wherever a whole name is entered, it isn't taken for a longer one" {
  name = each(short_names())
  tab = open_editor("/?part=key")
  for (field, text) in [("Tools", "{name} puller"), ("Tools", name), ("Seals", name)] {
    enter(tab, field, text)
  }

  expect tab.count(css(".chip", text: "{name} ×")) == 2
  find(tab, name.lower_ascii())
  expect chosen(tab) == name
}

test "a tie's search puts the typed name first, and Hides offers just what's inside a neighbor" {
  tab = open_editor("/?part=bracket")
  inside = ["Volute", "Outlet", "Crush washer", "Drain plug"].map(name => "Casing › {name}")
  expect offers(tab, "Blocks", "casing")
    == ["Casing", "Casing bolt"].map(name => Text(name)) + inside + ["Casing gasket"]
  expect offers(tab, "Hides", "casing") == inside
}

test "a machine can be built up from new and reused parts" {
  tab = open_tab("/")
  tab.click("Your own")
  edit_part(tab, "my machine")
  tab.click("Add a subassembly")
  expect chosen(tab) == "New subassembly" and tab.is_visible("It's empty so far.")
  enter(tab, "Quantity", "3")
  tie(tab, "Blocks", "Nut")
  enter(tab, "Add a part that's already used", "Nut M16")
  enter(tab, "Quantity", "2")
  tab.click(role(:tab, "The job"))
  expect tab.texts(css(".total")) == ["7 in the machine"]
  show_job(tab, "wheel")
  expect instructions(tab) == ["Lift off 3 × New subassembly whole", "Undo Nut", "Remove Wheel"]
}

test "undoing the part that's chosen leaves its assembly chosen" {
  tab = open_tab("/")
  edit_part(tab, "rotor")
  tab.click("Add a seal")
  expect chosen(tab) == "New seal"
  tab.click("Undo")
  expect chosen(tab) == "Rotor"
}

test "a deleted part leaves the jobs that it was in" {
  tab = open_tab("/")
  edit_part(tab, "cowl screw")
  tab.click("Delete from Motor")
  expect chosen(tab) == "Motor"
  show_job(tab, "fan cowl")
  expect instructions(tab) == ["Remove Fan cowl"]
}

test "an assembly's members can be put in another order" {
  tab = open_tab("/")
  edit_part(tab, "rotor")
  tab.focus(css(".members li:first-child button:not(.link)"))
  for key in ["space", "down", "space"] { tab.press(key) }
  expect tab.texts(css(".members .link"))[..2] == ["Front bearing", "Bearing circlip"]
  expect tab.is_enabled("Undo")
}

test "each of a part's numbers is saved in its own field, and a move closes up the picture" {
  tab = open_editor()
  names = [
    "Along the axis", "Off the axis", "Angle", "Spacing", "Start", "Length", "Width", "Bore",
    "Teeth",
  ]
  for at, name in names { enter(tab, name, "{at + 1}") }
  pick(tab, "Faces and comes off", "Outward")
  saved = tab.stored(:local, "machines") else ""
  expect saved.contains(`"along":1,"radius":2,"angle":3,"pitch":4,"exit":"outward"`)
  expect saved.contains(`"start":5,"length":6,"width":7,"bore":8,"second":10,"count":9`)
  expect tab.value("Spread") == "0"
}

test "a number that its field doesn't allow isn't saved, and one at the limit is" {
  tab = open_editor()
  refused = [("Along the axis", "2001"), ("Angle", "361"), ("Length", "0"), ("Teeth", "2.5")]
  for (field, text) in refused { enter(tab, field, text) }
  expect tab.stored(:local, "machines") is none

  allowed = [("Along the axis", "-12.5"), ("Angle", "-360"), ("Length", "0.1")]
  for (field, text) in allowed { enter(tab, field, text) }
  tab.reload()
  tab.click(role(:tab, "Edit"))
  for (field, text) in allowed { expect tab.value(field) == text }
  expect tab.value("Teeth") == "18"
}

test "the editor says when a change reaches other copies of a subassembly" {
  tab = open_editor("/?machine=fan")
  expect tab.is_visible("What it holds and where it sits are the same in every Motor end.")
}

// Tabs through all of a part's fields, and presses the keys in each list. It returns the name of
// each list that it met, and whether anything changed there.
fn browse_lists(part: Str, keys: Str) -> List<(Text, Bool)> {
  tab = open_editor("/?machine=own&part={part}")
  tab.focus("Name")
  var met = List<(Text, Bool)>()
  while tab.count(css(".editor :focus")) == 1 {
    before = tab.stored(:local, "machines")
    if tab.count(css(":is(select, [role=combobox], [aria-haspopup]):focus")) == 0 {
      tab.press("tab")
      continue
    }

    name = tab.name_of(css(":focus"))
    for key in keys.words() { tab.press(key) }
    met.push((name, tab.stored(:local, "machines") != before))
  }

  met
}

test "moving about in any of the editor's lists, and then leaving it, changes nothing" {
  set_time_limit(240s)
  keys = each("down down tab", "up escape tab", "r down tab", "w r down down escape tab")
  met = browse_lists("wheel", keys) + browse_lists("", keys)
  expect met.filter(((_, has_changed)) => has_changed).map(((name, _)) => name) == []
  expect met.map(((name, _)) => name) == [
    "Material",
    "Tools",
    "Fastens",
    "Blocks",
    "Seals",
    "Hides",
    "Faces and comes off",
    "Form",
    "Add a part that's already used",
  ]
}

test "Enter saves just the choice that was typed, as one step for Undo" {
  tab = open_editor()
  tab.focus("Material")
  for key in ["b", "l", "u", "enter"] { tab.press(key) }
  expect tab.texts(css(".about")) == ["Blue paint"]
  tab.click("Undo")
  expect tab.texts(css(".about")) == ["Brass"] and tab.is_disabled("Undo")
}
