import json
import test_tabs { BrowserTab, css, open_tab, role, wait }
import ../helpers { NoGraphics, delete, enter, find, instructions, messages, open_text, restore }
import ../rules/address { write_address }
import ../samples/samples { Sample }
import ../stage/painter { Graphics }

with test_tabs, Graphics = NoGraphics {}

fn after_deleting(machine: Str, part: Str) -> BrowserTab {
  tab = open_tab("/?machine={machine}&part={part}")
  delete(tab)
  tab
}

const sleeve_warning = "Spacer sleeve was deleted. It was in the way of Inner bearing, whose job "
  + "may now be too short. Undo brings it back."

test "deleting the spacer sleeve warns of the inner bearing's job, until it's undone" {
  tab = after_deleting("hub", "freehub/sleeve")
  find(tab, "inner bearing")
  tab.click(role(:tab, "The job"))
  wait(61s)
  expect messages(tab) == [sleeve_warning] and instructions(tab).size == 1
  tab.click("Undo")
  expect messages(tab) == [] and instructions(tab).size == 9
}

test "deleting the volute warns that the casing has lost its bolts and gasket, until it's undone" {
  tab = after_deleting("pump", "casing/volute")
  find(tab, "impeller")
  tab.click(role(:tab, "The job"))
  wait(61s)
  expect messages(tab) == [
    "Volute was deleted. Casing is no longer fastened by Casing bolt or sealed by Casing gasket. "
      + "So jobs may now be too short. Undo brings it back.",
  ]
  expect instructions(tab) == ["Lift off Casing whole", "Undo Impeller locknut", "Remove Impeller"]
  tab.click("Undo")
  expect messages(tab) == [] and instructions(tab).size == 5
}

test "a warning names just the subassemblies that something outside them has let go of" {
  (part, words) = each(
    (
      "shell/barrel",
      "Barrel was deleted. Hub shell is no longer fastened by Disc screw or blocked by Brake disc. "
        + "So jobs may now be too short.",
    ),
    (
      "freehub/pawl-set/pawl",
      "Pawl was deleted. It was in the way of Pawl spring, whose job may now be too short. "
        + "Pawl set is no longer fastened by Pawl clip. So jobs may now be too short.",
    ),
    (
      "freehub/body",
      "Splined body was deleted. Freehub is no longer sealed by Freehub seal or blocked by Cassette "
        + "or fastened by Right end cap. So jobs may now be too short.",
    ),
  )
  expect messages(after_deleting("hub", part)) == ["{words} Undo brings it back."]
}

test "a warning names what the part blocked or hid" {
  (machine, part, words) = each(
    ("pump", "impeller", "of Shaft key and Mechanical seal, whose jobs may now be too short."),
    ("fan", "nose", "of Through screw, whose job may now be too short."),
  )
  expect after_deleting(machine, part).has_text(css(".toast"), words)
}

test "a part that held nothing, or only sealed, gets a message that goes by itself" {
  (part, name) = each(("freehub/pawl-set/spring", "Pawl spring"), ("left-cap/o-ring", "O-ring"))
  tab = after_deleting("hub", part)
  expect messages(tab) == ["{name} was deleted. Undo brings it back."]

  // The toast has come up under the pointer, which keeps it there.
  tab.hover(css("h1"))
  wait(6s)
  expect messages(tab) == []
}

fn names_in(message: Str) -> List<Text> {
  (_, some(rest)) = message.cut_text("in the way of ") else return []
  names = rest.cut_text(", whose").0.replace(" and ", ", ")
  names.split_text(", ").list().map(name => Text(name))
}

test "whichever part is deleted, all that it fastened, blocked or hid is named, once each" {
  set_time_limit(240s)
  hub = Machine(Sample.hub.design())
  tab = open_tab("/")
  for place in hub.places[1..] {
    tab.visit("/?machine=hub&part={write_address(place.address)}")
    delete(tab)
    lost = hub.teardown.links.filter(link => link.from == place.address and link.bond != :seals)
    expect messages(tab).map(message => names_in(message))
      == [Set.of(lost.map(link => hub.place(link.to).name())).keys()]
    tab.click("Undo")
  }
}

fn is_warned(tab: BrowserTab) -> Bool { messages(tab).any(text => text.contains("too short")) }

type Change = dismissal | edit_and_undo | undo_and_redo | deletion | restore | file | another_tab

test "a warning goes for good when it's dismissed, or however the machine is changed" {
  set_time_limit(180s)
  tab = after_deleting("own", "nut")
  find(tab, "shaft")
  expect is_warned(tab)
  match each(Change.all) {
    :dismissal => tab.click("Dismiss")
    :edit_and_undo => {
      enter(tab, "Name", "Spindle")
      tab.click("Undo")
    }
    :undo_and_redo => for button in ["Undo", "Redo"] { tab.click(button) }
    :deletion => tab.press_in("Delete from My machine", "enter")
    :restore => restore(tab)
    :file => {
      open_text(tab, json.encode(Sample.hub.design()))
      tab.click("Replace")
    }
    :another_tab => _ = after_deleting("own", "shaft")
  }

  expect not is_warned(tab)
  for button in ["Fan", "Your own"] { tab.click(button) }
  expect not is_warned(tab)
}

test "a warning outlasts a refused edit and work on another machine, which has its own Undo" {
  tab = after_deleting("hub", "freehub/sleeve")
  enter(tab, "Quantity", "99")
  expect messages(tab).size == 2 and is_warned(tab)
  tab.click("Fan")
  enter(tab, "Name", "Bush")
  expect not is_warned(tab)
  tab.click("Bicycle hub")
  wait(61s)
  expect messages(tab) == [sleeve_warning]
}

test "a warning stops offering Undo once another tab's save has cleared it" {
  tab = after_deleting("hub", "freehub/sleeve")
  _ = after_deleting("own", "shaft")
  expect messages(tab) == [sleeve_warning.replace(" Undo brings it back.", "")]
}
