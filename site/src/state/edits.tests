import test_tabs { BrowserTab, css, open_tab, role, wait }
import ../helpers { NoGraphics, find, instructions }
import ../stage/painter { Graphics }

with test_tabs, Graphics = NoGraphics {}

fn after_deleting(machine: Str, part: Str) -> BrowserTab {
  tab = open_tab("/?machine={machine}&part={part}")
  delete(tab)
  tab
}

fn delete(tab: BrowserTab) {
  tab.click(role(:tab, "Edit"))
  tab.click(css(".editor button.danger"))
}

fn messages(tab: BrowserTab) -> List<Text> { tab.texts(css(".toast > :not(button)")) }

const sleeve_warning = "Spacer sleeve was deleted. It was in the way of Inner bearing, whose job "
  + "may now be too short. Undo brings it back."

test "deleting the spacer sleeve warns of the inner bearing's job, until it's undone" {
  tab = after_deleting("hub", "freehub/sleeve")
  find(tab, "inner bearing")
  tab.click(role(:tab, "The job"))
  wait(61s)
  expect messages(tab) == [sleeve_warning] and instructions(tab).size == 1
  tab.click("Undo")
  expect messages(tab) == [] and instructions(tab).size == 8
}

test "a warning names what the part blocked or hid" {
  (machine, part, words) = each(
    ("pump", "impeller", "of Shaft key and Mechanical seal, whose jobs may now be too short."),
    ("fan", "nose", "of Through screw, whose job may now be too short."),
  )
  expect after_deleting(machine, part).has_text(css(".toast"), words)
}

test "a part that held nothing, or only sealed, gets a message that goes by itself" {
  (part, name) = each(("freehub/body", "Splined body"), ("left-cap/o-ring", "O-ring"))
  tab = after_deleting("hub", part)
  expect messages(tab) == ["{name} was deleted. Undo brings it back."]

  // The toast has come up under the pointer, which keeps it there.
  tab.hover(css("h1"))
  wait(6s)
  expect messages(tab) == []
}
