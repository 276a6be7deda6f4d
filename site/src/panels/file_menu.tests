import test_tabs { BrowserTab, css, open_tab, role }
import ../helpers { NoGraphics, chosen, find, instructions, open_text }
import ../stage/painter { Graphics }

with test_tabs, Graphics = NoGraphics {}

fn downloaded(tab: BrowserTab, machine: Str) -> List<u8> {
  for button in [machine, "More", "Download this machine"] { tab.click(button) }
  tab.downloads().last()?.body else []
}

test "a downloaded machine opens as your own, which isn't replaced without asking" {
  tab = open_tab("/")
  steps = instructions(tab)
  open_text(tab, downloaded(tab, "Pump"))
  expect tab.attribute("Your own", "aria-pressed") == "true"
  find(tab, "front bearing")
  expect instructions(tab) == steps

  open_text(tab, downloaded(tab, "Fan"))
  (answer, kept) = each(("Cancel", "Water pump"), ("Replace", "Desk fan"))
  tab.click(answer)
  tab.click("Your own")
  expect chosen(tab) == kept
}

test "a file that isn't a machine changes nothing" {
  tab = open_tab("/")
  open_text(tab, each("a shopping list", `{"items": {}}`))
  expect tab.has_text(css(".toast"), "That file isn't a machine.")
  expect chosen(tab) == "Front bearing" and tab.stored(:local, "machines") is none
}

test "the original can be restored" {
  tab = open_tab("/")
  tab.click(role(:tab, "Edit"))
  tab.click("Delete from Rotor")
  expect tab.texts(css(".about")) == ["An assembly of 3 parts"]
  for button in ["More", "Restore the original", "Restore"] { tab.click(button) }
  expect tab.texts(css(".about")) == ["An assembly of 4 parts"]
}
