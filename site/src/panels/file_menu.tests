import test_tabs { css, open_tab }
import ../helpers {
  NoGraphics, chosen, download_machine, find, instructions, open_editor, open_text, restore,
}
import ../stage/painter { Graphics }

with test_tabs, Graphics = NoGraphics {}

test "a downloaded machine opens as your own, which isn't replaced without asking" {
  tab = open_tab("/")
  steps = instructions(tab)
  open_text(tab, download_machine(tab))
  expect tab.attribute("Your own", "aria-pressed") == "true"
  find(tab, "front bearing")
  expect instructions(tab) == steps

  tab.click("Fan")
  open_text(tab, download_machine(tab))
  (answer, kept) = each(("Cancel", "Water pump"), ("Replace", "Desk fan"))
  tab.click(answer)
  tab.click("Your own")
  expect chosen(tab) == kept
}

test "a file that isn't a machine changes nothing" {
  tab = open_tab("/")
  open_text(tab, each("a shopping list", `{"items": {}}`))
  expect tab.has_text(css(".toast"), "That file isn't a machine.")
  expect chosen(tab) == "Front bearing" and tab.stored(:local, "machines") is none
}

test "the original can be restored" {
  tab = open_editor("/")
  tab.click("Delete from Rotor")
  expect tab.texts(css(".about")) == ["An assembly of 3 parts"]
  restore(tab)
  expect tab.texts(css(".about")) == ["An assembly of 4 parts"]
}
