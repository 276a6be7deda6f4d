import test_tabs { open_tab }
import ./helpers { NoGraphics, chosen, find }
import ./stage/painter { Graphics }

with test_tabs, Graphics = NoGraphics {}

test "the address leads a friend to the same job" {
  tab = open_tab("/")
  tab.click("Fan")
  find(tab, "planet gear")
  expect chosen(open_tab(tab.address(), browser: "friend")) == "Planet gear"
}

test "an address that names something missing gets as near as it can" {
  expect chosen(open_tab("/?machine=hub&part=freehub/flux/capacitor")) == "Freehub"
  expect chosen(open_tab("/?machine=toaster")) == "Front bearing"
}
