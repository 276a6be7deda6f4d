import test_tabs { css, open_tab, role }
import ./helpers { NoGraphics, chosen, find, open_editor, purchases }
import ./stage/painter { Graphics }

with test_tabs, Graphics = NoGraphics {}

test "the address leads a friend to the same job" {
  tab = open_tab("/")
  tab.click("Fan")
  find(tab, "planet gear")
  expect chosen(open_tab(tab.address(), browser: "friend")) == "Planet gear"
}

test "the address of a job on every copy has a friend buy them all" {
  tab = open_tab("/")
  find(tab, "washer m4")
  tab.click("Replace all 8")
  expect purchases(open_tab(tab.address(), browser: "friend")) == ["8 × Washer M4"]
}

test "whichever copies are chosen, the address gives the same job sheet" {
  tab = open_tab("/?part=base/foot/washer")
  tab.type("Which Foot", each("1 of 4", "4 of 4"))
  tab.type("Which Washer", each("1 of 2", "2 of 2"))
  tab.click(each("Replace one", "Replace all 8"))
  friend = open_tab(tab.address(), browser: "friend")
  expect friend.screen() == tab.screen()
}

test "an address that names something missing gets as near as it can" {
  expect chosen(open_tab("/?machine=hub&part=freehub/flux/capacitor")) == "Freehub"
  expect chosen(open_tab("/?machine=toaster")) == "Front bearing"
  expect open_tab("/?part=base/foot/washer&copy=-1.99.x.7").value("Which Foot") == "3"
}

test "every tab fits a phone" {
  tab = open_tab("/")
  tab.resize(360, 740)
  for name in ["All parts", "Edit", "The job"] {
    tab.click(role(:tab, name))
    expect not tab.overflows_horizontally(css("html"))
  }

  tab.click("Choose from the list of parts")
  find(tab, "impeller locknut")
  expect chosen(tab) == "Impeller locknut"
}

test "a printout has the job, and none of the controls" {
  tab = open_tab("/")
  controls = ["Find a part", "Print", "Walk me through it"]
  expect controls.all(control => tab.is_visible(control))
  tab.set_printing(true)
  expect tab.is_visible("Remove Front bearing")
    and not controls.any(control => tab.is_visible(control))
}

test "clicking and typing at random breaks nothing" {
  set_time_limit(180s)
  tab = open_editor("/?machine={each("own", "fan")}")
  tab.run_random_steps(80)
}
