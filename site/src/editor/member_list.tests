import test_tabs { BrowserTab, css, open_tab, role }
import ../helpers { NoGraphics, chosen, offers, open_editor, totals }
import ../stage/painter { Graphics }

with test_tabs, Graphics = NoGraphics {}

// Tabs to the Base's list of the parts that are already used, and types there.
fn after_typing(text: Str) -> BrowserTab {
  tab = open_editor("/?part=base")
  tab.press_in("Add a subassembly", "tab")
  expect tab.is_focused("Add a part that's already used")
  for letter in text.chars {
    tab.press(if letter == ' ' { "space" } else { "{letter}" })
  }

  tab
}

test "typing a part's name and Enter adds that part, and changes nothing else" {
  set_time_limit(120s)
  (name, total) = each(("Circlip", "3"), ("Hex bolt", "7"), ("Lid", "2"))
  tab = after_typing(name)
  tab.press("enter")
  expect chosen(tab) == name and tab.texts(css(".details nav button")) == ["Water pump", "Base"]
  var expected = totals(open_tab("/", browser: "friend"))
  expected[name] = total
  expect totals(tab) == expected and expected["Volute"] == "1"
  tab.click("Undo")
  tab.click("More")
  expect tab.is_disabled("Undo") and tab.is_disabled("Restore the original")
}

test "leaving the list of parts without confirming saves nothing" {
  (text, keys) = each(("", "down down down escape"), ("Circ", "tab"))
  tab = after_typing(text)
  for key in keys.words() { tab.press(key) }
  expect tab.stored(:local, "machines") is none and chosen(tab) == "Base"
}

test "a click adds the part that's clicked, and not the first that matches" {
  tab = after_typing("bolt")
  tab.click(role(:option, "Tie bolt M5 × 155"))
  expect chosen(tab) == "Tie bolt" and totals(tab)["Tie bolt"] == "5"
}

test "the parts that start with what's typed come first, and an assembly isn't offered itself" {
  (tab, field) = (open_editor("/?part=base"), "Add a part that's already used")
  expect offers(tab, field, "fan") == ["Fan cowl", "Cooling fan"]
  expect offers(tab, field, "base") == []
}
