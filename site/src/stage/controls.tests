import test_tabs { BrowserTab, css, open_tab, role, wait }
import ../helpers { NoGraphics }
import ./painter { Graphics }

with test_tabs, Graphics = NoGraphics {}

fn caption(tab: BrowserTab) -> Text { tab.texts(css(".caption > :not(.notes)")).join(": ") }

test "the buttons, the keys and the list all move through the steps" {
  tab = open_tab("/")
  tab.click("Walk me through it")
  expect caption(tab) == "Step 1 of 32: Undo 6 × Casing bolt" and tab.is_disabled("Previous step")
  tab.click("Next")
  tab.press("n")
  tab.press("p")
  expect caption(tab) == "Step 2 of 32: Lift off Casing whole"
  expect tab.texts(css("[aria-current=step] .instruction")) == ["Lift off Casing whole"]

  tab.click(css("#step-15"))
  expect caption(tab) == "Step 16 of 32: Remove Front bearing"
  tab.press("n")
  expect caption(tab) == "Step 17 of 32, putting it back: Fit Front bearing"
  tab.click(css("#step-31"))
  tab.press("n")
  expect caption(tab) == "Step 32 of 32, putting it back: Fit 6 × Casing bolt"
  expect tab.is_disabled("Next")
  tab.press("escape")
  expect caption(tab) == "" and tab.is_visible("Walk me through it")
}

test "playing can be paused, stops at the last step, and starts over from there" {
  tab = open_tab("/")
  tab.click("Walk me through it")
  tab.click("Play")
  wait(4s)
  tab.click("Pause")
  wait(10s)
  expect caption(tab).starts_with("Step 3 of")
  tab.click("Play")
  wait(1m)
  expect caption(tab).starts_with("Step 32 of")
  tab.click("Play")
  wait(2s)
  expect caption(tab).starts_with("Step 2 of")
}

test "choosing another part ends the walk" {
  tab = open_tab("/")
  tab.click(css("#step-9"))
  tab.click("Play")
  tab.click(role(:treeitem, each("Casing", "Water pump")))
  wait(5s)
  expect caption(tab) == ""
}

test "the impeller's walk has ten steps, and says what's new on the way back" {
  tab = open_tab("/?part=impeller")
  tab.click("Walk me through it")
  for _ in 0..6 { tab.click("Next") }
  tab.press("n")
  expect caption(tab) == "Step 8 of 10, putting it back: Fit Casing gasket"
  expect tab.texts(css(".caption .notes")) == ["Scraper It's new."]
  tab.press("n")
  expect caption(tab) == "Step 9 of 10, putting it back: Fit Casing"
  expect tab.texts(css(".caption .notes")) == ["Soft mallet It isn't new."]
  expect tab.texts(css(".fittings [aria-current=step] .instruction")) == ["Fit Casing"]
}

test "changing the list ends the walk" {
  tab = open_tab("/?part=impeller")
  tab.click(css("#step-6"))
  tab.click("Add to job")
  expect caption(tab) == ""
}
