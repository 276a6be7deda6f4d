// These tests run in Chromium, with the page's print styles.
import test_tabs { BrowserTab, css, role }
import ../helpers { entries, fittings, instructions, is_orange, open_painted, purchases, tools }

with test_tabs

const bearings =
  "/?part=motor/terminal-box/lid&job=all/motor/rotor/front-bearing//all/motor/rotor/rear-bearing"

// Whether the printed picture has solid orange close to the end of a step's line.
fn points_at_orange(tab: BrowserTab, number: Int) -> Bool {
  line = css(".printout line:nth-of-type({number})")
  (x, y) = (tab.attribute(line, "x2")?.to_float(), tab.attribute(line, "y2")?.to_float())
  [-4.0, -2.0, 2.0, 4.0].any(down => {
    color = tab.color_at(css(".printout canvas"), x else 0.0, (y else 0.0) + down)
    color.a == 255 and is_orange(color)
  })
}

type Screen = job | editor | walk | zoomed | phone

test "a printed job has the whole job's picture and all the lists, whatever is on the screen" {
  set_time_limit(240s)
  tab = open_painted(bearings)
  match each(Screen.all) {
    :job => {}
    :editor => tab.click(role(:tab, "Edit"))
    :walk => tab.click(css("#step-20"))
    :zoomed => for button in ["Show the whole job", "Zoom in"] { tab.click(button) }
    :phone => tab.resize(720, 900)
  }

  before = tab.screen()
  tab.set_printing(true)
  expect tab.texts(css(".job-balloons text")) == List.filled_by(17, at => "{at + 1}")
  expect [13, 16, 17].map(number => points_at_orange(tab, number)) == [false, true, true]
  expect [entries(tab), tools(tab), purchases(tab), instructions(tab), fittings(tab)].map(
    list => list.size
  ) == [2, 11, 4, 17, 17]
  expect tab.texts(css("h2")) == ["Water pump"]
  expect not ["Add to job", "Clear the list", "Delete from Terminal box"].any(
    name => tab.is_visible(name)
  )
  tab.set_printing(false)
  expect tab.screen() == before
}

test "the lid's printed job has a balloon and a step for its gasket" {
  set_time_limit(120s)
  tab = open_painted("/?part=motor/terminal-box/lid")
  tab.set_printing(true)
  expect tab.texts(css(".job-balloons text")) == ["1", "2", "3"]
  expect instructions(tab) == ["Undo 4 × Lid screw", "Remove Lid", "Remove Lid gasket"]
}

test "what's being typed in Edit is in the printed job" {
  set_time_limit(120s)
  tab = open_painted("/?part=impeller")
  tab.click(role(:tab, "Edit"))
  tab.type("Name", "Wheel")
  tab.set_printing(true)
  expect tab.texts(css("h2")) == ["Wheel"] and instructions(tab).last() == "Remove Wheel"
}

test "while All parts is open, its table is printed in place of the job" {
  set_time_limit(120s)
  tab = open_painted(bearings)
  tab.click(role(:tab, "All parts"))
  tab.set_printing(true)
  expect tab.is_visible(css("table")) and instructions(tab) == []
}
