// These tests run in Chromium, and read the canvas's own pixels.
import test_tabs { BrowserTab, TestColor, css, open_blank_tab }

with test_tabs

fn open_painted() -> BrowserTab {
  tab = open_blank_tab()
  tab.set_reduced_motion(true)
  tab.visit("/")
  tab
}

// The colors along a short line through the middle of the picture.
fn middle_colors(tab: BrowserTab) -> List<TestColor> {
  box = tab.bounding_box(css("canvas"))
  [-12.0, -6.0, 0.0, 6.0, 12.0].map(
    right => tab.color_at(css("canvas"), box.width / 2 + right, box.height / 2)
  )
}

fn is_orange(color: TestColor) -> Bool {
  color.r > 150 and color.r > 2 * color.b and color.r > color.g + 60
}

test "the chosen part is painted orange, in the middle of the canvas" {
  set_time_limit(120s)
  tab = open_painted()
  expect middle_colors(tab).any(is_orange)
  expect tab.color_at(css("canvas"), 2.0, 2.0).a == 0
}
