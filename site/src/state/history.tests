import test_tabs
import ../helpers { NoGraphics, enter, open_editor }
import ../stage/painter { Graphics }

with test_tabs, Graphics = NoGraphics {}

test "a machine's last 100 changes can be undone, and no more" {
  set_time_limit(240s)
  tab = open_editor()
  for along in 1..=101 { enter(tab, "Along the axis", "{along}") }
  for _ in 0..99 { tab.click("Undo") }
  expect tab.value("Along the axis") == "2"
  tab.click("Undo")
  expect tab.value("Along the axis") == "1" and tab.is_disabled("Undo")
}
