import test_tabs { BrowserTab, css, open_tab, role }
import ../helpers { NoGraphics, enter, find, open_text, tools }
import ../stage/painter { Graphics }

with test_tabs, Graphics = NoGraphics {}

fn editing_wheel() -> BrowserTab {
  tab = open_tab("/?machine=own")
  tab.click(role(:tab, "Edit"))
  tab
}

fn job_tools(tab: BrowserTab) -> List<Text> {
  tab.click(role(:tab, "The job"))
  tools(tab)
}

test "a comma, typed or pasted, stays in a tool's name, through a reload and a file" {
  tab = editing_wheel()
  enter(tab, "Tools", "2,5 mm hex key")
  tab.paste("Tools", "Hex key, 5 mm")
  tab.press("enter")
  three: List<Text> = ["24 mm wrench", "2,5 mm hex key", "Hex key, 5 mm"]
  expect job_tools(tab) == three
  tab.reload()
  expect job_tools(tab) == three

  for button in ["More", "Download this machine"] { tab.click(button) }
  friend = open_tab("/", browser: "friend")
  open_text(friend, tab.downloads()[0].body)
  find(friend, "wheel")
  expect job_tools(friend) == three
}
