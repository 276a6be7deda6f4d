import test_tabs { BrowserTab, css, open_tab, role }
import ../helpers {
  NoGraphics, download_machine, enter, find, offers, open_editor, open_text, tools,
}
import ../stage/painter { Graphics }

with test_tabs, Graphics = NoGraphics {}

fn own_tools(tab: BrowserTab) -> List<Text> { tab.texts(css(".chip:has(~ #tools) > :first-child")) }

fn job_tools(tab: BrowserTab) -> List<Text> {
  tab.click(role(:tab, "The job"))
  tools(tab)
}

test "a comma, typed or pasted, stays in a tool's name, through a reload and a file" {
  tab = open_editor()
  enter(tab, "Tools", "2,5 mm hex key")
  tab.paste("Tools", "Hex key, 5 mm")
  tab.press("enter")
  three: List<Text> = ["24 mm wrench", "2,5 mm hex key", "Hex key, 5 mm"]
  expect job_tools(tab) == three
  tab.reload()
  expect job_tools(tab) == three

  file = download_machine(tab)
  friend = open_tab("/", browser: "friend")
  open_text(friend, file)
  find(friend, "wheel")
  expect job_tools(friend) == three
}

type Way = typed | pasted

// Every mark that a keyboard has, and a few that it hasn't.
fn all_marks() -> List<Text> {
  ascii = List.filled_by(94, at => Char(u8(33 + at)))
  marks = ascii.filter(mark => mark is not 'a'..='z' | 'A'..='Z' | '0'..='9')
  marks.map(mark => "{mark}") + ["×", "½", "，", "、", "،"]
}

test "whatever marks a name has, and however it's entered, it's one tool of just that name" {
  set_time_limit(120s)
  tab = open_editor()
  names = all_marks().chunks(10).map(marks => "{marks.join("a")} key") + [`"Big" saw`, `"File"`]
  (way, last_key) = (each(Way.all), each("enter", "tab"))
  for name in names {
    match way {
      :typed => tab.type("Tools", name)
      :pasted => tab.paste("Tools", name)
    }

    tab.press(last_key)
  }

  expect job_tools(tab)[1..] == names
}

test "a pasted list gives a tool for each line or cell" {
  tab = open_editor()
  tab.paste("Tools", "Saw\r\nFile\tVise\n\n")
  tab.type("Tools", "½ in ")
  tab.paste("Tools", "socket\n")
  tab.type("Tools", "Dr")
  tab.press("ctrl+a")
  tab.paste("Tools", "Drill\n")
  expect job_tools(tab) == ["24 mm wrench", "Saw", "File", "Vise", "½ in socket", "Drill"]
}

test "a click on a tool, or Backspace, puts it back in the field to be corrected" {
  tab = open_editor()
  for name in ["Saw", "File", "Vise"] { enter(tab, "Tools", name) }
  tab.click(css(".chip > :first-child", text: "Saw"))
  expect tab.value("Tools") == "Saw"
  enter(tab, "Tools", "Hacksaw")
  tab.press("backspace")
  expect tab.value("Tools") == "Vise"
  enter(tab, "Tools", "")
  tab.press("backspace")
  tab.type("Tools", "Rasp")
  for key in ["escape", "escape"] { tab.press(key) }
  expect tab.value("Tools") == ""
  expect own_tools(tab) == ["Hacksaw", "File"]
  expect job_tools(tab) == ["24 mm wrench", "Hacksaw", "File"]
}

test "what's typed is offered first, as a known tool if there's one of that name" {
  tab = open_editor("/?part=impeller")
  expect offers(tab, "Tools", "pliers") == ["Pliers", "Circlip pliers"]
  expect offers(tab, "Tools", "wrench")
    == ["wrench", "13 mm wrench", "Pipe wrench", "17 mm wrench", "8 mm wrench"]
}

test "of known tools that differ only by case, just one is put first" {
  tab = open_editor("/?part=impeller")
  tab.paste("Tools", "Long saw\nSaw\nSAW\n")
  find(tab, "bracket")
  expect offers(tab, "Tools", "saw") == ["Saw", "Long saw", "SAW"]
}

test "a click on a known tool adds it, and not what was typed to find it" {
  tab = open_editor()
  tab.type("Tools", "wre")
  tab.click(role(:option, "24 mm wrench"))
  expect own_tools(tab) == ["24 mm wrench"] and tab.value("Tools") == ""
}

test "a second Enter adds no tool" {
  tab = open_editor()
  enter(tab, "Tools", "Saw")
  tab.press("enter")
  expect own_tools(tab) == ["Saw"]
}

test "a tool's × takes it out" {
  tab = open_editor()
  for name in ["Saw", "File"] { enter(tab, "Tools", name) }
  tab.click("Remove: Saw")
  expect job_tools(tab) == ["24 mm wrench", "File"]
}
