import browser
import test_tabs { BrowserTab, css, role }
import ./stage/painter { Graphics }

pub data NoGraphics {}

pub NoGraphics is Graphics {
  fn context(self, _canvas: HTMLCanvasElement) -> WebGL2RenderingContext? { none }
}

pub fn enter(tab: BrowserTab, field: Str, text: Str) {
  tab.type(field, text)
  tab.press("enter")
}

pub fn pick(tab: BrowserTab, list: Str, option: Str) {
  tab.click(list)
  tab.click(role(:option, option))
}

pub fn find(tab: BrowserTab, name: Str) { enter(tab, "Find a part", name) }

pub fn open_text(tab: BrowserTab, contents: [u8]) {
  tab.add_file("machine.json", "application/json", contents)
  tab.type(css("input[type=file]"), "machine.json")
}

pub fn chosen(tab: BrowserTab) -> Text { tab.texts(css(".details h2")).join("") }
pub fn instructions(tab: BrowserTab) -> List<Text> { tab.texts(css(".steps .instruction")) }
pub fn tools(tab: BrowserTab) -> List<Text> { tab.texts(css(".tools li")) }
pub fn purchases(tab: BrowserTab) -> List<Text> { tab.texts(css(".purchases li")) }
pub fn entries(tab: BrowserTab) -> List<Text> { tab.texts(css(".entries li")) }
pub fn messages(tab: BrowserTab) -> List<Text> { tab.texts(css(".toast > :not(button, kbd)")) }

pub fn add_to_job(tab: BrowserTab, names: [Str]) {
  for name in names {
    find(tab, name)
    tab.click("Add to job")
  }
}

pub fn delete(tab: BrowserTab) {
  tab.click(role(:tab, "Edit"))
  tab.click(css(".editor button.danger"))
}

pub fn fittings(tab: BrowserTab) -> List<Text> { tab.texts(css(".fittings .words")) }

// Each row of All parts, as its name and its total.
pub fn totals(tab: BrowserTab) -> Map<Text, Text> {
  tab.click(role(:tab, "All parts"))
  (names, counts) = (tab.texts(css("td:first-child button")), tab.texts(css("td:nth-child(3) b")))
  Map.of_pairs(List.filled_by(names.size, at => (names[at], counts[at])))
}

pub fn restore(tab: BrowserTab) {
  for button in ["More", "Restore the original", "Restore"] { tab.click(button) }
}
