import browser
import json
import test_tabs { BrowserTab, TestColor, css, open_blank_tab, open_tab, role }
import ./samples/samples { Sample }
import ./stage/painter { Graphics }

pub data NoGraphics {}

pub NoGraphics is Graphics {
  fn context(self, _canvas: HTMLCanvasElement) -> WebGL2RenderingContext? { none }
}

// With no address, it edits the Wheel of Your own.
pub fn open_editor(address: Str = "/?machine=own") -> BrowserTab {
  tab = open_tab(address)
  tab.click(role(:tab, "Edit"))
  tab
}

// With reduced motion the picture doesn't glide, so its pixels can be read at once.
pub fn open_painted(address: Str = "/") -> BrowserTab {
  tab = open_blank_tab()
  tab.set_reduced_motion(true)
  tab.visit(address)
  tab
}

// This goes by hue, since a part's edges are drawn in a darker shade of its color.
pub fn is_orange(color: TestColor) -> Bool { color.r > 2 * color.b and color.r > color.g + 60 }

pub fn enter(tab: BrowserTab, field: Str, text: Str) {
  tab.type(field, text)
  tab.press("enter")
}

pub fn pick(tab: BrowserTab, list: Str, option: Str) {
  tab.click(list)
  tab.click(role(:option, option))
}

pub fn find(tab: BrowserTab, name: Str) { enter(tab, "Find a part", name) }

// What a search field offers for some text. Escape then closes its list, with nothing picked.
pub fn offers(tab: BrowserTab, field: Str, text: Str) -> List<Text> {
  tab.type(field, text)
  options = tab.texts(role(:option))
  tab.press("escape")
  options
}

pub fn open_text(tab: BrowserTab, contents: [u8]) {
  tab.add_file("machine.json", "application/json", contents)
  tab.type(css("input[type=file]"), "machine.json")
}

pub fn chosen(tab: BrowserTab) -> Text { tab.texts(css(".details h2")).join("") }
pub fn instructions(tab: BrowserTab) -> List<Text> { tab.texts(css(".steps .instruction")) }
pub fn tools(tab: BrowserTab) -> List<Text> { tab.texts(css(".tools li")) }
pub fn purchases(tab: BrowserTab) -> List<Text> { tab.texts(css(".purchases li")) }
pub fn entries(tab: BrowserTab) -> List<Text> { tab.texts(css(".entries li")) }
pub fn messages(tab: BrowserTab) -> List<Text> { tab.texts(css(".toast > :not(button, kbd)")) }

pub fn add_to_job(tab: BrowserTab, names: [Str]) {
  for name in names {
    find(tab, name)
    tab.click("Add to job")
  }
}

pub fn delete(tab: BrowserTab) {
  tab.click(role(:tab, "Edit"))
  tab.click(css(".editor button.danger"))
}

pub fn fittings(tab: BrowserTab) -> List<Text> { tab.texts(css(".fittings .words")) }

// Each row of All parts, as its name and its total.
pub fn totals(tab: BrowserTab) -> Map<Text, Text> {
  tab.click(role(:tab, "All parts"))
  (names, counts) = (tab.texts(css("td:first-child button")), tab.texts(css("td:nth-child(3) b")))
  Map.of_pairs(List.filled_by(names.size, at => (names[at], counts[at])))
}

pub fn restore(tab: BrowserTab) {
  for button in ["More", "Restore the original", "Restore"] { tab.click(button) }
}

// Clicks a button, and returns the file that it gives.
pub fn download(tab: BrowserTab, button: Str) -> Text {
  tab.click(button)
  tab.downloads().last()?.body.utf8_lossy() else panic("nothing was downloaded")
}

pub fn download_machine(tab: BrowserTab) -> Text {
  tab.click("More")
  download(tab, "Download this machine")
}

// The lists for Your own, as JSON, with another name for the machine.
pub fn own_named(name: Str) -> Text { json.encode(Sample.own.design()).replace("My machine", name) }
