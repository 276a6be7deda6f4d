import test_tabs { BrowserTab, css, open_tab, role }
import ../helpers { NoGraphics, enter }
import ../stage/painter { Graphics }

with test_tabs, Graphics = NoGraphics {}

fn editing_own() -> BrowserTab {
  tab = open_tab("/?machine=own")
  tab.click(role(:tab, "Edit"))
  tab
}

fn own_named(name: Str) -> Text { json.encode(Sample.own.design()).replace("My machine", name) }

// A tab that's frozen, or kept for the Back button, doesn't hear of other tabs' saves.
fn save_unheard(tab: BrowserTab, name: Str) {
  tab.store(:local, "machines", `{"designs": {"own": ` + own_named(name) + "}}", is_heard: false)
}

fn has_saved(tab: BrowserTab, words: Str) -> Bool {
  tab.stored(:local, "machines") is some(text) and text.contains(words)
}

test "an edit in a tab that was asleep doesn't erase what another tab has built" {
  tab = editing_own()
  save_unheard(tab, "Lathe")
  enter(tab, "Quantity", "2")
  expect has_saved(tab, "Lathe")
}
