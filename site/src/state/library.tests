import test_tabs { BrowserTab, css, open_tab, role }
import ../helpers { NoGraphics, enter, open_editor, open_text, own_named, restore }
import ../stage/painter { Graphics }

with test_tabs, Graphics = NoGraphics {}

// A tab that's frozen, or kept for the Back button, doesn't hear of other tabs' saves.
fn save_unheard(tab: BrowserTab, name: Str) {
  tab.store(:local, "machines", `{"designs": {"own": ` + own_named(name) + "}}", is_heard: false)
}

fn has_saved(tab: BrowserTab, words: Str) -> Bool {
  tab.stored(:local, "machines") is some(text) and text.contains(words)
}

test "an edit in a tab that was asleep doesn't erase what another tab has built" {
  tab = open_editor()
  save_unheard(tab, "Lathe")
  enter(tab, "Quantity", "2")
  expect has_saved(tab, "Lathe")
  expect tab.has_text(css(".toast"), "another tab had changed") and tab.value("Quantity") == "1"
  enter(tab, "Quantity", "2")
  expect has_saved(tab, "Lathe") and has_saved(tab, `"quantity":2`)
}

test "edits that didn't fit in the storage are saved with the next one that does" {
  tab = open_editor()
  tab.set_storage_full(true)
  enter(tab, "Name", "Pulley")
  enter(tab, "Size to buy", "80 mm")
  tab.set_storage_full(false)
  enter(tab, "Quantity", "2")
  expect ["Pulley", "80 mm", `"quantity":2`].all(words => has_saved(tab, words))
}

test "Ctrl+Z with nothing to undo saves nothing, so another tab keeps its Undo" {
  (idle, busy) = (open_tab("/"), open_editor())
  enter(busy, "Quantity", "2")
  before = busy.stored(:local, "machines")
  idle.press("ctrl+z")
  expect busy.stored(:local, "machines") == before and busy.is_enabled("Undo")
}

type Change = deletion | undo | redo | restore | file | undo_after_another_machine

test "no change is saved over work that the tab hasn't shown" {
  set_time_limit(180s)
  tab = open_editor()
  for quantity in ["2", "3"] { enter(tab, "Quantity", quantity) }
  tab.click("Undo")
  save_unheard(tab, "Lathe")
  match each(Change.all) {
    :deletion => tab.click("Delete from My machine")
    :undo => tab.click("Undo")
    :redo => tab.click("Redo")
    :restore => restore(tab)
    :file => {
      open_text(tab, own_named("Mill"))
      tab.click("Replace")
    }
    :undo_after_another_machine => {
      tab.click("Fan")
      enter(tab, "Quantity", "2")
      tab.click("Your own")
      tab.press("ctrl+z")
    }
  }

  expect has_saved(tab, "Lathe") and tab.is_visible(role(:treeitem, "Lathe"))
  expect tab.is_disabled("Undo") and tab.is_disabled("Redo")
}

test "a pump that can't be read doesn't take your own machine with it" {
  tab = open_editor()
  tab.store(
    :local,
    "machines",
    `{"designs": {"pump": {"items": {}}, "own": ` + own_named("Lathe") + "}}",
  )
  tab.reload()
  expect tab.is_visible(role(:treeitem, "Lathe"))
}

test "whatever is wrong with one saved machine, the others are kept, and its text is too" {
  (sound, damaged) = each(
    (`"fastens"`, `"glues"`),
    (`"quantity":1`, `"quantity":0`),
    (`"item":"nut"`, `"item":"bolt"`),
    (`["shaft"]`, `["nut"]`),
  )
  tab = open_editor()
  fan = own_named("Mill").replace(sound, damaged)
  tab.store(
    :local,
    "machines",
    `{"designs": {"fan": ` + fan + `, "own": ` + own_named("Lathe") + "}}",
  )
  tab.reload()
  expect tab.has_text(css(".top-bar"), "couldn't be read")
  tab.click(role(:tab, "Edit"))
  for quantity in ["2", "3"] { enter(tab, "Quantity", quantity) }
  expect has_saved(tab, "Lathe") and has_saved(tab, `"quantity":3`)
  expect tab.stored(:local, "machines.replaced") is some(text) and text.contains("Mill")
  expect not tab.has_text(css(".top-bar"), "couldn't be read")
}
