import test_tabs { BrowserTab, css, open_tab, role }
import ../helpers { NoGraphics, download, enter, open_editor, open_text, restore }
import ../stage/painter { Graphics }

with test_tabs, Graphics = NoGraphics {}

fn own_named(name: Str) -> Text { json.encode(Sample.own.design()).replace("My machine", name) }

// A tab that's frozen, or kept for the Back button, doesn't hear of other tabs' saves.
fn save_unheard(tab: BrowserTab, name: Str) {
  tab.store(:local, "machines", `{"designs": {"own": ` + own_named(name) + "}}", is_heard: false)
}

fn has_saved(tab: BrowserTab, words: Str) -> Bool {
  tab.stored(:local, "machines") is some(text) and text.contains(words)
}

test "an edit in a tab that was asleep doesn't erase what another tab has built" {
  tab = open_editor()
  save_unheard(tab, "Lathe")
  enter(tab, "Quantity", "2")
  expect has_saved(tab, "Lathe")
  expect tab.has_text(css(".toast"), "another tab had changed") and tab.value("Quantity") == "1"
  enter(tab, "Quantity", "2")
  expect has_saved(tab, "Lathe") and has_saved(tab, `"quantity":2`)
}

test "edits that didn't fit in the storage are saved with the next one that does" {
  tab = open_editor()
  tab.set_storage_full(true)
  enter(tab, "Name", "Pulley")
  enter(tab, "Size to buy", "80 mm")
  tab.set_storage_full(false)
  enter(tab, "Quantity", "2")
  expect ["Pulley", "80 mm", `"quantity":2`].all(words => has_saved(tab, words))
}

test "Ctrl+Z with nothing to undo saves nothing, so another tab keeps its Undo" {
  (idle, busy) = (open_tab("/"), open_editor())
  enter(busy, "Quantity", "2")
  before = busy.stored(:local, "machines")
  idle.press("ctrl+z")
  expect busy.stored(:local, "machines") == before and busy.is_enabled("Undo")
}

test "a machine's last 100 changes can be undone, and no more" {
  set_time_limit(240s)
  tab = open_editor()
  for along in 1..=101 { enter(tab, "Along the axis", "{along}") }
  for _ in 0..99 { tab.click("Undo") }
  expect tab.value("Along the axis") == "2"
  tab.click("Undo")
  expect tab.value("Along the axis") == "1" and tab.is_disabled("Undo")
}

type Change = deletion | undo | redo | restore | file | undo_after_another_machine

test "no change is saved over work that the tab hasn't shown" {
  set_time_limit(180s)
  tab = open_editor()
  for quantity in ["2", "3"] { enter(tab, "Quantity", quantity) }
  tab.click("Undo")
  save_unheard(tab, "Lathe")
  match each(Change.all) {
    :deletion => tab.click("Delete from My machine")
    :undo => tab.click("Undo")
    :redo => tab.click("Redo")
    :restore => restore(tab)
    :file => {
      open_text(tab, own_named("Mill"))
      tab.click("Replace")
    }
    :undo_after_another_machine => {
      tab.click("Fan")
      enter(tab, "Quantity", "2")
      tab.click("Your own")
      tab.press("ctrl+z")
    }
  }

  expect has_saved(tab, "Lathe") and tab.is_visible(role(:treeitem, "Lathe"))
  expect tab.is_disabled("Undo") and tab.is_disabled("Redo")
}

test "a pump that can't be read doesn't take your own machine with it" {
  tab = open_editor()
  tab.store(
    :local,
    "machines",
    `{"designs": {"pump": {"items": {}}, "own": ` + own_named("Lathe") + "}}",
  )
  tab.reload()
  expect tab.is_visible(role(:treeitem, "Lathe"))
}

test "whatever is wrong with one saved machine, the others are kept, and its text is too" {
  (sound, damaged) = each(
    (`"fastens"`, `"glues"`),
    (`"quantity":1`, `"quantity":0`),
    (`"item":"nut"`, `"item":"bolt"`),
    (`["shaft"]`, `["nut"]`),
  )
  tab = open_editor()
  fan = own_named("Mill").replace(sound, damaged)
  tab.store(
    :local,
    "machines",
    `{"designs": {"fan": ` + fan + `, "own": ` + own_named("Lathe") + "}}",
  )
  tab.reload()
  expect tab.has_text(css(".top-bar"), "couldn't be read")
  tab.click(role(:tab, "Edit"))
  for quantity in ["2", "3"] { enter(tab, "Quantity", quantity) }
  expect has_saved(tab, "Lathe") and has_saved(tab, `"quantity":3`)
  expect tab.stored(:local, "machines.replaced") is some(text) and text.contains("Mill")
  expect not tab.has_text(css(".top-bar"), "couldn't be read")
}

fn reloaded_with(text: Str) -> BrowserTab {
  tab = open_tab("/?machine=own")
  tab.store(:local, "machines", text)
  tab.reload()
  tab
}

fn saved_as(designs: [(Text, Text)]) -> Text {
  `{"designs": {` + designs.map(((name, lists)) => "\"{name}\": {lists}").join(", ") + "}}"
}

fn glued(name: Str) -> Text { own_named(name).replace("fastens", "glues") }

test "a lathe that can't be read is offered as a file, which opens once it's put right" {
  tab = reloaded_with(saved_as([("own", glued("Lathe"))]))
  expect tab.has_text(css(".top-bar .alert"), "Your own")
  file = download(tab, "Download the saved lists for Your own")
  expect file.contains("Lathe") and file.contains("glues")
  open_text(tab, file)
  expect tab.has_text(css(".toast"), "ties[0].bond")
  open_text(tab, file.replace("glues", "fastens"))
  expect tab.texts(role(:treeitem)) == ["Lathe", "Nut", "Wheel", "Shaft"]
  expect not tab.has_text(css(".top-bar"), "couldn't be read")
}

// Whether the file is the machine of this name, with all that it had, once it's put right.
fn mends_into(file: Str, name: Str, damaged: Str = "glues", sound: Str = "fastens") -> Bool {
  json.decode_strict<Design>(file.replace(damaged, sound)) == json.decode<Design>(own_named(name))
}

test "whatever their fault, just the machines that can't be read are named, each with its own file" {
  (spared, sound, damaged) = each(
    (Sample.pump, `"fastens"`, `"glues"`),
    (Sample.hub, "-16", "-9000"),
    (Sample.fan, `"machine"`, `"engine"`),
    (Sample.own, `"items"`, `"things"`),
  )
  tab = reloaded_with(saved_as(Sample.all.map(sample => {
    lists = own_named("Lathe, {sample.name}: 1")
    (Text(sample.name), if sample == spared { lists } else { lists.replace(sound, damaged) })
  })))

  lost = Sample.all.filter(sample => sample != spared)
  buttons = lost.map(sample => "Download the saved lists for {sample.label}")
  expect tab.texts(css(".top-bar .alert button")) == buttons
  for at, sample in lost {
    expect mends_into(download(tab, buttons[at]), "Lathe, {sample.name}: 1", damaged, sound)
  }
}

type Save = same_machine | other_machine | rescue

test "a machine that can't be read can still be rescued after any save" {
  tab = reloaded_with(saved_as([("fan", json.pretty(glued("Mill"))), ("own", glued("Lathe"))]))
  tab.click(role(:tab, "Edit"))
  match each(Save.all) {
    :same_machine => tab.click("Fan")
    :other_machine => tab.click("Pump")
    :rescue => open_text(tab, own_named("Lathe"))
  }

  for quantity in ["2", "3"] { enter(tab, "Quantity", quantity) }
  for (label, name) in [("Fan", "Mill"), ("Your own", "Lathe")] {
    tab.click("More")
    expect mends_into(download(tab, "Download the unreadable lists for {label}"), name)
    tab.reload()
  }
}

test "saved text that can't be split into machines is offered whole, before and after a save" {
  lathe = own_named("Lathe")
  text = each(Text(saved_as([("own", lathe)]).first_bytes(300)), `{"designs": [` + lathe + "]}")
  tab = reloaded_with(text)
  expect download(tab, "Download the saved lists for all machines") == text
  open_text(tab, own_named("Mill"))
  tab.click("More")
  expect download(tab, "Download the unreadable lists for all machines") == text
}

test "text that the storage has under machines.unread is offered whole" {
  tab = open_tab("/")
  tab.store(:local, "machines.unread", "old text")
  tab.reload()
  tab.click("More")
  expect download(tab, "Download the unreadable lists for all machines") == "old text"
}
