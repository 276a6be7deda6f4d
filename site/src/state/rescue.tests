import test_tabs { BrowserTab, css, open_tab, role }
import ../helpers { NoGraphics, download, enter, open_text, own_named }
import ../rules/design { Design }
import ../stage/painter { Graphics }

with test_tabs, Graphics = NoGraphics {}

fn reloaded_with(text: Str) -> BrowserTab {
  tab = open_tab("/?machine=own")
  tab.store(:local, "machines", text)
  tab.reload()
  tab
}

fn saved_as(designs: [(Text, Text)]) -> Text {
  `{"designs": {` + designs.map(((name, lists)) => "\"{name}\": {lists}").join(", ") + "}}"
}

fn glued(name: Str) -> Text { own_named(name).replace("fastens", "glues") }

test "a lathe that can't be read is offered as a file, which opens once it's put right" {
  tab = reloaded_with(saved_as([("own", glued("Lathe"))]))
  expect tab.has_text(css(".top-bar .alert"), "Your own")
  file = download(tab, "Download the saved lists for Your own")
  expect file.contains("Lathe") and file.contains("glues")
  open_text(tab, file)
  expect tab.has_text(css(".toast"), "ties[0].bond")
  open_text(tab, file.replace("glues", "fastens"))
  expect tab.texts(role(:treeitem)) == ["Lathe", "Nut", "Wheel", "Shaft"]
  expect not tab.has_text(css(".top-bar"), "couldn't be read")
}

// Whether the file is the machine of this name, with all that it had, once it's put right.
fn mends_into(file: Str, name: Str, damaged: Str = "glues", sound: Str = "fastens") -> Bool {
  json.decode_strict<Design>(file.replace(damaged, sound)) == json.decode<Design>(own_named(name))
}

test "whatever their fault, just the machines that can't be read are named, each with its own file" {
  (spared, sound, damaged) = each(
    (Sample.pump, `"fastens"`, `"glues"`),
    (Sample.hub, "-16", "-9000"),
    (Sample.fan, `"machine"`, `"engine"`),
    (Sample.own, `"items"`, `"things"`),
  )
  tab = reloaded_with(saved_as(Sample.all.map(sample => {
    lists = own_named("Lathe, {sample.name}: 1")
    (Text(sample.name), if sample == spared { lists } else { lists.replace(sound, damaged) })
  })))

  lost = Sample.all.filter(sample => sample != spared)
  buttons = lost.map(sample => "Download the saved lists for {sample.label}")
  expect tab.texts(css(".top-bar .alert button")) == buttons
  for at, sample in lost {
    expect mends_into(download(tab, buttons[at]), "Lathe, {sample.name}: 1", damaged, sound)
  }
}

type Save = same_machine | other_machine | rescue

test "a machine that can't be read can still be rescued after any save" {
  tab = reloaded_with(saved_as([("fan", json.pretty(glued("Mill"))), ("own", glued("Lathe"))]))
  tab.click(role(:tab, "Edit"))
  match each(Save.all) {
    :same_machine => tab.click("Fan")
    :other_machine => tab.click("Pump")
    :rescue => open_text(tab, own_named("Lathe"))
  }

  for quantity in ["2", "3"] { enter(tab, "Quantity", quantity) }
  for (label, name) in [("Fan", "Mill"), ("Your own", "Lathe")] {
    tab.click("More")
    expect mends_into(download(tab, "Download the unreadable lists for {label}"), name)
    tab.reload()
  }
}

test "saved text that can't be split into machines is offered whole, before and after a save" {
  lathe = own_named("Lathe")
  text = each(Text(saved_as([("own", lathe)]).first_bytes(300)), `{"designs": [` + lathe + "]}")
  tab = reloaded_with(text)
  expect download(tab, "Download the saved lists for all machines") == text
  open_text(tab, own_named("Mill"))
  tab.click("More")
  expect download(tab, "Download the unreadable lists for all machines") == text
}

test "text that the storage has under machines.unread is offered whole" {
  tab = open_tab("/")
  tab.store(:local, "machines.unread", "old text")
  tab.reload()
  tab.click("More")
  expect download(tab, "Download the unreadable lists for all machines") == "old text"
}
