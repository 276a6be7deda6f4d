// A listed part never becomes one of another name, except by being renamed.
import json
import test_tabs { BrowserTab, css, open_tab, role }
import ../helpers {
  NoGraphics, add_to_job, download_machine, enter, find, messages, open_text, purchases, restore,
}
import ../samples/samples { Sample }
import ../stage/painter { Graphics }

with test_tabs, Graphics = NoGraphics {}

fn rename(tab: BrowserTab, name: Str, field: Str = "Name") {
  tab.click(role(:tab, "Edit"))
  enter(tab, field, name)
  tab.click(role(:tab, "The job"))
}

fn listed(tab: BrowserTab) -> List<Text> { tab.texts(css(".entries b")) }

fn gone(name: Str) -> Text {
  "{name} has left the job, since the machine doesn't have it."
}

test "neither an entry nor its address is taken for a part of another name in the same place" {
  set_time_limit(120s)
  tab = open_tab("/?machine=own")
  rename(tab, "Chuck")
  tab.click("Add to job")
  address = tab.address()
  tab.reload()
  expect listed(tab) == ["Chuck"]
  restore(tab)
  expect listed(tab) == [] and messages(tab) == [gone("Chuck in My machine")]
  tab.visit(address)
  expect listed(tab) == [] and messages(tab) == [gone("Chuck")]
  rename(tab, "Pulley")
  for browser in ["tab", "friend"] {
    other = open_tab(address, browser: browser)
    expect listed(other) == [] and messages(other) == [gone("Chuck")]
  }
}

fn add_part(tab: BrowserTab, name: Str) {
  tab.click(role(:treeitem, "My machine"))
  tab.click(role(:tab, "Edit"))
  tab.click("Add a part")
  rename(tab, name)
}

test "undoing the opening of a file drops an entry whose place then has another part" {
  set_time_limit(120s)
  tab = open_tab("/?machine=own")
  add_part(tab, "Pulley")
  file = download_machine(tab)
  restore(tab)
  add_part(tab, "Gear")
  open_text(tab, file)
  tab.click("Replace")
  add_to_job(tab, ["pulley"])
  tab.click("Undo")
  expect listed(tab) == [] and messages(tab) == [gone("Pulley in My machine")]
}

test "an address with no names lists the sample's own parts, and a renamed part stays listed" {
  set_time_limit(120s)
  tab = open_tab("/?machine=pump&part=casing-bolt&copy=all&job=0%2Fimpeller%2F%2Fall%2Fcasing-bolt")
  expect listed(tab) == ["Impeller", "6 × Casing bolt"]
  find(tab, "impeller")
  rename(tab, "Runner")
  expect listed(tab) == ["Runner", "6 × Casing bolt"]
  tab.reload()
  expect listed(tab) == ["Runner", "6 × Casing bolt"]
  rename(tab, "Vane")
  tab.click("Undo")
  expect listed(tab) == ["Runner", "6 × Casing bolt"]
  tab.click("Redo")
  expect listed(tab) == ["Vane", "6 × Casing bolt"] and messages(tab) == []
}

test "an address carries both the name that a part is listed by and the one that it's bought by" {
  set_time_limit(120s)
  tab = open_tab("/?machine=own")
  rename(tab, "Drive wheel", "Name in this place")
  tab.click("Add to job")
  rename(tab, "Gear 1/2")
  expect tab.address().ends_with("job=0%3ADrive%20wheel~~Gear%201~12%2Fwheel")
  tab.reload()
  expect listed(tab) == ["Drive wheel"] and purchases(tab) == ["1 × Gear 1/2"]
  expect messages(open_tab(tab.address(), browser: "friend")) == [gone("Drive wheel (Gear 1/2)")]
}

type Change = rename(Text) | undo | redo | restore | file

// Each of these gives the Wheel's place another name. Those marked true are a renaming, or undo
// one.
const changes: List<(Change, Bool)> = [
  (:rename("Chuck"), true), (:undo, true), (:redo, true),
  (:restore, false), (:undo, false), (:undo, true), (:redo, true), (:redo, false),
  (:rename("Pulley"), true), (:file, false), (:rename("Cam"), true),
  (:undo, true), (:undo, false), (:redo, false),
]

test "of all that can change a listed part's name, in this tab or another, only renaming keeps it" {
  set_time_limit(240s)
  tab = open_tab("/?machine=own")
  (field, is_this_tab) = (each("Name", "Name in this place"), each(true, false))
  editor = if is_this_tab { tab } else { open_tab("/?machine=own") }
  for (change, is_renaming) in changes {
    tab.click(role(:treeitem, tab.texts(role(:treeitem))[2]))
    tab.press_in("Add to job", "enter")
    before = listed(tab)
    match change {
      :rename(name) => rename(editor, name, field)
      :undo => editor.click("Undo")
      :redo => editor.click("Redo")
      :restore => restore(editor)
      :file => {
        open_text(editor, json.encode(Sample.own.design()).replace("Wheel", "Gear"))
        editor.click("Replace")
        find(editor, "gear")
      }
    }

    name = tab.texts(role(:treeitem))[2]
    expect before.size == 1 and before != [name]
    expect listed(tab) == if is_renaming { [name] } else { [] }

    // Opening a file empties its own tab's list without a word.
    if not is_renaming and not (change == :file and is_this_tab) {
      expect messages(tab).has(gone("{before[0]} in My machine"))
    }
  }
}

test "a renamed part leaves the job if the saved machine is wiped or can't be read" {
  tab = open_tab("/?machine=own")
  rename(tab, "Chuck")
  tab.click("Add to job")
  saved = tab.stored(:local, "machines") else panic("the name wasn't saved")
  tab.store(:local, "machines", each(Text("\{}"), saved.replace("fastens", "glues")))
  expect listed(tab) == [] and messages(tab) == [gone("Chuck in My machine")]
}
