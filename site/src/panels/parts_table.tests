import json
import test_tabs { BrowserTab, css, open_tab, role }
import ../helpers { NoGraphics, chosen, open_text, totals }
import ../rules/design { Design }
import ../rules/drafting { assembly, part, slot }
import ../stage/painter { Graphics }

with test_tabs, Graphics = NoGraphics {}

test "the totals show their arithmetic, and a row chooses its part" {
  tab = open_tab("/")
  tab.click(role(:tab, "All parts"))
  expect tab.texts(css("td:first-child button"))[..4]
    == ["Pan screw", "Washer", "Casing bolt", "Hex bolt"]

  // Each casing bolt fastens two parts, and is still only one bolt.
  expect tab.texts(css("td:nth-child(3)"))[..4]
    == ["4 × 1 + 4 + 3 = 11", "4 × 2 = 8", "6", "4 + 2 = 6"]
  tab.click(css("td button", text: "Washer"))
  expect chosen(tab) == "Washer"
}

test "the table keeps its order when a part is chosen" {
  tab = open_tab("/")
  tab.click(role(:tab, "All parts"))
  tab.click(css("th:first-child button"))
  tab.click(css("td button", text: "Bracket"))
  expect tab.texts(css("td:first-child button"))[..2] == ["Backplate", "Ball bearing"]
}

test "the fan has 4 rubber feet and 12 pan screws" {
  counts = totals(open_tab("/?machine=fan"))
  expect counts["Rubber foot"] == "4" and counts["Pan screw"] == "12"
}

fn kinds(count: Int) -> List<Text> { List.filled_by(count, at => "Kind {(at + 1).zero_pad(3)}") }

// All parts, for a machine that has one each of this many kinds.
fn table_of(count: Int) -> BrowserTab {
  var design = Design { items: Map.of_pairs([("machine", assembly("Big", []))]) }
  for name in kinds(count) {
    design.items["{name}"] = part("{name}", :steel, [])
    design.items["machine"].slots.push(slot("{name}"))
  }

  tab = open_tab("/")
  open_text(tab, json.encode(design))
  tab.click(role(:tab, "All parts"))
  tab
}

// The page can't be redrawn inside its own call to print, so a row that's left until then is lost.
test "all of 120 rows are drawn, ready for the Print button" {
  set_time_limit(120s)
  expect table_of(120).texts(css("tbody tr")) == kinds(120).map(name => "{name} Part 1")
}
