import test_tabs { css, open_tab, role }
import ../helpers { NoGraphics, chosen }
import ../stage/painter { Graphics }

with test_tabs, Graphics = NoGraphics {}

test "the totals show their arithmetic, and a row chooses its part" {
  tab = open_tab("/")
  tab.click(role(:tab, "All parts"))
  expect tab.texts(css("td:first-child button"))[..4]
    == ["Pan screw", "Washer", "Casing bolt", "Hex bolt"]

  // Each casing bolt fastens two parts, and is still only one bolt.
  expect tab.texts(css("td:nth-child(3)"))[..4]
    == ["4 × 1 + 4 + 3 = 11", "4 × 2 = 8", "6", "4 + 2 = 6"]
  tab.click(css("td button", text: "Washer"))
  expect chosen(tab) == "Washer"
}

test "the table keeps its order when a part is chosen" {
  tab = open_tab("/")
  tab.click(role(:tab, "All parts"))
  tab.click(css("th:first-child button"))
  tab.click(css("td button", text: "Bracket"))
  expect tab.texts(css("td:first-child button"))[..2] == ["Backplate", "Ball bearing"]
}

test "the fan has 4 rubber feet and 12 pan screws" {
  tab = open_tab("/?machine=fan")
  tab.click(role(:tab, "All parts"))
  (names, totals) = (tab.texts(css("td:first-child button")), tab.texts(css("td:nth-child(3) b")))
  expect ["Rubber foot", "Pan screw"].filter_map(name => names.find(name)).map(at => totals[at])
    == ["4", "12"]
}
