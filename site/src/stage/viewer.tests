import json
import test_tabs { css, role }
import ../helpers { entries, fittings, instructions, open_painted, open_text, purchases }
import ../rules/design { Design }
import ../rules/drafting { assembly, box, part, slot }
import ../rules/places { max_pieces }

// Each shim blocks the one before it, so reaching the first takes every step that there can be.
fn tallest_stack() -> Design {
  shims = List.filled_by(max_pieces - 1, at => {
    slot("{at}", item: "shim", label: "Shim {at}", blocks: if at > 0 { "{at - 1}" } else { "" })
  })

  shim = part("Shim", :steel, [box(0, 1, 9, 9)])
  Design { items: Map.of_pairs([("machine", assembly("Stack", shims)), ("shim", shim)]) }
}

test "the largest machine can be opened, planned and drawn" with test_tabs {
  set_time_limit(300s)
  tab = open_painted()
  open_text(tab, json.encode(tallest_stack()))
  tab.click(role(:treeitem, "Shim 0"))
  expect instructions(tab) == List.filled_by(499, at => "Remove Shim {498 - at}")
  expect tab.count(css(".uses li")) == 498 and tab.count(css(".twin-tag")) == 8

  for button in ["Add every use", "Show the whole job"] { tab.click(button) }
  expect entries(tab).size == 499 and purchases(tab) == ["499 × Shim"]
  expect fittings(tab).size == 499 and tab.count(css(".job-balloons circle")) == 499
  tab.reload()
  expect entries(tab).size == 499
}
