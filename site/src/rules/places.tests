import ./address { write_address }
import ./design { Item }
import ./drafting { assembly, slot }

fn cart(axles: design.Quantity) -> Design {
  Design {
    items: Map.of_pairs([
      ("machine", assembly("Cart", [slot("axle", quantity: axles), slot("bolt", quantity: 7)])),
      ("axle", assembly("Axle", [slot("wheel", quantity: 2), slot("bolt")])),
      ("wheel", assembly("Wheel", [slot("bolt", quantity: 5), slot("rim")])),
      ("bolt", Item { name: "Bolt", role: :fastener }),
      ("rim", Item { name: "Rim", role: :part }),
    ]),
  }
}

test "quantities multiply through nested assemblies" {
  places = unfold(cart(3))
  expect places.map(place => "{write_address(place.address)} {place.count}") == [
    " 1", "axle 3", "axle/wheel 6", "axle/wheel/bolt 30", "axle/wheel/rim 6", "axle/bolt 3",
    "bolt 7",
  ]
  expect total_of(places, "bolt") == 40
}

test "an assembly can't contain itself" {
  looped = Design { items: Map.of_pairs([("machine", assembly("Box", [slot("machine")]))]) }
  expect unfold(looped) fails Flaw.nested_too_deep("Box")
}

test "a slot has to hold an item that's in the design" {
  var broken = cart(1)
  broken.items.swap_remove("rim")
  expect unfold(broken) fails Flaw.unknown_item("rim")
}

test "the limit on pieces is for the whole machine" {
  // Each axle comes to 16 pieces, and the cart and its own bolts to 8.
  expect total_of(unfold(cart(30)), "rim") == 60
  expect unfold(cart(31)) fails Flaw.too_many_pieces
}
