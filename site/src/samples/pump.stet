// A made-up centrifugal pump, with its wet end on the left and its motor on the right.
import ../rules/address { Id }
import ../rules/design { Design, Item }
import ../rules/drafting {
  assembly, box, cone, fastener, hex, part, repeated, ring, seal, slot, tube,
}
import ./hardware { bearing, bolt, circlip, screw }

pub fn pump() -> Design {
  var items = Map<Id, Item>()
  add_wet_end(edit items)
  add_casing(edit items)
  add_motor(edit items)
  add_rotor(edit items)
  add_terminal_box(edit items)
  add_base(edit items)
  Design { items }
}

fn add_wet_end(edit items: Map<Id, Item>) {
  locknut = fastener("Impeller locknut", "M16 nylon insert", "24 mm socket", [hex(0, 10, 27, 17)])
  items["machine"] = assembly("Water pump", [
    slot(
      "casing-bolt",
      -67.5,
      :left,
      quantity: 6,
      radius: 80,
      angle: 30,
      fastens: "casing/volute backplate",
    ),
    slot("casing", -57.5, :left, blocks: "casing-gasket locknut impeller"),
    slot("casing-gasket", -56, :left, blocks: "backplate", seals: "casing/volute backplate"),
    slot("locknut", -100, :left, fastens: "impeller"),
    slot("impeller", -78, :left, blocks: "key shaft-seal"),
    slot("key", -88, :outward, radius: 7, blocks: "shaft-seal"),
    slot("shaft-seal", -56, :left, blocks: "backplate motor/rotor/shaft"),
    slot("backplate", -48, :left, blocks: "bracket"),
    slot(
      "motor-bolt",
      -10,
      :left,
      item: "bolt",
      label: "Motor bolt",
      quantity: 4,
      radius: 50,
      angle: 45,
      fastens: "motor/front-shield bracket",
    ),
    slot("bracket", 0, :left, hides: "motor/front-shield"),
    slot("base", -25, :outward, radius: 34, angle: 180, blocks: "bracket"),
    slot(
      "base-bolt",
      -32,
      :outward,
      item: "bolt",
      label: "Base bolt",
      quantity: 2,
      radius: 112,
      angle: 180,
      pitch: 15,
      fastens: "base/pedestal bracket",
    ),
    slot("motor", blocks: "bracket"),
  ])
  items["casing-bolt"] = bolt("Casing bolt", 8, 28, "13 mm wrench")
  items["bolt"] = bolt("Hex bolt", 8, 20, "13 mm wrench")
  items["casing-gasket"] =
    seal("Casing gasket", "128 × 146 mm", :fiber, [tube(0, 1.5, 146, 128)], ["Scraper"])
  items["locknut"] = Item { ..locknut, is_single_use: true }
  items["impeller"] = part(
    "Impeller",
    :brass,
    [tube(0, 4, 118, 17), tube(4, 18, 30, 17), repeated(:blades, 9, tube(4, 16, 116, 30))],
    ["Two-jaw puller"],
  )
  items["key"] = part("Shaft key", :steel, [box(0, 5, 16, 5)], ["Pliers"], "5 × 5 × 16 mm")
  items["shaft-seal"] = seal(
    "Mechanical seal",
    "17 mm",
    :black_steel,
    [tube(0, 5, 36, 17), repeated(:spring, 3, tube(5, 14, 30)), tube(19, 3, 33, 17)],
    ["Seal pick"],
  )
  items["backplate"] = part("Backplate", :steel, [tube(0, 8, 176, 30)])
  items["bracket"] =
    part("Bracket", :blue_paint, [tube(0, 10, 124, 56), tube(10, 30, 70, 56), tube(40, 8, 176, 56)])
}

fn add_casing(edit items: Map<Id, Item>) {
  items["casing"] = assembly(
    "Casing",
    [
      slot("volute"),
      slot("outlet", 27, :outward, radius: 67, blocks: "volute"),
      slot(
        "crush-washer",
        27,
        :outward,
        radius: 71,
        angle: 180,
        blocks: "volute",
        seals: "drain-plug",
      ),
      slot("drain-plug", 27, :outward, radius: 72.5, angle: 180, fastens: "crush-washer volute"),
    ],
    ["Soft mallet"],
  )
  items["volute"] = part(
    "Volute",
    :blue_paint,
    [
      tube(0, 10, 176, 128), tube(10, 34, 142, 128), cone(44, 22, 142, 62, 128),
      tube(66, 24, 62, 48),
      tube(90, 9, 94, 48),
    ],
    ["Soft mallet"],
  )
  items["outlet"] =
    part("Outlet", :blue_paint, [tube(0, 42, 34, 24), tube(42, 8, 62, 24)], ["Pipe wrench"])
  items["crush-washer"] = seal("Crush washer", "10 mm", :copper, [tube(0, 1.5, 18, 10)])
  items["drain-plug"] = bolt("Drain plug", 10, 8, "17 mm wrench")
}

fn add_motor(edit items: Map<Id, Item>) {
  items["motor"] = assembly("Motor", [
    slot("front-shield", 14, :left, item: "shield", label: "Front shield", hides: "rotor/circlip"),
    slot("stator", 14),
    slot("terminal-box", 70, :outward, radius: 60, blocks: "stator"),
    slot("rotor", blocks: "stator"),
    slot("rear-shield", 146, item: "shield", label: "Rear shield", blocks: "rotor/rear-bearing"),
    slot(
      "tie-bolt",
      158,
      quantity: 4,
      radius: 55,
      angle: 45,
      fastens: "front-shield stator rear-shield",
    ),
    slot("cooling-fan", 165, blocks: "tie-bolt rear-shield"),
    slot("circlip", 181, label: "Fan circlip", fastens: "cooling-fan"),
    slot("cowl", 146, blocks: "circlip cooling-fan"),
    slot(
      "screw",
      152,
      :outward,
      label: "Cowl screw",
      quantity: 3,
      radius: 67,
      angle: 60,
      fastens: "cowl",
    ),
  ])
  items["shield"] =
    part("End shield", :aluminum, [tube(-12, 12, 50, 40), tube(0, 12, 124, 24)], ["Soft mallet"])
  items["stator"] =
    assembly("Stator", [slot("frame", 132, :left), slot("windings", 13, blocks: "frame")])
  items["frame"] = part("Finned frame", :blue_paint, [repeated(:gear, 26, tube(0, 132, 130, 104))])
  items["windings"] = part(
    "Windings",
    :copper,
    [ring(0, 16, 100), tube(16, 74, 104, 64), ring(90, 16, 100)],
    ["Press"],
  )
  items["tie-bolt"] = bolt("Tie bolt", 5, 155, "8 mm wrench")
  items["cooling-fan"] =
    part("Cooling fan", :plastic, [tube(0, 16, 32, 17), repeated(:blades, 8, tube(0, 16, 112, 30))])
  items["cowl"] = part("Fan cowl", :blue_paint, [
    tube(0, 36, 134, 130),
    cone(36, 12, 134, 108, 130),
    repeated(:cage, 16, tube(46, 3, 108, 30)),
  ])
  items["screw"] = screw("Pan screw", 4, 10, "PH2 screwdriver")
}

fn add_rotor(edit items: Map<Id, Item>) {
  items["rotor"] = assembly("Rotor", [
    slot("circlip", 14, :left, label: "Bearing circlip", fastens: "front-bearing"),
    slot("front-bearing", 26, :left, item: "bearing", label: "Front bearing", blocks: "shaft"),
    slot("shaft"),
    slot("rear-bearing", 134, item: "bearing", label: "Rear bearing", blocks: "shaft"),
  ])
  items["shaft"] = part("Shaft and core", :steel, [
    tube(-112, 138, 17), tube(26, 16, 24), repeated(:gear, 40, tube(42, 76, 60)), tube(118, 16, 24),
    tube(134, 52, 17),
  ])
  items["bearing"] = bearing("6203", 17, 40, 12)
  items["circlip"] = circlip(17)
}

fn add_terminal_box(edit items: Map<Id, Item>) {
  items["terminal-box"] = assembly(
    "Terminal box",
    [
      slot("box"),
      slot("lid-gasket", 24, blocks: "box", seals: "lid"),
      slot("lid", 25.5, blocks: "lid-gasket"),
      slot(
        "screw",
        30.5,
        label: "Lid screw",
        quantity: 4,
        radius: 30,
        angle: 45,
        fastens: "lid box",
      ),
    ],
    ["PH2 screwdriver"],
  )
  items["box"] = part("Box", :blue_paint, [box(0, 24, 54, 54)], ["PH2 screwdriver"])
  items["lid-gasket"] = seal("Lid gasket", "54 × 54 mm", :rubber, [box(0, 1.5, 54, 54)])
  items["lid"] = part("Lid", :aluminum, [box(0, 5, 56, 56)])
}

fn add_base(edit items: Map<Id, Item>) {
  items["base"] = assembly("Base", [
    slot("pedestal"),
    slot("foot", 78, quantity: 4, radius: 90, angle: 45, blocks: "pedestal"),
  ])
  items["pedestal"] = part("Pedestal", :black_steel, [box(0, 70, 28, 44), box(70, 8, 160, 160)])
  items["foot"] = assembly(
    "Foot",
    [
      slot("pad"),
      slot("washer", 10, quantity: 2, pitch: 1.2, blocks: "pad"),
      slot("screw", 12.4, label: "Foot screw", fastens: "washer pad"),
    ],
    ["PH2 screwdriver"],
  )
  items["pad"] = part("Rubber pad", :rubber, [cone(0, 10, 26, 20)])
  items["washer"] = part("Washer", :steel, [tube(0, 1, 12, 4)], size: "M4")
}
