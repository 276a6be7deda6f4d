// A made-up desk fan, which blows to the left and has a gearbox at the back to swing it.
import ../rules/address { Id }
import ../rules/design { Design, Item }
import ../rules/drafting { assembly, box, cone, fastener, part, repeated, ring, seal, slot, tube }
import ./hardware { bearing, screw }

pub fn fan() -> Design {
  var items = Map<Id, Item>()
  items["machine"] = assembly("Desk fan", [
    slot("front-guard", -62, :left, blocks: "spinner blades"),
    slot("clip", -60, :outward, quantity: 4, radius: 129, fastens: "front-guard rear-guard"),
    slot("spinner", -80, :left, fastens: "blades"),
    slot("blades", -40, :left, blocks: "guard-nut motor/rotor"),
    slot("guard-nut", -16, :left, fastens: "rear-guard"),
    slot("rear-guard", -58, :backward, blocks: "nose-screw nose"),
    slot(
      "nose-screw",
      -4,
      :left,
      "screw",
      "Nose screw",
      4,
      42,
      45,
      fastens: "nose motor/front-end",
    ),
    slot("nose", 0, :left, hides: "motor/through-screw"),
    slot("stand", 30, :outward, radius: 50, angle: 180, blocks: "nose"),
    slot("motor", blocks: "nose"),
    slot("cowl", 0, blocks: "motor/stator motor/gearbox/cover motor/gearbox/screw"),
    slot("knob", 80, :outward, radius: 50, blocks: "cowl"),
    slot("screw", 112, label: "Cowl screw", fastens: "cowl"),
  ])
  add_head(edit items)
  add_motor(edit items)
  add_gearbox(edit items)
  add_stand(edit items)
  Design { items }
}

fn add_head(edit items: Map<Id, Item>) {
  guard = [ring(-2, 5, 260), repeated(:cage, 36, tube(0, 44, 258, 60))]
  items["front-guard"] = part("Front guard", :steel, guard + [tube(42, 3, 64)])
  items["rear-guard"] = part("Rear guard", :steel, guard + [tube(42, 3, 64, 30)])
  items["clip"] = fastener("Guard clip", "", "Flat screwdriver", [box(0, 3, 14, 10)])
  items["spinner"] = fastener("Spinner", "Left-hand thread", "Strap wrench", [cone(0, 16, 40, 18)])
  items["blades"] =
    part("Blades", :brass, [tube(0, 40, 44, 8), repeated(:blades, 4, tube(2, 36, 232, 40))])
  items["guard-nut"] =
    fastener("Guard nut", "M30", "Strap wrench", [repeated(:gear, 12, tube(0, 10, 54, 30))])
  items["nose"] = part("Nose plate", :green_paint, [tube(0, 4, 104, 24), tube(4, 22, 30, 24)])
  items["cowl"] =
    part("Cowl", :green_paint, [tube(0, 92, 104, 99), cone(92, 18, 104, 70, 99), tube(110, 2, 70)])
  items["knob"] = part("Swing knob", :plastic, [tube(0, 10, 7), cone(10, 12, 12, 18)], ["Pliers"])
  items["screw"] = screw("Pan screw", 4, 12, "PH2 screwdriver")
}

fn add_motor(edit items: Map<Id, Item>) {
  items["motor"] = assembly("Motor", [
    slot("through-screw", 0, :left, quantity: 2, radius: 36, fastens: "front-end stator rear-end"),
    slot("front-end", 10, :left, "motor-end", "Front end", blocks: "rotor"),
    slot("rotor", 0, :left, blocks: "stator"),
    slot("stator", 60, :left),
    slot("rear-end", 60, item: "motor-end", label: "Rear end"),
    slot("gearbox", 70, blocks: "rear-end"),
  ])
  items["through-screw"] = screw("Through screw", 4, 68, "PH2 screwdriver")
  items["motor-end"] = assembly(
    "Motor end",
    [
      slot("felt", 0, :left, blocks: "bearing"),
      slot("bearing", 7, :left, blocks: "bracket"),
      slot("bracket"),
    ],
    ["Soft mallet"],
  )
  items["felt"] = seal("Felt seal", "8 × 26 mm", :fiber, [tube(0, 2, 26, 8)], ["Seal pick"])
  items["bearing"] = bearing("608", 8, 22, 7)
  items["bracket"] =
    part("End bracket", :aluminum, [tube(0, 7, 30, 22), tube(0, 7, 92, 84), tube(7, 3, 92, 12)])
  items["rotor"] =
    part("Rotor", :steel, [tube(-72, 156, 8), repeated(:gear, 28, tube(-52, 34, 44, 8))])
  items["stator"] =
    part("Stator", :copper, [ring(0, 12, 72), tube(12, 26, 84, 46), ring(38, 12, 72)])
}

fn add_gearbox(edit items: Map<Id, Item>) {
  items["gearbox"] = assembly(
    "Gearbox",
    [
      slot("case"),
      slot("sun", 5, blocks: "case"),
      slot("planet", 3, quantity: 3, radius: 19, angle: 30, blocks: "sun"),
      slot("gasket", 18, blocks: "case", seals: "cover"),
      slot("cover", 19, blocks: "planet/washer gasket"),
      slot("screw", 22, label: "Cover screw", quantity: 3, radius: 35, fastens: "cover case"),
    ],
    ["3 mm hex key"],
  )
  items["case"] =
    part("Gear case", :aluminum, [tube(0, 3, 78, 10), tube(3, 15, 78, 63)], ["3 mm hex key"])
  items["sun"] = part("Sun gear", :brass, [repeated(:gear, 10, tube(0, 8, 17, 6))])
  items["planet"] = assembly(
    "Planet",
    [
      slot("pin"),
      slot("planet-gear", 2, blocks: "pin"),
      slot("washer", 10.5, quantity: 2, pitch: 1.5, blocks: "planet-gear"),
    ],
    ["Tweezers"],
  )
  items["pin"] = part("Pin", :steel, [tube(0, 2, 10), tube(2, 13, 5)], ["Tweezers"])
  items["planet-gear"] =
    part("Planet gear", :plastic, [repeated(:gear, 14, tube(0, 8, 24, 5))], ["Tweezers"])
  items["washer"] = part("Thrust washer", :copper, [tube(0, 1, 11, 5)], ["Tweezers"], "5 mm")
  items["gasket"] = seal("Gearbox gasket", "63 × 78 mm", :fiber, [tube(0, 1, 78, 63)], ["Scraper"])
  items["cover"] = part("Gear cover", :aluminum, [tube(0, 3, 78)])
}

fn add_stand(edit items: Map<Id, Item>) {
  items["stand"] = assembly(
    "Stand",
    [slot("column"), slot("foot", 135, quantity: 4, radius: 62, blocks: "column")],
    ["5 mm hex key"],
  )
  items["column"] = part(
    "Column and base",
    :green_paint,
    [cone(0, 105, 28, 42), cone(105, 22, 42, 160), tube(127, 8, 160)],
    ["5 mm hex key"],
  )
  items["foot"] = assembly(
    "Foot",
    [slot("pad"), slot("screw", 6, label: "Foot screw", fastens: "pad")],
    ["PH2 screwdriver"],
  )
  items["pad"] = part("Rubber foot", :rubber, [cone(0, 6, 22, 18)])
}
