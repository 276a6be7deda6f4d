// A made-up rear bicycle hub, with its brake on the left and its sprockets on the right.
import ../rules/address { Id }
import ../rules/design { Design, Item }
import ../rules/drafting {
  assembly, box, cone, fastener, hex, part, repeated, ring, seal, slot, tube,
}
import ./hardware { bearing, circlip, screw }

pub fn hub() -> Design {
  var items = Map<Id, Item>()
  items["machine"] = assembly("Bicycle hub", [
    slot("left-cap", -50, :left, "end-cap", "Left end cap", fastens: "axle dust-seal"),
    slot("disc-screw", -50, :left, quantity: 6, radius: 21, fastens: "disc shell/barrel"),
    slot("disc", -48, :left, blocks: "shell/barrel"),
    slot("dust-seal", -48, :left, blocks: "shell/left-bearing", hides: "left-cap/o-ring"),
    slot("shell", hides: "freehub/pawl-clip"),
    slot("axle", blocks: "shell/left-bearing shell/right-bearing", hides: "freehub/outer-bearing"),
    slot("freehub-seal", 30, blocks: "shell/ratchet", seals: "freehub/body"),
    slot("freehub", 19, blocks: "axle freehub-seal", hides: "right-cap/o-ring"),
    slot("cassette", 34, blocks: "freehub/body"),
    slot("lockring", 67, fastens: "cassette/sprocket", blocks: "right-cap/cap"),
    slot(
      "right-cap",
      67,
      item: "end-cap",
      label: "Right end cap",
      fastens: "axle freehub/body",
      blocks: "freehub/circlip",
    ),
  ])
  add_outer_parts(edit items)
  add_shell(edit items)
  add_freehub(edit items)
  add_cassette(edit items)
  Design { items }
}

fn add_outer_parts(edit items: Map<Id, Item>) {
  in_cap = [slot("o-ring", 1, :left, seals: "cap"), slot("cap")]
  items["end-cap"] = assembly("End cap", in_cap, ["17 mm cone wrench"])
  items["cap"] =
    part("Cap", :aluminum, [tube(0, 5, 22, 18), hex(5, 7, 21, 15)], ["17 mm cone wrench"])
  items["o-ring"] = seal("O-ring", "15 × 1.5 mm", :rubber, [ring(-1.5, 1.5, 18)], ["Seal pick"])
  items["disc-screw"] = screw("Disc screw", 4, 10, "T25 Torx key")

  disc = [tube(0, 2, 52, 32), repeated(:blades, 6, tube(0, 2, 104, 48)), tube(0, 2, 116, 92)]
  items["disc"] = part("Brake disc", :steel, disc)
  items["dust-seal"] = seal("Dust seal", "15 × 28 mm", :rubber, [tube(0, 2, 28, 15)], ["Seal pick"])
  items["axle"] = part("Axle", :steel, [tube(-62, 141, 15, 10)], ["Soft mallet"])
  items["freehub-seal"] = seal("Freehub seal", "38 × 46 mm", :rubber, [tube(0, 2, 46, 38)])
}

fn add_shell(edit items: Map<Id, Item>) {
  items["shell"] = assembly("Hub shell", [
    slot("left-bearing", -41, :left, "bearing", "Left bearing", blocks: "barrel"),
    slot("barrel"),
    slot("right-bearing", 11, item: "bearing", label: "Right bearing", blocks: "barrel"),
    slot("ratchet", 19, blocks: "right-bearing"),
  ])
  items["barrel"] = part("Barrel", :green_paint, [
    tube(-48, 12, 50, 28), tube(-36, 3, 64, 28), cone(-33, 22, 36, 30, 28),
    cone(-11, 22, 30, 42, 22), tube(11, 7, 44, 28), tube(18, 12, 46, 38), tube(22, 3, 68, 46),
  ])
  items["bearing"] = bearing("6902", 15, 28, 7)
  items["ratchet"] = part(
    "Ratchet ring",
    :black_steel,
    [repeated(:gear, 30, tube(0, 10, 38, 31))],
    ["Ratchet ring tool"],
  )
}

fn add_freehub(edit items: Map<Id, Item>) {
  items["freehub"] = assembly("Freehub", [
    slot("pawl-clip", 5.5, :left, fastens: "pawl-set/pawl"),
    slot("body"),
    slot("pawl-set", 5, :outward, quantity: 3, radius: 11, angle: 20, blocks: "body"),
    slot("inner-bearing", 14, item: "bearing", label: "Inner bearing", blocks: "body"),
    slot("sleeve", 21, blocks: "inner-bearing"),
    slot("outer-bearing", 39, item: "bearing", label: "Outer bearing", blocks: "sleeve"),
    slot("circlip", 46, fastens: "outer-bearing"),
  ])
  items["pawl-clip"] = fastener("Pawl clip", "30 mm", "Seal pick", [ring(0, 1, 31)])
  items["body"] = part("Splined body", :brass, [
    tube(0, 11, 22, 16),
    tube(11, 3, 38, 16),
    repeated(:gear, 18, tube(14, 34, 35, 28)),
  ])
  items["pawl-set"] = assembly("Pawl set", [
    slot("spring", quantity: 2, radius: 2.2),
    slot("pawl", 2.5, blocks: "spring"),
  ])
  items["spring"] =
    part("Pawl spring", :steel, [repeated(:spring, 3, tube(0, 2.5, 3))], ["Tweezers"])
  items["pawl"] = part("Pawl", :black_steel, [box(0, 1.5, 9, 7)])
  items["sleeve"] = part("Spacer sleeve", :aluminum, [tube(0, 18, 19, 15)])
  items["circlip"] = circlip(15)
}

fn add_cassette(edit items: Map<Id, Item>) {
  items["cassette"] = assembly("Cassette", [
    slot("cluster"),
    slot("cluster-screw", 22, quantity: 3, radius: 22, fastens: "cluster"),
    slot("sprocket", 24, quantity: 2, pitch: 4.5, blocks: "cluster-screw"),
  ])

  sprockets = List.filled_by(5, at => {
    teeth = 32 - 3 * at
    repeated(:gear, teeth, tube(F64(at) * 5, 2, F64(teeth) * 3, 40))
  })

  items["cluster"] = part("Sprocket cluster", :steel, sprockets + [tube(0, 24, 40, 35)])
  items["cluster-screw"] = screw("Cluster screw", 2, 22, "2 mm hex key")
  items["sprocket"] =
    part("Loose sprocket", :steel, [repeated(:gear, 17, tube(0, 2, 51, 35)), tube(2, 2.5, 40, 35)])

  lockring = fastener("Lockring", "", "Lockring tool", [repeated(:gear, 36, tube(0, 3, 41, 24))])
  items["lockring"] = Item { ..lockring, tools: lockring.tools + ["Chain whip"] }
}
