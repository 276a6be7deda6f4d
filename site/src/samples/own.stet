// A few parts for someone to build their own machine on.
import ../rules/address { Id }
import ../rules/design { Design, Item }
import ../rules/drafting { assembly, fastener, hex, part, repeated, slot, tube }

pub fn own() -> Design {
  var items = Map<Id, Item>()
  items["machine"] = assembly("My machine", [
    slot("nut", -16, :left, fastens: "wheel"),
    slot("wheel", 0, :left, blocks: "shaft"),
    slot("shaft"),
  ])
  items["nut"] = fastener("Nut", "M16", "24 mm wrench", [hex(0, 10, 27, 16)])
  items["wheel"] = part("Wheel", :brass, [repeated(:gear, 18, tube(0, 16, 80, 16))])
  items["shaft"] = part("Shaft", :steel, [tube(-30, 30, 16), tube(0, 50, 24)])
  Design { items }
}
