import ./design { Design, Item }
import ./drafting { assembly, slot }

// An engine has two heads, and each head has three valves.
pub fn engine() -> Design {
  Design {
    items: Map.of_pairs([
      (
        "machine",
        assembly("Engine", [
          slot("bolt", quantity: 4, fastens: "cover head"),
          slot("cover", blocks: "head gasket"),
          slot("gasket", seals: "cover head"),
          slot("head", quantity: 2, blocks: "piston"),
          slot("piston"),
        ]),
      ),
      (
        "head",
        assembly(
          "Head",
          [
            slot("bolt", label: "Valve bolt", quantity: 5, fastens: "valve"),
            slot("valve", quantity: 3),
          ],
          tools: ["Hoist"],
        ),
      ),
      (
        "valve",
        assembly("Valve", [slot("ring", quantity: 2, blocks: "stem", seals: "stem"), slot("stem")]),
      ),
      ("bolt", Item { name: "Bolt", role: :fastener, tools: ["Wrench"] }),
      ("cover", Item { name: "Cover", role: :part }),
      ("gasket", Item { name: "Gasket", role: :seal, is_single_use: true, tools: ["Scraper"] }),
      ("piston", Item { name: "Piston", role: :part }),
      ("ring", Item { name: "Ring", role: :seal, is_single_use: true, tools: ["Pick"] }),
      ("stem", Item { name: "Stem", role: :part }),
    ]),
  }
}
