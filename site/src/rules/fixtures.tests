import ./address { Address, read_address }
import ./design { Design, Item }
import ./drafting { assembly, fastener, hex, part, ring, seal, slot, tube }
import ./instance { Choice, Instance, Scope }
import ./job { Job, plan_job }
import ./machine { Machine }

// An engine has two heads, and each head has three valves.
pub fn engine() -> Design {
  Design {
    items: Map.of_pairs([
      (
        "machine",
        assembly("Engine", [
          slot("bolt", quantity: 4, fastens: "cover head"),
          slot("cover", blocks: "head gasket"),
          slot("gasket", seals: "cover head"),
          slot("head", quantity: 2, blocks: "piston"),
          slot("piston"),
        ]),
      ),
      (
        "head",
        assembly(
          "Head",
          [
            slot("bolt", label: "Valve bolt", quantity: 5, fastens: "valve"),
            slot("valve", quantity: 3),
          ],
          tools: ["Hoist"],
        ),
      ),
      (
        "valve",
        assembly("Valve", [slot("ring", quantity: 2, blocks: "stem", seals: "stem"), slot("stem")]),
      ),
      ("bolt", Item { name: "Bolt", role: :fastener, tools: ["Wrench"] }),
      ("cover", Item { name: "Cover", role: :part }),
      ("gasket", Item { name: "Gasket", role: :seal, is_single_use: true, tools: ["Scraper"] }),
      ("piston", Item { name: "Piston", role: :part }),
      ("ring", Item { name: "Ring", role: :seal, is_single_use: true, tools: ["Pick"] }),
      ("stem", Item { name: "Stem", role: :part }),
    ]),
  }
}

// Three stages are stacked along the axis, and nothing holds them.
pub fn stages() -> Design {
  Design {
    items: Map.of_pairs([
      ("machine", assembly("Booster", [slot("stage", 0, :left, quantity: 3, pitch: 20)])),
      ("stage", assembly("Stage", [slot("ring", 8, blocks: "disc"), slot("disc")], ["Puller"])),
      ("ring", seal("Ring", "", :rubber, [ring(0, 6, 40)], ["Pliers"])),
      ("disc", part("Disc", :steel, [tube(0, 8, 60, 16)])),
    ]),
  }
}

pub fn stages_with_nut() -> Design {
  var design = stages()
  design.items["nut"] = fastener("Nut", "", "Wrench", [hex(0, 10, 27, 16)])
  design.items["machine"].slots.push(slot("nut", -16, :left, fastens: "stage/disc"))
  design
}

// Three valves sit round the axis. In each, a cap blocks the two O-rings that seal it.
pub fn manifold() -> Design {
  Design {
    items: Map.of_pairs([
      ("machine", assembly("Manifold", [slot("valve", quantity: 3, radius: 40)])),
      (
        "valve",
        assembly("Valve", [
          slot("o-ring", quantity: 2, radius: 8, seals: "cap"),
          slot("cap", 2, blocks: "o-ring"),
        ]),
      ),
      ("cap", part("Cap", :steel, [tube(0, 6, 30)])),
      ("o-ring", seal("O-ring", "", :rubber, [ring(0, 2, 10)], ["Seal pick"])),
    ]),
  }
}

// The job of replacing the first copy of the part at `address`, or all of them.
pub fn job_at(machine: Machine, address: Address, scope: Scope = :one_copy) -> Job {
  plan_job(machine, Choice { instance: Instance.first_at(address), scope }.instances(machine))
}

// A piece is written as its address, with copies numbered as the page shows them. So "valve 3/cap"
// is the Cap in Valve 3. An id with no number stands for its first copy.
pub fn piece_at(written: Str) -> Instance {
  levels = written.split('/').list().map(level => level.cut(' '))
  Instance {
    address: read_address(levels.map(((id, _)) => id).join("/")),
    copies: levels.map(
      ((_, number)) => ((number else "1").to_int() else panic("not a number")) - 1
    ),
  }
}

// The job of replacing these pieces, each written as `piece_at` reads it.
pub fn job_on(machine: Machine, wanted: [Str]) -> Job {
  plan_job(machine, wanted.map(written => piece_at(written)))
}
