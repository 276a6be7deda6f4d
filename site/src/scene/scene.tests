import ../rules/address { parent_of, read_address, write_address }
import ../rules/design { Design, Exit }
import ../rules/drafting { assembly, part, slot, tube }
import ../rules/fixtures { job_on, piece_at, stages }
import ../rules/instance { Scope }
import ../rules/job { plan_job }
import ../rules/stop { stop_at }
import ../samples/samples { Sample }
import ./drawn_parts { drawn_parts_of }

data Bench { machine: Machine, parts: List<DrawnPart>, choice: Choice, job: Job }

fn pump_bench(target: Str, copies: List<Int>, scope: Scope = :one_copy) -> Bench {
  bench_of(Sample.pump.design(), target, copies, scope)
}

fn bench_of(design: Design, target: Str, copies: List<Int>, scope: Scope = :one_copy) -> Bench {
  machine = Machine(design)
  choice = Choice { instance: Instance { address: read_address(target), copies }, scope }
  job = plan_job(machine, choice.instances(machine))
  Bench { parts: drawn_parts_of(machine), machine, choice, job }
}

fn Bench.exploded(self) -> Scene { overview(@machine, @parts, @choice, @job, 1.0) }

fn Bench.at(self, number: Int) -> Scene {
  at_stop(@machine, @parts, @job, stop_at(@job, number) else panic("the walk is shorter"))
}

fn Bench.bounds(self, scene: Scene, unit: Str) -> Bounds {
  bounds_where(@parts, scene.poses, part => is_within(part.instance.address, read_address(unit)))
}

fn Bench.names(self, scene: Scene, is_wanted: fn(Pose) -> Bool) -> List<Text> {
  var names = List<Text>()
  for at, part in @parts {
    if is_wanted(scene.poses[at]) { names.push(@machine.place(part.instance.address).name()) }
  }

  names
}

test "as many of each part are drawn as are counted" {
  machine = Machine(each(Sample.all).design())
  parts = drawn_parts_of(machine)
  for id, item in machine.design.items {
    if item.role != :assembly {
      expect parts.count(part => part.item == id) == machine.total(id)
    }
  }
}

test "the chosen part is centered, and its neighbors are spread apart" {
  bench = pump_bench("motor/rotor/front-bearing", [0, 0, 0])
  scene = bench.exploded()
  expect scene.center == bench.bounds(scene, "motor/rotor/front-bearing").center()
  row = [
    "casing", "impeller", "bracket", "motor/stator", "motor/rotor/circlip",
    "motor/rotor/front-bearing", "motor/rotor/shaft", "motor/rotor/rear-bearing",
    "motor/rear-shield",
  ]
  for at in 1..row.size {
    expect bench.bounds(scene, row[at - 1]).high.x < bench.bounds(scene, row[at]).low.x
  }

  expect bench.names(scene, pose => pose.tone == :replaced) == ["Front bearing"]
  expect bench.names(scene, pose => pose.tone == :twin) == ["Rear bearing"]
}

test "a subassembly that the job doesn't open is drawn whole" {
  bench = pump_bench("base/foot/pad", [0, 2, 0])
  scene = bench.exploded()
  var offsets = Map<Text, List<Vector>>()
  for at, part in bench.parts {
    copy_of =
      "{write_address(parent_of(part.instance.address))} {part.instance.copies.get(1) else 0}"
    offsets.get_or_insert(copy_of, []).push_unique(scene.poses[at].offset)
  }

  expect ["casing 0", "base/foot 0", "base/foot 2"].map(name => offsets[name].size) == [1, 1, 3]
}

test "a step moves as many pieces as it says" {
  bench = pump_bench("base/foot/pad", [0, 2, 0], each(Scope.all))
  for step in bench.job.steps.filter(step => not step.place.is_assembly()) {
    expect bench.parts.count(part => part.is_in_any(step.pieces)) == step.pieces.size
  }
}

test "a walk through the job ends with only the rotor on the bench" {
  bench = pump_bench("motor/rotor/front-bearing", [0, 0, 0])
  second = bench.at(1)
  expect bench.names(second, pose => not pose.is_shown) == List.filled(6, "Casing bolt")
  expect bench.names(second, pose => pose.tone == :current)
    == ["Volute", "Outlet", "Crush washer", "Drain plug"]
  expect bench.bounds(second, "casing").high.x < bench.bounds(second, "locknut").low.x

  expect second.viewpoint == :left
  expect bench.at(8).viewpoint == :right

  last = bench.at(bench.job.steps.size - 1)
  expect bench.names(last, pose => pose.is_shown)
    == ["Front bearing", "Shaft and core", "Rear bearing"]
}

test "a part that's taken out in place ends up clear of the whole machine" {
  bench = pump_bench("casing/volute", [0, 0])
  scene = bench.at(4)
  expect bench.bounds(scene, "casing/volute").high.x < bench.bounds(scene, "motor/rotor").low.x
}

test "an O-ring that's all that's left of its end cap follows the cap, clear of the hub" {
  side = each("left-cap", "right-cap")
  bench = bench_of(Sample.hub.design(), "{side}/cap", [0, 0])
  last = bench.at(bench.job.steps.size - 1)
  expect bench.names(last, pose => pose.tone == :current) == ["O-ring"]
  (ring, axle) = (bench.bounds(last, "{side}/o-ring"), bench.bounds(last, "axle"))
  expect if side == "left-cap" { ring.high.x < axle.low.x } else { ring.low.x > axle.high.x }
}

test "neither of the hub's loose sprockets is pulled through the other" {
  bench = bench_of(Sample.hub.design(), "cassette/sprocket", [0, each(0, 1)])
  last = bench.at(bench.job.steps.size - 1)
  var moves = List<(F64, F64)>()
  for at, part in bench.parts {
    start = part.frame.origin.x
    if part.item == "sprocket" { moves.push((start, start + last.poses[at].offset.x)) }
  }

  expect (moves[0].0 < moves[1].0) == (moves[0].1 < moves[1].1)
}

// Three discs, or three carriers that have to be lifted out for their discs.
fn three_of(item: Str, exit: Exit, pitch: F64, wanted: Int) -> Bench {
  row = slot("row", 0, exit, item, quantity: 3, radius: 20, pitch: pitch)
  design = Design {
    items: Map.of_pairs([
      ("machine", assembly("Rack", [row, slot("disc", fastens: "row")])),
      ("carrier", assembly("Carrier", [slot("disc")])),
      ("disc", part("Disc", :steel, [tube(0, 2, 10)])),
    ]),
  }

  if item == "disc" { return bench_of(design, "row", [wanted]) }
  bench_of(design, "row/disc", [wanted, 0])
}

test "one copy comes off with just the copies that are in its path" {
  wanted = each(0..3)
  bench = three_of(each("disc", "carrier"), each(Exit.all), each(0.0, 5.0), wanted)
  scene = bench.at(1)
  heading = scene.poses[wanted].offset.unit()
  for other in 0..3 {
    toward = bench.parts[other].frame.origin.minus(bench.parts[wanted].frame.origin).unit()
    is_moved = scene.poses[other].offset != Vector {}
    expect is_moved == (other == wanted or toward.dot(heading) > 0.999)
  }
}

test "of a stack of subassemblies, only the one that's opened goes to the bench" {
  bench = three_of("carrier", :right, 5, 2)
  last = bench.at(2)
  expect last.poses.map(pose => pose.is_shown) == [false, false, true, false]
}

test "a stage that nothing holds moves off whole with those over it, and the one under it stays" {
  bench = bench_of(stages(), "stage/disc", [1, 0])
  offsets = bench.at(0).poses.map(pose => pose.offset)
  expect offsets[0].x < 0.0
  expect offsets == List.filled(4, offsets[0]) + List.filled(2, Vector {})
}

// The first of the `wanted` pieces is the chosen one.
fn repair(sample: Sample, wanted: [Str]) -> Bench {
  machine = Machine(sample.design())
  choice = Choice { instance: piece_at(wanted[0]) }
  Bench { parts: drawn_parts_of(machine), job: job_on(machine, wanted), machine, choice }
}

fn repairs() -> List<Bench> {
  [
    repair(:pump, ["impeller"]),
    repair(:pump, ["impeller", "casing-bolt", "casing-gasket", "casing/drain-plug"]),
    repair(:pump, ["motor/rotor/front-bearing", "motor/stator/windings", "base/foot/pad"]),
    repair(:hub, ["shell/left-bearing", "shell/right-bearing", "freehub/inner-bearing"]),
    repair(:fan, ["stand/foot/pad", "stand/column", "motor/front-end/bearing"]),
  ]
}

test "each step of a walk shows its own pieces, and the last shows the machine whole" {
  bench = repairs()[each(0..5)]
  for at, step in bench.job.steps + bench.job.steps.reversed() {
    for index, pose in bench.at(at).poses {
      is_moved = bench.parts[index].is_in_any(step.pieces)
      expect if is_moved { pose.is_shown and pose.tone != :plain } else { pose.tone != :current }
    }
  }

  last = bench.at(2 * bench.job.steps.size - 1)
  expect last.poses.all(pose => pose.is_shown and pose.offset == Vector {})
}

test "a walk goes to the bench for a part of the casing, and comes back to the pump" {
  bench = repairs()[1]
  expect bench.names(bench.at(each(2, 11)), pose => pose.is_shown)
    == ["Volute", "Outlet", "Crush washer", "Drain plug"]
  expect bench.names(bench.at(each(4, 9)), pose => not pose.is_shown)
    == List<Text>.filled(6, "Casing bolt") + ["Volute", "Outlet", "Crush washer", "Drain plug"]
}

test "every listed part is marked and its subassemblies opened, while another part is centered" {
  listed = repair(:pump, ["casing/drain-plug", "motor/rotor/front-bearing"])
  lid = Choice { instance: piece_at("motor/terminal-box/lid") }
  bench = Bench { ..listed, choice: lid }
  scene = bench.exploded()
  expect scene.center == bench.bounds(scene, "motor/terminal-box/lid").center()
  expect bench.names(scene, pose => pose.tone == :replaced) == ["Drain plug", "Front bearing"]
  expect bench.names(scene, pose => pose.tone == :chosen) == ["Lid"]
  expect ["casing", "motor/rotor", "motor/terminal-box", "motor/stator", "base"].map(
    unit => bench.is_spread(scene, piece_at(unit))
  ) == [true, true, true, false, false]
}

fn Bench.is_spread(self, scene: Scene, unit: Instance) -> Bool {
  var offsets = List<Vector>()
  for at, part in @parts {
    if part.instance.is_within(unit) { offsets.push_unique(scene.poses[at].offset) }
  }

  offsets.size > 1
}

test "just the feet that the job opens are drawn open" {
  bench = repair(:fan, ["stand/column", "stand/foot 1/pad", "stand/foot 3/pad"])
  feet = [1, 2, 3, 4].map(number => piece_at("stand/foot {number}"))
  expect feet.map(foot => bench.is_spread(bench.exploded(), foot)) == [true, false, true, false]
}

test "the open stages of a stack don't run into their neighbors" {
  var design = stages()
  design.items["machine"].slots[0].seat.exit = each(Exit.left, Exit.right, Exit.backward)
  first = bench_of(design, "stage/disc", [0, 0])
  bench = Bench { ..first, job: job_on(first.machine, ["stage 1/disc", "stage 3/disc"]) }
  scene = bench.exploded()
  boxes = List.filled_by(6, at => bench.parts[at].bounds.moved(scene.poses[at].offset))
  for box in boxes {
    expect boxes.count(other => other.low.x < box.high.x and box.low.x < other.high.x) == 1
  }
}
