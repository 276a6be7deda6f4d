// The proofs take a machine's lists on trust. These tests hold each sample's jobs up to its
// picture, one copy of a part at a time.
import ../rules/address { Address, is_within, read_address }
import ../rules/design { Bond, Design, Tie }
import ../rules/drafting { slot }
import ../rules/fixtures { job_at, stages }
import ../rules/instance { Choice, Instance }
import ../rules/job { Step, plan_job }
import ../rules/machine { Machine }
import ../scene/scene { way_out }
import ./clearance { Surroundings, belongs_to, survey }
import ./samples { Sample }

// The first of each pair comes off for the second, for a reason that the shapes don't show.
fn unseen_needs(sample: Sample) -> List<(Text, Text)> {
  match sample {
    :pump => [
      // The nut would fit through the inlet, but the impeller has to be held.
      ("casing", "locknut"),
      ("motor/cowl", "motor/circlip"),  // Pliers don't fit through the grille.
      ("motor/rotor", "motor/rotor/circlip"),  // Nor do they fit through the front shield.
      ("motor", "bracket"),  // It hangs from the bracket, though it's drawn 2 mm clear.
      ("motor/rotor", "motor/stator"),  // The rotor would be left hanging by one end.
      ("motor/stator", "motor/stator/windings"),  // The stator has to go in a press.
    ]
    :hub => [
      ("lockring", "right-cap"),  // It's a collar round the cap, with 1 mm to spare.
      ("lockring", "right-cap/cap"),
      ("freehub-seal", "shell/ratchet"),         // The ring's teeth are as wide as the seal's hole.
      ("shell/ratchet", "shell/right-bearing"),  // It leaves no room for the puller.
      ("freehub", "freehub/outer-bearing"),      // The puller goes where the axle is.
    ]
    :fan => [
      ("motor/rotor", "motor/stator"),  // The rotor would be left hanging by one end.
    ]
    :own => []
  }
}

// One of the copies that a step takes off. It takes the way out of the unit that's `leaving`.
data Move { step: Step, unit: Instance, leaving: Instance }

data Walk {
  sample: Sample,
  machine: read Machine,
  around: read Map<Instance, Surroundings>,
  choice: Choice,
  moves: List<Move>,
}

fn moves_for(machine: Machine, choice: Choice) -> List<Move> {
  job = plan_job(machine, choice.instances(machine))
  var moves = List<Move>(), gone = Set<Address>()
  for step in job.steps {
    depth = way_out(machine, step, gone).size
    moves.append(step.pieces.map(unit => Move { step, unit, leaving: unit.outer(depth) }))
    gone.add(step.place.address)
  }

  moves
}

fn Walk.unit(self, at: Int) -> Instance { @moves[at].unit }

// What a move's unit would hit, if no subassembly had been carried to the bench.
fn Walk.obstacles(self, at: Int) -> List<Instance> {
  gone = @moves[..at].map(move => move.unit).filter(unit => not belongs_to(@unit(at), unit))
  @around[@moves[at].leaving].in_path.filter(part => not gone.any(unit => belongs_to(part, unit)))
}

// Returns what `check` finds wrong with any move of any job, whichever copies are chosen.
fn complaints(sample: Sample, design: Design, check: fn(Walk, Int) -> List<Text>) -> List<Text> {
  machine = Machine(design)
  around = survey(machine)
  repeated = machine.places.filter(place => place.count > 1)
  choices = around.keys().map(instance => Choice { instance }) + repeated.map(place => Choice {
    instance: Instance.first_at(place.address),
    scope: :all_copies,
  })

  var found = List<Text>()
  for choice in choices {
    target = machine.place(choice.instance.address)
    walk = Walk { sample, machine, around, choice, moves: moves_for(machine, choice) }
    for at, move in walk.moves {
      for fault in check(walk, at) {
        found.push_unique("For {target.name()}, {move.step.place.name()} {fault}")
      }
    }
  }

  found
}

fn Walk.is_spoiled(self, at: Int) -> Bool { @moves.any(move => move.step.spoils.has(@unit(at))) }

fn Walk.makes_way(self, at: Int, later: Int) -> Bool {
  if @moves[later].step.leftovers.has(@unit(later)) { return false }
  (unit, next) = (@unit(at), @unit(later))
  for (first, second) in unseen_needs(@sample) {
    if read_address(first) == unit.address and read_address(second) == next.address { return true }
  }

  if belongs_to(next, unit) {
    return @obstacles(later).any(part => not belongs_to(part, unit))
  }

  (@around[next].in_path + @around[next].touching).any(part => belongs_to(part, unit))
}

fn waste(walk: Walk, at: Int) -> List<Text> {
  (step, chosen) = (walk.moves[at].step, walk.choice.instance)
  var is_needed = walk.unit(at) == chosen
    or (step.leftovers.has(walk.unit(at)) and walk.is_spoiled(at))
    or (walk.choice.scope == :all_copies and step.place.address == chosen.address)
  for later in at + 1..walk.moves.size { is_needed = is_needed or walk.makes_way(at, later) }
  if not is_needed { return ["isn't in the way"] }
  touching = walk.moves
    .filter(move => move.unit.address == step.place.address)
    .flat_map(move => walk.around[move.unit].touching)
  step.spoils
    .filter(seal => not touching.has(seal))
    .map(seal => "spoils {walk.machine.place(seal.address).name()} without touching it")
}

test "no job takes off or spoils a copy of a part that isn't in the way" {
  set_time_limit(120s)
  sample = each(Sample.all)
  expect complaints(sample, sample.design(), waste) == []
}

test "copies that pair up are caught if they aren't grouped, be they nuts or seals" {
  (bond, complaint) = each(
    (Bond.fastens, "For Wheel, Nut isn't in the way"),
    (Bond.seals, "For Wheel, Wheel spoils Nut without touching it"),
  )
  var design = Sample.own.design()
  design.items["nut"].is_single_use = true
  design.items["machine"].slots = [
    slot("nut", -16, :left, quantity: 2, radius: 60),
    slot("wheel", 0, :left, quantity: 2, radius: 60),
  ]
  design.items["machine"].slots[0].ties = [Tie { bond, to: ["wheel"] }]
  expect complaints(:own, design, waste) == [complaint]
}

fn collisions(walk: Walk, at: Int) -> List<Text> {
  lifted = walk.moves[..at].map(move => move.unit).filter(unit => belongs_to(walk.unit(at), unit))
  walk.obstacles(at)
    .filter(part => lifted.all(unit => belongs_to(part, unit)))
    .map(part => "passes through {walk.machine.place(part.address).name()}")
}

test "no job takes a part out through one that's still on" {
  set_time_limit(120s)
  sample = each(Sample.all)
  expect complaints(sample, sample.design(), collisions) == []
}

test "no job takes a part out through the other stages of a stack" {
  expect complaints(:own, stages(), collisions) == []
}

// A subassembly's tools undo whatever mounts it. So a job that leaves none of it in place needs
// them too, even if it goes a part at a time.
test "no job gets round a subassembly's tools by taking it off in pieces" {
  machine = Machine(each(Sample.all).design())
  var missing = List<Text>()
  for target in machine.places[1..] {
    job = job_at(machine, target.address)
    gone = job.steps.flat_map(step => step.spoils + step.pieces).map(piece => piece.address)
    for assembly in machine.enclosing(target.address) {
      if not machine.members(assembly.address).all(member => gone.has(member.address)) { continue }
      for tool in assembly.item.tools {
        is_listed = job.steps.any(step => {
          is_within(step.place.address, assembly.address) and step.place.item.tools.has(tool)
        })

        if not is_listed { missing.push("{target.name()} needs the {tool}") }
      }
    }
  }

  expect missing == []
}

// Nothing else would keep it from falling off.
test "whatever comes off first takes a tool" {
  machine = Machine(each(Sample.all).design())
  loose = machine.places[1..].filter(
    place => job_at(machine, place.address).steps[0].place.item.tools.is_empty()
  )

  expect loose.map(place => place.name()) == []
}
