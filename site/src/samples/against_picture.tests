// The proofs take a machine's lists on trust. These tests hold each sample's jobs up to its
// picture.
import ../rules/address { Address, is_inside, is_within, read_address }
import ../rules/job { Step, plan_job }
import ../rules/machine { Machine }
import ./clearance { Surroundings, survey }
import ./samples { Sample }

// The first of each pair comes off for the second, for a reason that the shapes don't show.
fn unseen_needs(sample: Sample) -> List<(Text, Text)> {
  match sample {
    :pump => [
      // The nut would fit through the inlet, but the impeller has to be held.
      ("casing", "locknut"),
      ("motor/cowl", "motor/circlip"),  // Pliers don't fit through the grille.
      ("motor/rotor", "motor/rotor/circlip"),  // Nor do they fit through the front shield.
      ("motor", "bracket"),  // It hangs from the bracket, though it's drawn 2 mm clear.
      ("motor/rotor", "motor/stator"),  // The rotor would be left hanging by one end.
      ("motor/stator", "motor/stator/windings"),  // The stator has to go in a press.
    ]
    :hub => [
      ("lockring", "right-cap"),  // It's a collar round the cap, with 1 mm to spare.
      ("lockring", "right-cap/cap"),
      ("freehub-seal", "shell/ratchet"),         // The ring's teeth are as wide as the seal's hole.
      ("shell/ratchet", "shell/right-bearing"),  // It leaves no room for the puller.
      ("freehub", "freehub/outer-bearing"),      // The puller goes where the axle is.
    ]
    :fan => [
      ("motor/rotor", "motor/stator"),  // The rotor would be left hanging by one end.
    ]
    :own => []
  }
}

data Walk {
  sample: Sample,
  machine: read Machine,
  around: read Map<Address, Surroundings>,
  steps: List<Step>,
}

fn Walk.unit(self, at: Int) -> Address { @steps[at].place.address }

// What a step's part would hit, if no subassembly had been carried to the bench.
fn Walk.obstacles(self, at: Int) -> List<Address> {
  gone = @steps[..at].map(step => step.place.address).filter(unit => not is_inside(@unit(at), unit))
  @around[@unit(at)].in_path.keys().filter(part => not gone.any(unit => is_within(part, unit)))
}

// Returns what `check` finds wrong with any step of any job.
fn complaints(sample: Sample, check: fn(Walk, Int) -> List<Text>) -> List<Text> {
  machine = Machine(sample.design())
  around = survey(machine)
  var found = List<Text>()
  for target in machine.places[1..] {
    walk = Walk {
      sample,
      machine,
      around,
      steps: plan_job(machine, target.address, :one_copy).steps,
    }

    for at, step in walk.steps {
      found.append(check(walk, at).map(fault => "For {target.name()}, {step.place.name()} {fault}"))
    }
  }

  found
}

fn Walk.makes_way(self, at: Int, later: Int) -> Bool {
  (unit, next) = (@unit(at), @unit(later))
  for (first, second) in unseen_needs(@sample) {
    if read_address(first) == unit and read_address(second) == next { return true }
  }

  if is_inside(next, unit) {
    return @obstacles(later).any(part => not is_within(part, unit))
  }

  (@around[next].in_path.keys() + @around[next].touching.keys()).any(part => is_within(part, unit))
}

fn waste(walk: Walk, at: Int) -> List<Text> {
  var is_needed = at == walk.steps.size - 1
  for later in at + 1..walk.steps.size { is_needed = is_needed or walk.makes_way(at, later) }
  if not is_needed { return ["isn't in the way"] }
  touching = walk.around[walk.unit(at)].touching
  walk.steps[at].breaks
    .filter(seal => not touching.has(seal.address))
    .map(seal => "spoils {seal.name()} without touching it")
}

test "no job takes off or spoils a part that isn't in the way" {
  set_time_limit(120s)
  expect complaints(each(Sample.all), waste) == []
}

fn collisions(walk: Walk, at: Int) -> List<Text> {
  lifted = walk.steps[..at].filter(step => is_inside(walk.unit(at), step.place.address))
  walk.obstacles(at)
    .filter(part => lifted.all(step => is_within(part, step.place.address)))
    .map(part => "passes through {walk.machine.place(part).name()}")
}

test "no job takes a part out through one that's still on" {
  set_time_limit(120s)
  expect complaints(each(Sample.all), collisions) == []
}

// A subassembly's tools undo whatever mounts it. So a job that leaves none of it in place needs
// them too, even if it goes a part at a time.
test "no job gets round a subassembly's tools by taking it off in pieces" {
  machine = Machine(each(Sample.all).design())
  var missing = List<Text>()
  for target in machine.places[1..] {
    job = plan_job(machine, target.address, :one_copy)
    gone = job.steps.flat_map(step => step.breaks + [step.place])
    for assembly in machine.enclosing(target.address) {
      if not machine.members(assembly.address).all(member => gone.has(member)) { continue }
      for tool in assembly.item.tools {
        is_listed = job.steps.any(step => {
          is_within(step.place.address, assembly.address) and step.place.item.tools.has(tool)
        })

        if not is_listed { missing.push("{target.name()} needs the {tool}") }
      }
    }
  }

  expect missing == []
}

// Nothing else would keep it from falling off.
test "whatever comes off first takes a tool" {
  machine = Machine(each(Sample.all).design())
  loose = machine.places[1..].filter(
    place => plan_job(machine, place.address, :one_copy).steps[0].place.item.tools.is_empty()
  )

  expect loose.map(place => place.name()) == []
}
