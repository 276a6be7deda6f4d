import ../rules/address { Address, is_inside, is_within, overlap, parent_of, read_address }
import ../rules/fixtures { job_at }
import ../rules/machine { Machine }

fn first_steps(sample: Sample) -> Text {
  job = job_at(Machine(sample.design()), read_address(sample.first_job))
  job.steps.map(step => step.place.name()).join(", ")
}

// A subassembly may have gone a part at a time, as the pump's casing does for its volute.
fn emptied(machine: Machine, gone: [Address]) -> List<Address> {
  parents = gone.map(unit => parent_of(unit))
  parents.filter(unit => machine.members(unit).all(member => gone.has(member.address)))
}

// This reads the design's own ties, so it shares nothing with the planner.
fn is_still_held(machine: Machine, unit: Address, gone: [Address]) -> Bool {
  machine.places.any(holder => {
    if gone.has(holder.address) or is_within(holder.address, unit) { return false }
    holder.slot.ties.any(
      tie => tie.bond is :fastens | :blocks and overlap(parent_of(holder.address) + tie.to, unit)
    )
  })
}

test "every job on every sample can be carried out" {
  machine = Machine(each(Sample.all).design())
  for target in machine.places[1..] {
    steps = job_at(machine, target.address).steps
    units = steps.map(step => step.place.address)
    expect steps.last_where(step => step.is_needed())?.place.address == target.address
    for at, unit in units {
      in_pieces = if steps[at].is_needed() { [] } else { emptied(machine, units[..at]) }
      expect not is_still_held(machine, unit, units[..at] + in_pieces)
      expect is_inside(target.address, parent_of(unit))
      expect not units[..at].any(earlier => is_within(earlier, unit))
    }
  }
}

test "on the samples, each spoiled seal comes off, and one that isn't in the way does so at once" {
  var jobs = 0, with_seal_steps = 0
  for sample in [Sample.pump, Sample.hub, Sample.fan] {
    machine = Machine(sample.design())
    for target in machine.places[1..] {
      steps = job_at(machine, target.address).steps
      removed = steps.flat_map(step => step.pieces)
      expect steps.flat_map(step => step.spoils).all(seal => removed.has(seal))
      for at, step in steps {
        if not step.is_needed() { expect step.pieces == steps[at - 1].spoils }
      }

      jobs += 1
      if steps.any(step => not step.is_needed()) { with_seal_steps += 1 }
    }
  }

  // The counts show that the loops above met some seals.
  expect (jobs, with_seal_steps) == (111, 36)
}

test "the pump's casing comes off whole on the way to its front bearing" {
  expect first_steps(:pump)
    == "Casing bolt, Casing, Casing gasket, Impeller locknut, Impeller, Shaft key, "
      + "Mechanical seal, Cowl screw, Fan cowl, Fan circlip, Cooling fan, "
      + "Tie bolt, Rear shield, Rotor, Bearing circlip, Front bearing"
}

test "the pump has 3 screws in its cowl, 4 in its lid, and 1 in each of 4 feet" {
  expect Machine(Sample.pump.design()).total("screw") == 11
}

test "the hub's cassette and end cap stay whole on the way into its freehub" {
  expect first_steps(:hub)
    == "Lockring, Cassette, Right end cap, Freehub, Freehub seal, "
      + "Circlip, Outer bearing, Spacer sleeve, Inner bearing"
}

test "the fan's gearbox stays on its motor on the way to the front bearing" {
  expect first_steps(:fan)
    == "Guard clip, Front guard, Spinner, Blades, Guard nut, Rear guard, "
      + "Nose screw, Swing knob, Cowl screw, Cowl, Motor, Through screw, Front end, Felt seal, "
      + "Ball bearing"
}
