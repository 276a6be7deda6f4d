// What it takes to replace a part: the steps, the tools and the things to buy.
import ./address { Address, Id, is_inside, is_within }
import ./design { Name }
import ./instance { Scope }
import ./job_spec {
  are_among, are_tools_of, copies_at_hand, copies_over, copies_removed, copies_spoiled, copies_used,
  includes, is_spent, is_spoiled, is_stack, lists_its_breaks, opens_joint, share, total_at_hand,
  total_used, unstacks,
}
import ./link { opens_only_for }
import ./machine { Machine }
import ./places { Count, Place, max_pieces, quantity_in_machine }
import ./teardown { lifts_before_opening }

part proofs/job

pub type Covers = Int where 0 <= it < max_pieces

// `covers` is how many more copies come off first, because they're stacked over the one that's
// wanted. `breaks` has the single-use seals that were sound until this step pulled the part away.
pub data Step { place: Place, count: Count, covers: Covers, breaks: List<Place> }

// `purchases` has how many to buy of each single-use item, and of the part that's replaced.
pub data Job { steps: List<Step>, tools: List<Name>, purchases: Map<Id, Int> }

// For each id in `target`, `copies` says which of that slot's copies is wanted, or else it's the
// first. Those in a stack are numbered from 0, in the order that they come off.
pub fn plan_job(machine: Machine, target: Address, scope: Scope, copies: [Int] = []) -> Job {
  require machine.has(target)
  require machine.places.all(place => 0 <= copy_wanted(place, target, copies) < place.slot.quantity)
  claim never panics
  claim terminates

  spec order = machine.teardown.steps_to(target)

  // The steps are the planner's, in its order, so all that `steps_to` claims is true of the job.
  claim result.steps.map(step => step.place.address) == order
  claim every step in result.steps { machine.has_place(step.place) }
  claim lifts_before_opening(result.steps.map(step => step.place.address))

  claim every step in result.steps { step.count == copies_removed(step.place, target, scope) }

  // No copy is taken from under others that stay on.
  claim every step in result.steps {
    step.covers == copies_over(step.place, target, scope, copies)
  }

  // No step takes a part out of a subassembly while other copies of it are stacked over that one.
  claim every at, step in result.steps {
    every stack in machine.places {
      if is_stack(stack) and is_inside(step.place.address, stack.address) {
        unstacks(result.steps[..at], stack, scope, copies)
      }
    }
  }

  // A copy that comes off only because it's in the way stays whole, and nothing in it is bought.
  claim every step in result.steps {
    step.count + step.covers <= copies_at_hand(step.place, target, scope)
  }

  claim every item, count in result.purchases {
    count <= total_at_hand(machine, item, target, scope)
  }

  // No step asks for more copies than there are, or for none.
  claim every step in result.steps { 1 <= step.count <= step.place.count - step.covers }

  // Each tool that a step needs is listed once, and no other is.
  claim are_tools_of(result.steps, result.tools)

  claim every at, step in result.steps { lists_its_breaks(machine, step, order[..at]) }

  // The list to buy has just what the job uses up, with each place counted once.
  claim every item: Id {
    (result.purchases.get(item) else 0) == total_used(machine, order, item, target, scope, copies)
  }

  // Nobody is left with a machine in pieces, and no part or seal to close it with.
  claim every place in machine.places {
    is_lost = place.item.is_single_use and is_spent(machine, order, place.address)
    if is_lost or place.address == target { result.purchases.has(place.slot.item) }
  }

  // Nobody is sent for none of something, or for more than the machine has.
  claim every item, count in result.purchases {
    1 <= count <= quantity_in_machine(machine.design, item)
  }

  units = machine.teardown.steps_to(target)
  var steps = List<Step>(), spent = Set<Address>()
  for at, unit in units {
    invariant steps.map(step => step.place.address) == units[..at]
    invariant every done, step in steps { lists_its_breaks(machine, step, units[..done]) }
    invariant every seal in machine.places {
      if seal.item.is_single_use {
        spent.has(seal.address) == is_spent(machine, units[..at], seal.address)
      }
    }

    place = machine.place(unit)
    count = if scope == :one_copy and is_within(target, unit) { 1 } else { exposed(place, scope) }
    covers = if scope == :one_copy and place.is_stacked() {
      copy_wanted(place, target, copies)
    } else {
      0
    }

    breaks = break_seals(machine, unit, edit spent)
    prove lists_its_breaks(machine, Step { place, count, covers, breaks }, units[..at])
    spent.add(unit)
    steps.push(Step { place, count, covers, breaks })
  }

  prove follows(machine, steps, units)
  prove are_among(machine, steps.map(step => step.place))
  prove every item: Id {
    tally(steps, item, target, scope) == total_used(machine, units, item, target, scope, copies)
  } by {
    tally_is_what_is_used(machine, steps, units, item, target, scope, copies)
  }

  prove every item: Id {
    is_enough_and_no_more(machine, units, item, target, scope, copies)
  } by {
    total_used_is_bounded(machine, units, item, target, scope, copies)
  }

  prove every item: Id {
    total_used(machine, units, item, target, scope, copies)
      <= total_at_hand(machine, item, target, scope)
  } by {
    total_used_is_at_hand(machine, units, item, target, scope, copies)
  }

  prove every at, step in steps {
    every stack in machine.places {
      if is_stack(stack) and is_inside(step.place.address, stack.address) {
        unstacks(steps[..at], stack, scope, copies)
      }
    }
  } by {
    lifting_unstacks(machine, steps[..at], units[..at], stack, target, scope, copies)
  }

  Job { tools: tools_for(steps), purchases: purchases_for(steps, target, scope), steps }
}

fn copy_wanted(place: Place, target: Address, copies: [Int]) -> Int {
  if is_within(target, place.address) { copies.get(place.address.size - 1) else 0 } else { 0 }
}

// How many of a place's parts are in the assemblies that the job opens. To reach one copy of the
// target, only one copy of each is opened, and the others stay whole.
fn exposed(place: Place, scope: Scope) -> Count {
  match scope {
    :one_copy => place.slot.quantity
    :all_copies => place.count
  }
}

// Returns the sound seals that taking `unit` off breaks, and adds them to `spent`.
fn break_seals(machine: Machine, unit: Address, edit spent: Set<Address>) -> List<Place> {
  claim are_among(machine, result)
  claim every seal in machine.places {
    is_sound = seal.item.is_single_use and not (old spent).has(seal.address)
    includes(result, seal) == (is_sound and opens_joint(machine, unit, seal.address))
  }

  claim every seal in machine.places {
    spent.has(seal.address) == ((old spent).has(seal.address) or includes(result, seal))
  }

  parted = machine.teardown.links.filter(link => link.bond == :seals and link.is_parted_by(unit))
  seals = Set.of(parted.map(link => link.from))
  prove every seal in machine.places {
    seals.has(seal.address) == opens_joint(machine, unit, seal.address)
  }

  broken = machine.places.filter(
    seal => seal.item.is_single_use and seals.has(seal.address) and not spent.has(seal.address)
  )
  for at, seal in broken {
    invariant every other in machine.places {
      spent.has(other.address) == ((old spent).has(other.address) or includes(broken[..at], other))
    }

    spent.add(seal.address)
  }

  broken
}

// Returns the tools in the order that they're first picked up.
fn tools_for(steps: [Step]) -> List<Name> {
  claim are_tools_of(steps, result)

  var tools = List<Name>()
  for step in steps {
    for tool in step.place.item.tools { tools.push_unique(copy tool) }
  }

  tools
}

// A seal that's broken and then removed is only bought once.
fn purchases_for(steps: List<Step>, target: Address, scope: Scope) -> Map<Id, Int> {
  claim every item: Id {
    (result.get(item) else 0) == tally(steps, item, target, scope)
  }

  claim every _, count in result { count >= 1 }

  broken = steps.flat_map(step => step.breaks)
  var purchases = Map<Id, Int>()
  for at, seal in broken {
    invariant every _, count in purchases { 1 <= count <= max_pieces * at }
    invariant every item: Id {
      (purchases.get(item) else 0) == tally_broken(broken[..at], item, scope)
    }

    purchases.get_or_insert(seal.slot.item, 0) += exposed(seal, scope)
  }

  bought = Set.of(broken.map(seal => seal.address))
  for at, step in steps {
    invariant every _, count in purchases { 1 <= count <= max_pieces * (broken.size + 2 * at) }
    invariant every item: Id {
      (purchases.get(item) else 0)
        == tally_broken(broken, item, scope) + tally_removed(steps[..at], broken, item, target)
    }

    place = step.place
    prove bought.has(place.address) == includes(broken, place)
    if not place.item.is_single_use and place.address != target { continue }
    count = step.count + if place.item.is_single_use { step.covers } else { 0 }
    if not bought.has(place.address) { purchases.get_or_insert(place.slot.item, 0) += count }
  }

  purchases
}

// How many of an item these steps break or remove.
spec fn tally(steps: [Step], item: Id, target: Address, scope: Scope) -> Int {
  broken = steps.flat_map(step => step.breaks)
  tally_broken(broken, item, scope) + tally_removed(steps, broken, item, target)
}

spec fn tally_broken(broken: [Place], item: Id, scope: Scope) -> Int {
  broken.sum(seal => share(seal, item, copies_spoiled(seal, scope)))
}

spec fn tally_removed(steps: [Step], broken: [Place], item: Id, target: Address) -> Int {
  steps.sum(step => {
    is_bought = is_bought_at_step(broken, step.place, target)
    count = step.count + if step.place.item.is_single_use { step.covers } else { 0 }
    share(step.place, item, if is_bought { count } else { 0 })
  })
}

spec fn is_bought_at_step(broken: [Place], place: Place, target: Address) -> Bool {
  (place.item.is_single_use or place.address == target) and not includes(broken, place)
}
