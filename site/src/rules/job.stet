// What it takes to replace some parts: the steps, the tools and the things to buy.
import ./address { Address, Id, is_within }
import ./design { Name }
import ./instance { Instance, all_instances, instances_at }
import ./job_spec {
  are_tools_of, frees_first, is_at_hand, is_replaced, is_single_use, is_spent, lists_its_breaks,
  opens_joint, own_job_takes, takes_off, unstacks_first,
}
import ./machine { Machine }
import ./places { Place, quantity_in_machine }
import ./teardown { lifts_before_opening }

// `pieces` has each copy of the place that comes off. `breaks` has the single-use seals that were
// sound until this step pulled them away.
pub data Step { place: Place, pieces: List<Instance>, breaks: List<Instance> }

// `replaced` has the copies that the job is for, apart from those that come with another.
// `purchases` has how many of each item are among the pieces that are `bought`.
pub type Job {
  pub readonly replaced: List<Instance>,
  pub readonly steps: List<Step>,
  pub readonly tools: List<Name>,
  pub readonly bought: List<Instance>,
  pub readonly purchases: Map<Id, Int>,
}
  // No piece comes off twice, or is spoiled twice.
  claim every step in @steps {
    step.pieces.all_distinct(piece => piece) and step.breaks.all_distinct(seal => seal)
  }
  claim every later in 0..@steps.size {
    every earlier in 0..later { have_nothing_in_common(@steps[earlier], @steps[later]) }
  }
  // What's bought has come off or been spoiled, and whatever is spoiled is bought.
  claim every piece in @bought {
    any step in @steps { step.pieces.has(piece) or step.breaks.has(piece) }
  }
  claim every step in @steps {
    every seal in step.breaks { @bought.has(seal) }
  }

spec fn have_nothing_in_common(a: Step, b: Step) -> Bool {
  (every piece in a.pieces { not b.pieces.has(piece) })
    and every seal in a.breaks { not b.breaks.has(seal) }
}

// The copies in a step that are being replaced.
pub fn Job.replaced_at(self, step: Step) -> List<Instance> {
  @replaced.filter(piece => piece.address == step.place.address)
}

// The copies in a step that are lifted out to be opened.
pub fn Job.opened_at(self, step: Step) -> List<Instance> {
  step.pieces.filter(piece => @replaced.any(goal => goal.is_inside(piece)))
}

pub fn plan_job(machine: Machine, wanted: [Instance]) -> Job {
  require wanted.all(piece => piece.exists_in(machine))
  claim never panics
  claim terminates

  // A part inside a copy that's replaced whole comes with it, and counts for nothing below.
  claim every piece: Instance { result.replaced.has(piece) == is_replaced(wanted, piece) }

  // The job takes off just the pieces that its parts' own jobs would, and each of them once.
  claim every piece: Instance {
    takes_off(result.steps, piece)
      == any goal in result.replaced { own_job_takes(machine, goal, piece) }
  }

  claim every piece in result.replaced { takes_off(result.steps, piece) }
  claim result.steps.all_distinct(step => step.place.address)
  claim every step in result.steps {
    machine.has_place(step.place)
      and step.pieces.all_distinct(piece => piece)
      and every piece in step.pieces { piece.address == step.place.address }
  }

  // No step asks for more copies than there are, or for none.
  claim every step in result.steps { 1 <= step.pieces.size <= step.place.count }

  // A job on one place follows `steps_to`, so all that it claims is true of the job.
  claim every goal in result.replaced {
    if result.replaced.all(other => other.address == goal.address) {
      result.steps.map(step => step.place.address) == machine.teardown.steps_to(goal.address)
    }
  }

  // No piece comes off while it's blocked or fastened.
  claim every at, step in result.steps {
    every piece in step.pieces { frees_first(machine, result.steps[..at], piece) }
  }

  // No piece is taken from under others, or out of a copy that others are stacked over.
  claim every at, step in result.steps {
    every piece in step.pieces { unstacks_first(machine, result.steps[..at + 1], piece) }
  }

  // No subassembly comes off after it has been opened.
  claim lifts_before_opening(result.steps.map(step => step.place.address))

  // A copy with nothing to replace inside stays whole, and nothing in it is bought.
  claim every piece: Instance {
    if takes_off(result.steps, piece) or result.bought.has(piece) {
      is_at_hand(result.replaced, piece)
    }
  }

  // Each tool that a step needs is listed once, and no other is.
  claim are_tools_of(result.steps, result.tools)

  claim every at, step in result.steps { lists_its_breaks(machine, step, result.steps[..at]) }

  // The job buys just what's replaced and the single-use pieces that it spends, and none twice.
  claim every piece: Instance {
    is_lost = is_single_use(machine, piece) and is_spent(machine, result.steps, piece)
    result.bought.has(piece) == (result.replaced.has(piece) or is_lost)
  }

  claim result.bought.all_distinct(piece => piece)
  claim every item: Id {
    (result.purchases.get(item) else 0)
      == result.bought.count(piece => machine.place(piece.address).slot.item == item)
  }

  // Nobody is sent for none of something, or for more than the machine has.
  claim every item, count in result.purchases {
    1 <= count <= quantity_in_machine(machine.design, item)
  }

  pieces = all_instances(machine)
  replaced =
    pieces.filter(piece => wanted.has(piece) and not wanted.any(other => piece.is_inside(other)))
  single_use = pieces.filter(piece => machine.place(piece.address).item.is_single_use)
  (steps, spent) = steps_for(machine, pieces_to_take(machine, pieces, replaced), single_use)
  bought =
    pieces.filter(piece => replaced.has(piece) or (spent.has(piece) and single_use.has(piece)))
  Job { tools: tools_for(steps), purchases: tally(machine, bought), replaced, steps, bought }
}

// Returns those of `pieces` that have to come off for any of the `goals`.
fn pieces_to_take(machine: Machine, pieces: [Instance], goals: [Instance]) -> Set<Instance> {
  var taken = Set<Instance>()
  for place in machine.places {
    here = goals.filter(goal => goal.address == place.address)
    if here.is_empty() { continue }
    route = Set.of(machine.teardown.steps_to(place.address))
    taken.extend(pieces.filter(piece => {
      route.has(piece.address) and here.any(goal => is_on_the_way(machine, piece, goal))
    }))
  }

  taken
}

// Says which copies of a place come off for `goal`, if that place has a step. Only the goal's own
// copy of each assembly is opened, and it takes along any copies that are stacked over it.
fn is_on_the_way(machine: Machine, piece: Instance, goal: Instance) -> Bool {
  if not goal.is_within(piece.parent()) { return false }
  if not is_within(goal.address, piece.address) { return true }
  own = goal.outer(piece.address.size).number()
  piece.number() == own or (piece.number() < own and machine.place(piece.address).is_stacked())
}

// Puts the pieces to take in the machine's order. It also returns all that's removed or spoiled.
fn steps_for(
  machine: Machine,
  taken: Set<Instance>,
  single_use: [Instance],
) -> (List<Step>, Set<Instance>) {
  var steps = List<Step>(), spent = Set<Instance>()
  for unit in machine.teardown.order {
    pieces = instances_at(machine, unit).filter(piece => taken.has(piece))
    if pieces.is_empty() { continue }
    seals = seals_parted_by(machine, unit)
    breaks = single_use.filter(seal => {
      seals.has(seal.address)
        and not spent.has(seal)
        and pieces.any(piece => piece.is_inside(seal.parent()))
    })

    spent.extend(pieces)
    spent.extend(breaks)
    steps.push(Step { place: machine.place(unit), pieces, breaks })
  }

  (steps, spent)
}

fn seals_parted_by(machine: Machine, unit: Address) -> Set<Address> {
  claim every seal: Address { result.has(seal) == opens_joint(machine, unit, seal) }

  parted = machine.teardown.links.filter(link => link.bond == :seals and link.is_parted_by(unit))
  Set.of(parted.map(link => link.from))
}

// Returns the tools in the order that they're first picked up.
fn tools_for(steps: [Step]) -> List<Name> {
  claim are_tools_of(steps, result)

  var tools = List<Name>()
  for step in steps {
    for tool in step.place.item.tools { tools.push_unique(copy tool) }
  }

  tools
}

fn tally(machine: Machine, pieces: [Instance]) -> Map<Id, Int> {
  var counts = Map<Id, Int>()
  for piece in pieces {
    counts.get_or_insert(machine.place(piece.address).slot.item, 0) += 1
  }

  counts
}
