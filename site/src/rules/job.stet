// What it takes to replace some parts: the steps, the tools and the things to buy.
import ./address { Address, Id, is_inside, is_within, parent_of }
import ./design { Name }
import ./instance { Instance, all_instances, count_of_item, instances_at, is_in, outer_is_in }
import ./job_spec {
  keeps_to_the_order, route_of, needs_any, are_tools_of, frees_first, is_at_hand, is_replaced,
  is_single_use, is_spent, is_holding, is_stack_round, is_stacked_over, is_taken_for,
  is_well_formed, pulls_away, lists_what_it_spoils, opens_joint, own_job_takes, takes_off,
  unstacks_first, goes_on_in_time, is_spent_for, is_spoiled, needs_off, none_is_due,
  takes_free_seals, is_free,
}
import ./link { Link }
import ./machine { Machine }
import ./places { Place, quantity_in_machine }
import ./spoiled_seals {
  seals_come_in_time, seals_keep_the_rules, seals_keep_the_stacks, with_spoiled_seals,
}
import ./teardown { lifts_before_opening, obstacle_comes_first }

part proofs/job

// `pieces` has each copy of the place that comes off. `spoils` has the single-use seals that were
// sound until this step pulled them away. `leftovers` has those of the `pieces` that aren't in the
// way, and only come off because the job spoils them.
pub data Step {
  place: Place,
  pieces: List<Instance>,
  spoils: List<Instance>,
  leftovers: List<Instance> = [],
}

// Whether the job needs this step to reach its parts, and not just to take off a spoiled seal.
pub fn Step.is_needed(self) -> Bool {
  claim result == needs_any(self)

  @pieces.any(piece => not @leftovers.has(piece))
}

// `replaced` has the copies that the job is for, apart from those that come with another.
// `purchases` has how many of each item are among the pieces that are `bought`.
pub type Job {
  pub readonly replaced: List<Instance>,
  pub readonly steps: List<Step>,
  pub readonly tools: List<Name>,
  pub readonly bought: List<Instance>,
  pub readonly purchases: Map<Id, Int>,
}
  // No piece comes off twice, or is spoiled twice.
  claim every step in @steps {
    step.pieces.all_distinct(piece => piece) and step.spoils.all_distinct(seal => seal)
  }
  claim every later in 0..@steps.size {
    every earlier in 0..later { have_nothing_in_common(@steps[earlier], @steps[later]) }
  }
  // What's bought has come off or been spoiled, and whatever is spoiled is bought.
  claim every piece in @bought {
    any step in @steps { step.pieces.has(piece) or step.spoils.has(piece) }
  }
  claim every step in @steps {
    every seal in step.spoils { @bought.has(seal) }
  }

spec fn have_nothing_in_common(a: Step, b: Step) -> Bool {
  (every piece in a.pieces { not b.pieces.has(piece) })
    and every seal in a.spoils { not b.spoils.has(seal) }
}

// The copies in a step that are being replaced.
pub fn Job.replaced_at(self, step: Step) -> List<Instance> {
  @replaced.filter(piece => piece.address == step.place.address)
}

// The copies in a step that are lifted out to be opened.
pub fn Job.opened_at(self, step: Step) -> List<Instance> {
  step.pieces.filter(piece => @replaced.any(goal => goal.is_inside(piece)))
}

pub fn plan_job(machine: Machine, wanted: [Instance]) -> Job {
  require wanted.all(piece => piece.exists_in(machine))
  claim never panics
  claim terminates

  // A part inside a copy that's replaced whole comes with it, and counts for nothing below.
  claim every piece: Instance { result.replaced.has(piece) == is_replaced(wanted, piece) }

  // The job takes off the pieces that its parts need off, and each of them once. Nothing else comes
  // off but seals that it spoils.
  claim every piece: Instance {
    needs_off(result.steps, piece) == is_taken_for(machine, result.replaced, piece)
  }

  claim every piece: Instance {
    if takes_off(result.steps, piece) and not is_taken_for(machine, result.replaced, piece) {
      is_single_use(machine, piece) and is_spoiled(result.steps, piece)
    }
  }

  claim every piece in result.replaced { takes_off(result.steps, piece) }
  claim result.steps.all_distinct(step => step.place.address)
  claim every step in result.steps { is_well_formed(machine, step) }

  // Apart from the seals' steps, a job keeps to the order that the whole machine is stripped in.
  claim keeps_to_the_order(machine, route_of(result.steps))

  // A job on one place follows `steps_to`, so all that it claims is true of those steps.
  claim every goal in result.replaced {
    if result.replaced.all(other => other.address == goal.address) {
      route_of(result.steps) == machine.teardown.steps_to(goal.address)
    }
  }

  // No piece comes off while it's blocked or fastened. For a spoiled seal, a subassembly that has
  // come off a part at a time counts as off.
  claim every at, step in result.steps {
    every piece in step.pieces {
      frees_first(machine, result.steps[..at], piece)
        or (step.leftovers.has(piece) and is_free(machine, result.steps[..at], step.spoils, piece))
    }
  }

  // A spoiled seal's step comes as soon as it's due, and has each spoiled copy that's free. So has
  // a step that the seal had already.
  claim every at, step in result.steps {
    goes_on_in_time(machine, result.steps, result.steps[..at], step)
      and takes_free_seals(machine, result.steps, result.steps[..at], step)
  }

  claim none_is_due(machine, result.steps, result.steps)

  // No piece is taken from under others, or out of a copy that others are stacked over.
  claim every at, step in result.steps {
    every piece in step.pieces { unstacks_first(machine, result.steps[..at + 1], piece) }
  }

  // No subassembly comes off after it has been opened.
  claim lifts_before_opening(result.steps.map(step => step.place.address))

  // A copy with nothing to replace inside stays whole, and nothing in it is bought.
  claim every piece: Instance {
    if takes_off(result.steps, piece) or result.bought.has(piece) {
      is_at_hand(result.replaced, piece)
    }
  }

  // Each tool that a step needs is listed once, and no other is.
  claim are_tools_of(result.steps, result.tools)

  claim every at, step in result.steps { lists_what_it_spoils(machine, step, result.steps[..at]) }

  // The job buys just what's replaced and the single-use pieces that it spends, and none twice.
  claim every piece: Instance {
    is_lost = is_single_use(machine, piece) and is_spent(machine, result.steps, piece)
    result.bought.has(piece) == (result.replaced.has(piece) or is_lost)
  }

  // Taking the spoiled seals off adds nothing to that.
  claim every piece: Instance {
    is_lost = is_single_use(machine, piece) and is_spent_for(machine, result.replaced, piece)
    result.bought.has(piece) == (result.replaced.has(piece) or is_lost)
  }

  claim result.bought.all_distinct(piece => piece)
  claim every item: Id {
    (result.purchases.get(item) else 0) == count_of_item(machine, result.bought, item)
  }

  // Nobody is sent for none of something, or for more than the machine has.
  claim every item, count in result.purchases {
    1 <= count <= quantity_in_machine(machine.design, item)
  }

  pieces = all_instances(machine)
  replaced = outermost(pieces, wanted)
  taken = pieces_to_take(machine, pieces, replaced)
  units = machine.teardown.in_order(addresses_of(taken))
  proof takes_what_is_at_hand(machine, replaced, taken)
  single_use = single_use_among(machine, pieces)
  (needed, spent) = steps_for(machine, single_use, units, taken)
  bought = pieces_to_buy(machine, pieces, replaced, single_use.filter(piece => spent.has(piece)))

  // These carry what's true of each part's own job over to the steps as they were joined.
  proof keeps_the_order(machine, needed, units)
  proof one_place_follows_its_route(machine, replaced, taken, units)
  proof frees_each_piece(machine, replaced, needed)
  proof spends_what_is_at_hand(machine, replaced, needed)
  proof spends_what_own_jobs_do(machine, replaced, needed)
  steps = with_spoiled_seals(machine, pieces, needed)

  // These carry it over to the steps with the seals among them.
  proof seals_keep_the_rules(machine, needed, steps)
  proof seals_come_in_time(machine, needed, steps)
  proof seals_keep_the_stacks(machine, needed, steps)
  proof spends_each_piece_once(machine, steps)
  Job { tools: tools_for(steps), purchases: tally(machine, bought), replaced, steps, bought }
}

// The order of adding makes no difference, and nor does adding a copy twice.
pub proof fn only_the_copies_matter(machine: Machine, first: [Instance], second: [Instance]) {
  require every piece: Instance { first.has(piece) == second.has(piece) }
  require first.all(piece => piece.exists_in(machine))
  require second.all(piece => piece.exists_in(machine))
  claim if plan_job(machine, first) returns one {
    if plan_job(machine, second) returns other { identical(one, other) }
  }

  if all_instances(machine) returns pieces { same_outermost(pieces, first, second) }
}

// Returns the `wanted` pieces that aren't inside another, in the order of all the `pieces`.
fn outermost(pieces: [Instance], wanted: [Instance]) -> List<Instance> {
  claim every piece: Instance {
    result.has(piece) == (pieces.has(piece) and is_replaced(wanted, piece))
  }

  pieces.filter(piece => wanted.has(piece) and not wanted.any(other => piece.is_inside(other)))
}

// Returns those of all the `pieces` that have to come off for any of the `goals`.
fn pieces_to_take(machine: Machine, pieces: [Instance], goals: [Instance]) -> Set<Instance> {
  proved require are_all(machine, pieces)
  proved require every goal in goals { is_in(machine, goal) }
  claim every piece: Instance { result.has(piece) == is_taken_for(machine, goals, piece) }
  claim every goal in goals { has_route(machine, goal) }

  var taken = Set<Instance>()
  for at, place in machine.places {
    invariant every goal in goals {
      if machine.places[..at].any(done => done.address == goal.address) { has_route(machine, goal) }
    }

    invariant every piece: Instance {
      taken.has(piece) == any goal in goals {
        own_job_takes(machine, goal, piece)
          and machine.places[..at].any(done => done.address == goal.address)
      }
    }

    here = goals.filter(goal => goal.address == place.address)
    if here.is_empty() { continue }
    taken.extend(pieces_for_place(machine, pieces, place.address, here))
  }

  taken
}

// The copies of one place all have the same steps, which are only worked out once.
fn pieces_for_place(
  machine: Machine,
  pieces: [Instance],
  address: Address,
  goals: [Instance],
) -> List<Instance> {
  proved require are_all(machine, pieces) and machine.has(address)
  proved require every goal in goals { goal.address == address and is_in(machine, goal) }
  claim every piece: Instance { result.has(piece) == is_taken_for(machine, goals, piece) }
  claim every goal in goals { has_route(machine, goal) }

  route = Set.of(machine.teardown.steps_to(address))
  prove every piece in pieces {
    every goal in goals {
      own_job_takes(machine, goal, piece)
        == (route.has(piece.address) and is_on_the_way(machine, piece, goal))
    }
  } by {
    on_the_way_is_taken(machine, goal, piece)
  }

  pieces.filter(piece => {
    route.has(piece.address) and goals.any(goal => is_on_the_way(machine, piece, goal))
  })
}

// Says which copies of a place come off for `goal`, if that place has a step. Only the goal's own
// copy of each assembly is opened, and it takes along any copies that are stacked over it.
fn is_on_the_way(machine: Machine, piece: Instance, goal: Instance) -> Bool {
  if not goal.is_within(piece.parent()) { return false }
  if not is_within(goal.address, piece.address) { return true }
  own = goal.outer(piece.address.size).number()
  piece.number() == own or (piece.number() < own and machine.teardown.stacks.has(piece.address))
}

fn addresses_of(pieces: Set<Instance>) -> Set<Address> {
  claim every unit: Address {
    result.has(unit) == any piece in pieces { piece.address == unit }
  }

  Set.of(pieces.keys().map(piece => piece.address))
}

pub fn single_use_among(machine: Machine, pieces: [Instance]) -> List<Instance> {
  proved require pieces.all_distinct(piece => piece)
  proved require every piece in pieces { is_in(machine, piece) }
  claim result.all_distinct(seal => seal) and every seal: Instance {
    result.has(seal) == (pieces.has(seal) and is_single_use(machine, seal))
  }

  var found = List<Instance>()
  for at, piece in pieces {
    invariant every seal: Instance {
      found.has(seal) == (pieces[..at].has(seal) and is_single_use(machine, seal))
    }

    if machine.place(piece.address).item.is_single_use { found.push(piece) }
  }

  found
}

// Returns a step for each of the `units`, and all that they remove or spoil.
fn steps_for(
  machine: Machine,
  single_use: [Instance],
  units: [Address],
  taken: Set<Instance>,
) -> (List<Step>, Set<Instance>) {
  proved require are_all_single_use(machine, single_use)
  proved require every piece in taken { is_in(machine, piece) }
  proved require every unit in units {
    any piece in taken { piece.address == unit }
  }

  claim are_steps_for(machine, result.0, units, taken) and are_spent_by(machine, result.0, result.1)

  var steps = List<Step>(), spent = Set<Instance>()
  for at, unit in units {
    invariant are_steps_for(machine, steps, units[..at], taken)
    invariant are_spent_by(machine, steps, spent)

    step = step_for(machine, unit, taken, single_use, spent)
    proof one_more_step(machine, steps, units[..at], taken, step)
    spent.extend(step.pieces)
    spent.extend(step.spoils)
    steps.push(step)
  }

  (steps, spent)
}

fn step_for(
  machine: Machine,
  unit: Address,
  taken: Set<Instance>,
  single_use: [Instance],
  spent: Set<Instance>,
) -> Step {
  proved require any piece in taken { piece.address == unit and is_in(machine, piece) }
  proved require single_use.all_distinct(seal => seal)
  claim result.place.address == unit and is_well_formed(machine, result)
  claim result.leftovers.is_empty()
  claim every piece: Instance {
    result.pieces.has(piece)
      == (taken.has(piece) and piece.address == unit and is_in(machine, piece))
  }

  claim result.spoils.all_distinct(seal => seal)
  claim every seal: Instance {
    result.spoils.has(seal)
      == (single_use.has(seal) and not spent.has(seal) and pulls_away(machine, result, seal))
  }

  pieces = instances_at(machine, unit).filter(piece => taken.has(piece))
  seals = seals_parted_by(machine, unit)
  spoils = single_use.filter(seal => {
    seals.has(seal.address)
      and not spent.has(seal)
      and pieces.any(piece => piece.is_inside(seal.parent()))
  })

  Step { place: machine.place(unit), pieces, spoils }
}

pub fn seals_parted_by(machine: Machine, unit: Address) -> Set<Address> {
  claim every seal: Address { result.has(seal) == opens_joint(machine, unit, seal) }

  parted = machine.teardown.links.filter(link => link.bond == :seals and link.is_parted_by(unit))
  Set.of(parted.map(link => link.from))
}

// Returns the tools in the order that they're first picked up.
fn tools_for(steps: [Step]) -> List<Name> {
  claim are_tools_of(steps, result)

  var tools = List<Name>()
  for step in steps {
    for tool in step.place.item.tools { tools.push_unique(copy tool) }
  }

  tools
}

fn pieces_to_buy(
  machine: Machine,
  pieces: [Instance],
  replaced: [Instance],
  lost: [Instance],
) -> List<Instance> {
  proved require are_all(machine, pieces)
  claim every piece: Instance {
    result.has(piece) == (is_in(machine, piece) and (replaced.has(piece) or lost.has(piece)))
  }

  claim result.all_distinct(piece => piece)
  claim every item: Id {
    count_of_item(machine, result, item) <= count_of_item(machine, pieces, item)
  }

  pieces.filter(piece => replaced.has(piece) or lost.has(piece))
}

fn tally(machine: Machine, pieces: [Instance]) -> Map<Id, Int> {
  proved require every piece in pieces { machine.has(piece.address) }
  claim every item: Id {
    (result.get(item) else 0) == count_of_item(machine, pieces, item)
  }

  claim every _, count in result { count >= 1 }

  var counts = Map<Id, Int>()
  for at, piece in pieces {
    invariant every item: Id {
      (counts.get(item) else 0) == count_of_item(machine, pieces[..at], item)
    }

    invariant every _, count in counts { 1 <= count <= at }

    counts.get_or_insert(machine.place(piece.address).slot.item, 0) += 1
  }

  counts
}
