// The lemmas for plan_job. Most show that what's true of each part's own job is true of them
// joined.
part of job

pub spec fn are_all(machine: Machine, pieces: [Instance]) -> Bool {
  pieces.all_distinct(piece => piece)
    and every piece: Instance { pieces.has(piece) == is_in(machine, piece) }
}

spec fn are_all_single_use(machine: Machine, seals: [Instance]) -> Bool {
  seals.all_distinct(seal => seal)
    and every seal: Instance { seals.has(seal) == is_single_use(machine, seal) }
}

// The prover doesn't know that a machine's lists are small, so it's told that this call returned.
spec fn has_route(machine: Machine, goal: Instance) -> Bool {
  is_in(machine, goal) and machine.teardown.steps_to(goal.address) returns _
}

spec fn are_steps_for(
  machine: Machine,
  steps: [Step],
  units: [Address],
  taken: Set<Instance>,
) -> Bool {
  steps.map(step => step.place.address) == units
    and (every step in steps { is_well_formed(machine, step) and step.leftovers.is_empty() })
    and (every at, step in steps { lists_what_it_spoils(machine, step, steps[..at]) })
    and every piece: Instance {
      takes_off(steps, piece) == (taken.has(piece) and units.has(piece.address))
    }
}

spec fn are_spent_by(machine: Machine, steps: [Step], spent: Set<Instance>) -> Bool {
  every seal: Instance {
    if is_single_use(machine, seal) { spent.has(seal) == is_spent(machine, steps, seal) }
  }
}

proof fn one_more_step(
  machine: Machine,
  steps: [Step],
  units: [Address],
  taken: Set<Instance>,
  step: Step,
) {
  require are_steps_for(machine, steps, units, taken)
  require is_well_formed(machine, step) and lists_what_it_spoils(machine, step, steps)
  require step.leftovers.is_empty()
  require every piece: Instance {
    step.pieces.has(piece) == (taken.has(piece) and piece.address == step.place.address)
  }

  claim are_steps_for(machine, steps + [step], units + [step.place.address], taken)
  claim every seal: Instance {
    is_spent(machine, steps + [step], seal)
      == (is_spent(machine, steps, seal)
        or step.pieces.has(seal)
        or pulls_away(machine, step, seal))
  }
}

// This is where the planner's choice of copies is held to the claim's.
proof fn on_the_way_is_taken(machine: Machine, goal: Instance, piece: Instance) {
  require machine.has(goal.address) and is_in(machine, piece)
  claim own_job_takes(machine, goal, piece)
    == (machine.teardown.steps_to(goal.address).has(piece.address)
      and is_on_the_way(machine, piece, goal))
}

// What's known of a piece that a goal's own job takes.
proof fn taken_is_beside_goal(machine: Machine, goal: Instance, piece: Instance) {
  require own_job_takes(machine, goal, piece)
  claim is_in(machine, piece) and machine.has(goal.address)
  claim machine.teardown.steps_to(goal.address).has(piece.address)
  claim machine.teardown.order.has(piece.address)
  claim goal == piece or goal.is_inside(piece.parent())
  claim goal.is_within(piece.parent())
}

proof fn takes_what_is_at_hand(machine: Machine, goals: [Instance], taken: Set<Instance>) {
  require every goal in goals { has_route(machine, goal) }
  require every piece: Instance { taken.has(piece) == is_taken_for(machine, goals, piece) }
  claim every goal in goals { taken.has(goal) }
  claim every piece in taken {
    is_in(machine, piece) and machine.teardown.order.has(piece.address) and is_at_hand(goals, piece)
  }
}

spec fn are_in_order(machine: Machine, steps: [Step]) -> Bool {
  every later in 0..steps.size {
    every earlier in 0..later {
      machine.teardown.comes_before(steps[earlier].place.address, steps[later].place.address)
    }
  }
}

proof fn keeps_the_order(machine: Machine, steps: [Step], units: [Address]) {
  require steps.map(step => step.place.address) == units
  require every later in 0..units.size {
    every earlier in 0..later { machine.teardown.comes_before(units[earlier], units[later]) }
  }

  claim are_in_order(machine, steps) and steps.all_distinct(step => step.place.address)
  claim lifts_before_opening(steps.map(step => step.place.address))
}

// Each place on a goal's route has a copy that comes off for it.
proof fn route_is_taken(machine: Machine, goal: Instance, unit: Address) {
  require is_in(machine, goal) and machine.teardown.steps_to(goal.address).has(unit)
  claim any piece: Instance {
    piece.address == unit and own_job_takes(machine, goal, piece)
  }

  if is_within(goal.address, unit) {
    outer_is_in(machine, goal, unit.size)
    prove own_job_takes(machine, goal, goal.outer(unit.size))
  } else {
    prove is_inside(unit, parent_of(unit)) and is_inside(goal.address, parent_of(unit))
    outer_is_in(machine, goal, unit.size - 1)
    first = Instance {
      address: unit,
      copies: goal.copies.with_item_at(unit.size - 1, 0)[..unit.size],
    }

    prove first.address == unit and first.parent() == goal.outer(unit.size - 1)
    prove machine.has(unit) and is_in(machine, first)
    prove own_job_takes(machine, goal, first)
  }
}

proof fn one_place_follows_its_route(
  machine: Machine,
  goals: [Instance],
  taken: Set<Instance>,
  units: [Address],
) {
  require every goal in goals { has_route(machine, goal) }
  require every piece: Instance { taken.has(piece) == is_taken_for(machine, goals, piece) }
  require units == machine.teardown.order.filter(unit => addresses_of(taken).has(unit))
  claim every goal in goals {
    if goals.all(other => other.address == goal.address) {
      units == machine.teardown.steps_to(goal.address)
    }
  } by {
    route = machine.teardown.steps_to(goal.address)
    prove every unit in route { addresses_of(taken).has(unit) } by {
      route_is_taken(machine, goal, unit)
    }

    prove every piece in taken { route.has(piece.address) } by {
      if goals.first_where(other => own_job_takes(machine, other, piece)) is some(other) {
        taken_is_beside_goal(machine, other, piece)
      }
    }

    filter_same(
      machine.teardown.order,
      unit => addresses_of(taken).has(unit),
      unit => route.has(unit),
    )
  }
}

// A piece that the steps take off has gone by step `at`, if its place is no later in the order.
proof fn is_off_by(machine: Machine, steps: [Step], at: Int, piece: Instance) {
  require are_in_order(machine, steps) and 0 <= at < steps.size and takes_off(steps, piece)
  require every step in steps { is_well_formed(machine, step) }
  claim if machine.teardown.comes_before(piece.address, steps[at].place.address) {
    takes_off(steps[..at], piece) and takes_off(steps[..at + 1], piece)
  }

  claim if piece.address == steps[at].place.address { takes_off(steps[..at + 1], piece) }
}

proof fn own_job_frees(
  machine: Machine,
  goal: Instance,
  piece: Instance,
  link: Link,
  holder: Instance,
) {
  require own_job_takes(machine, goal, piece) and machine.teardown.links.has(link)
  require is_holding(machine, link, holder, piece)
  claim own_job_takes(machine, goal, holder)
  claim machine.teardown.comes_before(holder.address, piece.address)

  taken_is_beside_goal(machine, goal, piece)
  obstacle_comes_first(machine.teardown, piece.address, holder.address)
  route = machine.teardown.steps_to(goal.address)
  prove not is_within(goal.address, holder.address)
  if route.find(piece.address) is some(at) { prove route[..at].has(link.from) }
  prove piece.parent().is_within(holder.parent())
}

proof fn own_job_unstacks(
  machine: Machine,
  goal: Instance,
  piece: Instance,
  own: Instance,
  upper: Instance,
) {
  require own_job_takes(machine, goal, piece) and is_stack_round(machine, own, piece)
  require upper == own or is_stacked_over(machine, upper, own)
  claim own_job_takes(machine, goal, upper)
  claim upper.address == piece.address
    or machine.teardown.comes_before(upper.address, piece.address)

  taken_is_beside_goal(machine, goal, piece)
  if own != piece {
    prove machine.teardown.stacks.has(own.address) and is_inside(piece.address, own.address)
    obstacle_comes_first(machine.teardown, piece.address, own.address)
    route = machine.teardown.steps_to(goal.address)
    if route.find(piece.address) is some(at) { prove route[..at].has(own.address) }
    prove route.has(own.address)
    prove piece.parent().is_within(own)
  }
}

proof fn frees_each_piece(machine: Machine, goals: [Instance], steps: [Step]) {
  require are_in_order(machine, steps)
  require every step in steps { is_well_formed(machine, step) }
  require every piece: Instance {
    takes_off(steps, piece) == is_taken_for(machine, goals, piece)
  }

  claim every at, step in steps {
    every piece in step.pieces {
      frees_first(machine, steps[..at], piece) and unstacks_first(machine, steps[..at + 1], piece)
    }
  }

  prove every at, step in steps {
    every piece in step.pieces {
      frees_first(machine, steps[..at], piece) and unstacks_first(machine, steps[..at + 1], piece)
    }
  } by {
    prove takes_off(steps, piece)
    if goals.first_where(goal => own_job_takes(machine, goal, piece)) is some(goal) {
      frees_one_piece(machine, steps, at, goal, piece)
    }
  }
}

proof fn frees_one_piece(
  machine: Machine,
  steps: [Step],
  at: Int,
  goal: Instance,
  piece: Instance,
) {
  require are_in_order(machine, steps) and 0 <= at < steps.size
  require every step in steps { is_well_formed(machine, step) }
  require piece.address == steps[at].place.address and own_job_takes(machine, goal, piece)
  require every other: Instance {
    if own_job_takes(machine, goal, other) { takes_off(steps, other) }
  }

  claim frees_first(machine, steps[..at], piece) and unstacks_first(machine, steps[..at + 1], piece)

  prove every link in machine.teardown.links {
    every holder: Instance {
      if is_holding(machine, link, holder, piece) { takes_off(steps[..at], holder) }
    }
  } by {
    own_job_frees(machine, goal, piece, link, holder)
    is_off_by(machine, steps, at, holder)
  }

  prove every own: Instance {
    every upper: Instance {
      if is_stack_round(machine, own, piece)
          and (upper == own or is_stacked_over(machine, upper, own)) {
        takes_off(steps[..at + 1], upper)
      }
    }
  } by {
    own_job_unstacks(machine, goal, piece, own, upper)
    is_off_by(machine, steps, at, upper)
  }
}

// A seal can only be spoiled from inside its own assembly, so one that stays whole loses nothing.
proof fn spends_what_is_at_hand(machine: Machine, goals: [Instance], steps: [Step]) {
  require every piece: Instance {
    if takes_off(steps, piece) { is_at_hand(goals, piece) }
  }

  claim every seal: Instance {
    if is_spent(machine, steps, seal) { is_at_hand(goals, seal) }
  }

  prove every step in steps {
    every piece in step.pieces {
      every seal: Instance {
        if piece.is_inside(seal.parent()) { is_at_hand(goals, seal) }
      }
    }
  }
}

proof fn spends_what_own_jobs_do(machine: Machine, goals: [Instance], steps: [Step]) {
  require every step in steps { is_well_formed(machine, step) and step.leftovers.is_empty() }
  require every piece: Instance {
    takes_off(steps, piece) == is_taken_for(machine, goals, piece)
  }

  claim every seal: Instance {
    is_spent(machine, steps, seal) == is_spent_for(machine, goals, seal)
  }
}

pub proof fn spends_each_piece_once(machine: Machine, steps: [Step]) {
  require steps.all_distinct(step => step.place.address)
  require every step in steps { is_well_formed(machine, step) }
  require every at, step in steps { lists_what_it_spoils(machine, step, steps[..at]) }
  claim every later in 0..steps.size {
    every earlier in 0..later { have_nothing_in_common(steps[earlier], steps[later]) }
  }

  claim every step in steps {
    step.spoils.all_distinct(seal => seal) and every seal in step.spoils {
      is_single_use(machine, seal) and is_spent(machine, steps, seal)
    }
  }

  claim every seal: Instance {
    if is_single_use(machine, seal) and is_spent(machine, steps, seal) {
      any step in steps { step.pieces.has(seal) or step.spoils.has(seal) }
    }
  } by {
    if steps.find_where(step => step.pieces.has(seal) or pulls_away(machine, step, seal))
        is some(first) {
      // The first step that spends the seal finds it sound.
      prove not is_spent(machine, steps[..first], seal)
    }
  }
}

proof fn same_outermost(pieces: [Instance], first: [Instance], second: [Instance]) {
  require every piece: Instance { first.has(piece) == second.has(piece) }
  claim identical(outermost(pieces, first), outermost(pieces, second))

  filter_same(
    pieces,
    piece => first.has(piece) and not first.any(other => piece.is_inside(other)),
    piece => second.has(piece) and not second.any(other => piece.is_inside(other)),
  )
}
