// The lemmas for with_spoiled_seals. They show that each step which it adds keeps a job's rules.
part of spoiled_seals

// What's known of the steps that reach a job's parts.
pub spec fn are_needed_steps(machine: Machine, needed: [Step]) -> Bool {
  needed.all_distinct(step => step.place.address)
    and lifts_before_opening(needed.map(step => step.place.address))
    and (every step in needed { is_well_formed(machine, step) and step.leftovers.is_empty() })
    and (every at, step in needed { lists_what_it_spoils(machine, step, needed[..at]) })
    and every at, step in needed {
      every piece in step.pieces { frees_first(machine, needed[..at], piece) }
    }
}

spec fn Progress.matches_its_steps(self, machine: Machine) -> Bool {
  (every piece: Instance { @off.has(piece) == takes_off(@steps, piece) }) and every seal: Instance {
    if is_single_use(machine, seal) { @spent.has(seal) == is_spent(machine, @steps, seal) }
  }
}

spec fn Leftover.lists_what_keeps_it_on(self, machine: Machine) -> Bool {
  (every unit: Instance {
    @in_the_way.has(unit) == is_in_the_way(machine, unit, @piece)
  })
    and every seal: Instance {
      @seals.has(seal) == (is_single_use(machine, seal) and pulls_from(machine, @piece, seal))
    }
}

spec fn are_leftovers_at(
  machine: Machine,
  needed: [Step],
  address: Address,
  leftovers: [Leftover],
) -> Bool {
  (every left in leftovers {
    left.lists_what_keeps_it_on(machine) and is_single_use(machine, left.piece)
  })
    and every seal: Instance {
      (any left in leftovers { left.piece == seal })
        == (seal.address == address and is_leftover(needed, seal))
    }
}

spec fn is_batch(machine: Machine, needed: [Step], batch: Batch) -> Bool {
  machine.has_place(batch.place)
    and are_leftovers_at(machine, needed, batch.place.address, batch.leftovers)
}

spec fn are_batches(machine: Machine, needed: [Step], batches: [Batch]) -> Bool {
  (every batch in batches { is_batch(machine, needed, batch) }) and every seal: Instance {
    if is_leftover(needed, seal) {
      any batch in batches { batch.place.address == seal.address }
    }
  }
}

spec fn is_waiting(machine: Machine, needed: [Step], batch: Batch) -> Bool {
  is_batch(machine, needed, batch) and every piece: Instance {
    if needs_off(needed, piece) { piece.address != batch.place.address }
  }
}

// Every leftover is waiting, unless its place has a step.
spec fn are_waiting(machine: Machine, needed: [Step], steps: [Step], waiting: [Batch]) -> Bool {
  (every batch in waiting { is_waiting(machine, needed, batch) }) and every seal: Instance {
    if is_leftover(needed, seal) {
      (any batch in waiting { batch.place.address == seal.address })
        or (any step in steps { step.place.address == seal.address })
        or any piece: Instance { needs_off(needed, piece) and piece.address == seal.address }
    }
  }
}

// Whether `step` is `bare` with the free leftovers of its place added.
spec fn completes(
  machine: Machine,
  needed: [Step],
  earlier: [Step],
  bare: Step,
  step: Step,
) -> Bool {
  identical(step.place, bare.place)
    and step.spoils == bare.spoils
    and step.pieces.size <= step.place.count
    and step.pieces.all_distinct(piece => piece)
    and takes_free_seals(machine, needed, earlier, step)
    and every piece: Instance {
      step.pieces.has(piece)
        == (piece.address == step.place.address
          and is_in(machine, piece)
          and (bare.pieces.has(piece) or step.leftovers.has(piece)))
    }
}

// The rules that a step keeps, given those before it.
pub spec fn follows_well(machine: Machine, needed: [Step], earlier: [Step], step: Step) -> Bool {
  opaque

  is_well_formed(machine, step)
    and lists_what_it_spoils(machine, step, earlier)
    and takes_free_seals(machine, needed, earlier, step)
    and goes_on_in_time(machine, needed, earlier, step)
    and (every piece in step.pieces {
      step.leftovers.has(piece) or frees_first(machine, earlier, piece)
    })
    and every other in earlier { not is_within(other.place.address, step.place.address) }
}

// Whether two lists of steps need the same pieces off, and spoil the same seals.
pub spec fn do_the_same(machine: Machine, steps: [Step], needed: [Step]) -> Bool {
  every piece: Instance {
    needs_off(steps, piece) == needs_off(needed, piece)
      and is_spoiled(steps, piece) == is_spoiled(needed, piece)
      and if is_single_use(machine, piece) {
        is_spent(machine, steps, piece) == is_spent(machine, needed, piece)
      }
  }
}

// Whether these are the first `done` of the needed steps, with the seals that come off among them.
pub spec fn is_job_so_far(machine: Machine, needed: [Step], done: Int, steps: [Step]) -> Bool {
  0 <= done <= needed.size
    and do_the_same(machine, steps, needed[..done])
    and route_of(steps) == needed[..done].map(step => step.place.address)
    and (every at, step in steps { follows_well(machine, needed, steps[..at], step) })
    and every step in steps {
      every later in done..needed.size {
        not is_within(step.place.address, needed[later].place.address)
      }
    }
}

// This is where the planner's idea of what's in the way is held to the claim's.
proof fn obstacle_is_in_the_way(machine: Machine, unit: Instance, piece: Instance) {
  require is_in(machine, unit)
  claim is_in_the_way(machine, unit, piece)
    == (waits_for(machine.teardown.links, machine.teardown.stacks, piece.address, unit.address)
      and is_near(piece, unit))
}

proof fn spoiled_are_spent(machine: Machine, steps: [Step]) {
  require every at, step in steps { lists_what_it_spoils(machine, step, steps[..at]) }
  claim every seal: Instance {
    if is_spoiled(steps, seal) {
      is_single_use(machine, seal) and is_spent(machine, steps, seal)
    }
  }
}

proof fn starts_well(machine: Machine, needed: [Step], batches: [Batch], waiting: [Batch]) {
  require are_needed_steps(machine, needed) and are_batches(machine, needed, batches)
  require identical(
    waiting,
    batches.filter(batch => not needed.any(step => step.place.address == batch.place.address)),
  )
  claim are_waiting(machine, needed, [], waiting) and none_is_due(machine, needed, [])
  claim is_job_so_far(machine, needed, 0, [])

  prove every step in needed {
    any piece: Instance {
      needs_off(needed, piece) and piece.address == step.place.address
    }
  } by {
    prove needs_off(needed, step.pieces[0])
  }
}

// What one more step adds to those before it.
proof fn with_one_more(machine: Machine, steps: [Step], next: Step) {
  claim every piece: Instance {
    is_needed = next.pieces.has(piece) and not next.leftovers.has(piece)
    needs_off(steps + [next], piece) == (needs_off(steps, piece) or is_needed)
      and is_spoiled(steps + [next], piece) == (is_spoiled(steps, piece) or next.spoils.has(piece))
      and is_spent(machine, steps + [next], piece)
        == (is_spent(machine, steps, piece) or is_needed or pulls_away(machine, next, piece))
  }

  claim route_of(steps + [next])
    == if needs_any(next) { route_of(steps) + [next.place.address] } else { route_of(steps) }
}

proof fn all_follow_well(machine: Machine, needed: [Step], steps: [Step], next: Step) {
  require every at, step in steps { follows_well(machine, needed, steps[..at], step) }
  require follows_well(machine, needed, steps, next)
  claim every at, step in steps + [next] {
    follows_well(machine, needed, (steps + [next])[..at], step)
  }
}

// The leftovers that a step takes open no joint that's still sound.
proof fn spoils_nothing_more(
  machine: Machine,
  needed: [Step],
  steps: [Step],
  bare: Step,
  next: Step,
) {
  require completes(machine, needed, steps, bare, next)
  require every piece in bare.pieces {
    piece.address == bare.place.address and is_in(machine, piece) and needs_off(needed, piece)
  }

  claim every piece: Instance {
    bare.pieces.has(piece) == (next.pieces.has(piece) and not next.leftovers.has(piece))
  }

  claim every seal: Instance {
    if pulls_away(machine, bare, seal) { pulls_away(machine, next, seal) }
  }

  claim every seal: Instance {
    if is_single_use(machine, seal) and pulls_away(machine, next, seal) {
      pulls_away(machine, bare, seal) or is_spent(machine, steps, seal) or bare.spoils.has(seal)
    }
  } by {
    if next.pieces.first_where(piece => piece.is_inside(seal.parent())) is some(piece) {
      prove bare.pieces.has(piece) or is_free(machine, steps, next.spoils, piece)
    }
  }
}

proof fn opens_nothing_early(machine: Machine, needed: [Step], at: Int, later: Int) {
  require are_needed_steps(machine, needed) and 0 <= at < later < needed.size
  claim not is_within(needed[at].place.address, needed[later].place.address)
}

proof fn after_needed_step(machine: Machine, needed: [Step], at: Int, steps: [Step], next: Step) {
  require are_needed_steps(machine, needed) and 0 <= at < needed.size
  require is_job_so_far(machine, needed, at, steps) and none_is_due(machine, needed, steps)
  require completes(machine, needed, steps, needed[at], next)
  claim lists_what_it_spoils(machine, next, steps)
  claim is_job_so_far(machine, needed, at + 1, steps + [next])

  bare = needed[at]
  prove is_well_formed(machine, bare) and lists_what_it_spoils(machine, bare, needed[..at])
  spoils_nothing_more(machine, needed, steps, bare, next)
  prove next.pieces.has(bare.pieces[0]) and needs_any(next)
  prove lists_what_it_spoils(machine, next, steps)
  prove every piece in bare.pieces { frees_first(machine, steps, piece) } by {
    prove frees_first(machine, needed[..at], piece)
    prove every holder: Instance {
      if takes_off(needed[..at], holder) {
        needs_off(needed[..at], holder) and takes_off(steps, holder)
      }
    }
  }

  prove follows_well(machine, needed, steps, next)
  all_follow_well(machine, needed, steps, next)
  with_one_more(machine, steps, next)
  with_one_more(machine, needed[..at], bare)
  prove identical(needed[..at + 1], needed[..at] + [bare])
  prove do_the_same(machine, steps + [next], needed[..at + 1])
  prove every later in at + 1..needed.size {
    not is_within(bare.place.address, needed[later].place.address)
  } by {
    opens_nothing_early(machine, needed, at, later)
  }
}

// A seal is spoiled from inside its assembly, so nothing round it is still to be lifted out.
proof fn is_lifted_already(machine: Machine, needed: [Step], done: Int, seal: Instance) {
  require are_needed_steps(machine, needed) and 0 <= done <= needed.size
  require is_spent(machine, needed[..done], seal) and not needs_off(needed, seal)
  claim every later in done..needed.size {
    not is_inside(seal.address, needed[later].place.address)
  }

  if needed[..done].find_where(step => pulls_away(machine, step, seal)) is some(at) {
    prove every later in done..needed.size {
      not is_inside(needed[at].place.address, needed[later].place.address)
    }
  }
}

proof fn after_seal_step(
  machine: Machine,
  needed: [Step],
  done: Int,
  steps: [Step],
  empty: Step,
  next: Step,
) {
  require are_needed_steps(machine, needed) and is_job_so_far(machine, needed, done, steps)
  require machine.has_place(empty.place) and empty.pieces.is_empty() and empty.spoils.is_empty()
  require is_due(machine, needed, steps, empty.place.address)
  require completes(machine, needed, steps, empty, next)
  claim lists_what_it_spoils(machine, next, steps)
  claim is_job_so_far(machine, needed, done, steps + [next])

  address = empty.place.address
  spoils_nothing_more(machine, needed, steps, empty, next)
  prove any seal: Instance { next.leftovers.has(seal) }
  prove next.pieces.size >= 1 and not needs_any(next)
  seal = next.pieces[0]
  is_lifted_already(machine, needed, done, seal)
  prove every step in needed { step.place.address != address } by {
    prove needs_off(needed, step.pieces[0])
  }

  prove follows_well(machine, needed, steps, next)
  with_one_more(machine, steps, next)
  prove do_the_same(machine, steps + [next], needed[..done])
}

proof fn one_less_waiting(
  machine: Machine,
  needed: [Step],
  steps: [Step],
  next: Step,
  before: [Batch],
  at: Int,
  waiting: [Batch],
) {
  require are_waiting(machine, needed, steps, before) and 0 <= at < before.size
  require identical(waiting, before[..at] + before[at + 1..])
  require next.place.address == before[at].place.address
  claim are_waiting(machine, needed, steps + [next], waiting)
}

pub proof fn seals_keep_the_rules(machine: Machine, needed: [Step], steps: [Step]) {
  require are_needed_steps(machine, needed) and is_job_so_far(machine, needed, needed.size, steps)
  claim do_the_same(machine, steps, needed)
  claim route_of(steps) == needed.map(step => step.place.address)
  claim every piece: Instance { needs_off(steps, piece) == takes_off(needed, piece) }
  claim every piece: Instance {
    if takes_off(steps, piece) and not takes_off(needed, piece) {
      is_single_use(machine, piece)
        and is_spoiled(steps, piece)
        and is_spent(machine, needed, piece)
    }
  }

  claim steps.all_distinct(step => step.place.address)
  claim lifts_before_opening(steps.map(step => step.place.address))
  claim every step in steps { is_well_formed(machine, step) }
  claim every at, step in steps { lists_what_it_spoils(machine, step, steps[..at]) }
  claim every at, step in steps {
    every piece in step.pieces {
      frees_first(machine, steps[..at], piece)
        or (step.leftovers.has(piece) and is_free(machine, steps[..at], step.spoils, piece))
    }
  }
}

pub proof fn seals_come_in_time(machine: Machine, needed: [Step], steps: [Step]) {
  require is_job_so_far(machine, needed, needed.size, steps) and none_is_due(machine, needed, steps)
  claim none_is_due(machine, steps, steps)
  claim every at, step in steps {
    goes_on_in_time(machine, steps, steps[..at], step)
      and takes_free_seals(machine, steps, steps[..at], step)
  } by {
    same_are_due(machine, needed, steps, steps[..at])
  }

  same_are_due(machine, needed, steps, steps)
}

proof fn same_are_due(machine: Machine, needed: [Step], steps: [Step], earlier: [Step]) {
  require do_the_same(machine, steps, needed)
  claim every address: Address {
    is_due(machine, steps, earlier, address) == is_due(machine, needed, earlier, address)
  }
}

pub proof fn seals_keep_the_stacks(machine: Machine, needed: [Step], steps: [Step]) {
  require are_needed_steps(machine, needed) and is_job_so_far(machine, needed, needed.size, steps)
  require every at, step in needed {
    every piece in step.pieces { unstacks_first(machine, needed[..at + 1], piece) }
  }

  claim every at, step in steps {
    every piece in step.pieces { unstacks_first(machine, steps[..at + 1], piece) }
  }

  seals_keep_the_rules(machine, needed, steps)
  prove every piece: Instance {
    if takes_off(needed, piece) { takes_off(steps, piece) }
  }

  prove every step in needed {
    every piece in step.pieces { unstacks_first(machine, needed, piece) }
  }

  prove every at, step in steps {
    every piece in step.pieces { unstacks_first(machine, steps[..at + 1], piece) }
  } by {
    if takes_off(needed, piece) {
      prove unstacks_first(machine, needed, piece)
    } else {
      prove follows_well(machine, needed, steps[..at], step)
      seal_is_unstacked(machine, needed, steps, at, piece)
    }

    prove unstacks_first(machine, steps, piece)
    unstacks_in_time(machine, steps, at, piece)
  }
}

// The stacks round a leftover came off for what spoiled it. The copies over it were spoiled with
// it, and are as free.
proof fn seal_is_unstacked(
  machine: Machine,
  needed: [Step],
  steps: [Step],
  at: Int,
  seal: Instance,
) {
  require are_needed_steps(machine, needed) and 0 <= at < steps.size
  require takes_free_seals(machine, needed, steps[..at], steps[at])
    and steps[at].leftovers.has(seal)
  require every piece: Instance {
    if takes_off(needed, piece) { takes_off(steps, piece) }
  }

  require every step in needed {
    every piece in step.pieces { unstacks_first(machine, needed, piece) }
  }

  claim unstacks_first(machine, steps, seal)

  spoiled_are_spent(machine, needed)
  spends_each_piece_once(machine, needed)
  if needed.first_where(step => pulls_away(machine, step, seal)) is some(spoiler) {
    prove every upper: Instance {
      if is_stacked_over(machine, upper, seal) { takes_off(steps, upper) }
    } by {
      prove is_single_use(machine, upper) and pulls_away(machine, spoiler, upper)
      prove takes_off(needed, upper) or is_leftover(needed, upper)
      neighbor_is_as_free(machine, steps[..at], steps[at].spoils, seal, upper)
    }

    if spoiler.pieces.first_where(piece => piece.is_inside(seal.parent())) is some(piece) {
      prove unstacks_first(machine, needed, piece)
      prove every own: Instance {
        if is_stack_round(machine, own, seal) and own != seal {
          is_stack_round(machine, own, piece)
        }
      } by {
        prove seal.parent().is_within(own)
      }
    }
  }
}

proof fn neighbor_is_as_free(
  machine: Machine,
  earlier: [Step],
  spoils: [Instance],
  seal: Instance,
  other: Instance,
) {
  require other.address == seal.address and other.parent() == seal.parent()
  require is_free(machine, earlier, spoils, seal)
  claim is_free(machine, earlier, spoils, other)

  prove every unit: Instance { other.is_inside(unit) == seal.is_inside(unit) }
}

// A place has one step, and is lifted out before it's opened. So a stack that comes off at all has
// come off in time.
proof fn unstacks_in_time(machine: Machine, steps: [Step], at: Int, piece: Instance) {
  require 0 <= at < steps.size and piece.address == steps[at].place.address
  require steps.all_distinct(step => step.place.address)
  require lifts_before_opening(steps.map(step => step.place.address))
  require every step in steps { is_well_formed(machine, step) }
  require unstacks_first(machine, steps, piece)
  claim unstacks_first(machine, steps[..at + 1], piece)
}
