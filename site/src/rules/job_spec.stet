// What a job should come to, in the terms that plan_job's claims use. These judge the planner, so
// they must not call its helpers, or Link's methods. The one exception is `Teardown.steps_to`, and
// `own_job_takes` says why that's safe.
import ./address { Address, is_within, overlap }
import ./design { Name }
import ./instance { Instance, is_in }
import ./job { Step }
import ./link { Link }
import ./machine { Machine }
import ./places { Place }

pub spec fn is_replaced(wanted: [Instance], piece: Instance) -> Bool {
  wanted.has(piece) and every other in wanted { other == piece or not piece.is_within(other) }
}

// Copies that are in a row along the axis, and slide off along it, can only leave in turn.
pub spec fn is_stack(place: Place) -> Bool {
  seat = place.slot.seat
  place.slot.quantity >= 2 and seat.pitch > 0.0 and seat.exit is :left | :right | :backward
}

pub spec fn is_stacked_over(machine: Machine, upper: Instance, lower: Instance) -> Bool {
  is_in(machine, upper)
    and is_stack(machine.place(upper.address))
    and upper.address == lower.address
    and upper.parent() == lower.parent()
    and upper.number() < lower.number()
}

// Whether a job on `goal` alone takes this piece off. That takes just one copy of the goal and of
// each subassembly round it, with those stacked over them. Whatever else is in the way there has
// all its copies taken off.
//
// The planner calls `steps_to` too, but a slip there can't pass unseen. Its own claims settle which
// places it returns: the target, all that has to be off before each of them, and nothing else. They
// are stated from the links' fields and the stacks, and not by the planner's helpers.
pub spec fn own_job_takes(machine: Machine, goal: Instance, piece: Instance) -> Bool {
  opaque

  if not is_in(machine, piece) or not machine.has(goal.address) { return false }
  if not machine.teardown.steps_to(goal.address).has(piece.address) { return false }
  if not is_within(goal.address, piece.address) { return goal.is_inside(piece.parent()) }
  goal.is_within(piece) or is_stacked_over(machine, piece, goal.outer(piece.address.size))
}

pub spec fn is_taken_for(machine: Machine, goals: [Instance], piece: Instance) -> Bool {
  any goal in goals { own_job_takes(machine, goal, piece) }
}

// A step takes off some copies of one place. It never asks for more than there are, or for none.
pub spec fn is_well_formed(machine: Machine, step: Step) -> Bool {
  machine.has_place(step.place)
    and 1 <= step.pieces.size <= step.place.count
    and step.pieces.all_distinct(piece => piece)
    and every piece in step.pieces {
      piece.address == step.place.address and is_in(machine, piece)
    }
}

pub spec fn takes_off(steps: [Step], piece: Instance) -> Bool {
  any step in steps { step.pieces.has(piece) }
}

// Whether these steps take a piece off to reach the job's parts, and not just as it's spoiled.
pub spec fn needs_off(steps: [Step], piece: Instance) -> Bool {
  any step in steps { step.pieces.has(piece) and not step.leftovers.has(piece) }
}

// The places of the steps that a job needs to reach its parts.
pub spec fn route_of(steps: [Step]) -> [Address] {
  steps.filter(step => needs_any(step)).map(step => step.place.address)
}

pub spec fn needs_any(step: Step) -> Bool {
  any piece in step.pieces { not step.leftovers.has(piece) }
}

pub spec fn keeps_to_the_order(machine: Machine, route: [Address]) -> Bool {
  every later in 0..route.size {
    every earlier in 0..later { machine.teardown.comes_before(route[earlier], route[later]) }
  }
}

// Whether `link` has `holder` block or fasten a piece, any part of it, or an assembly round it. A
// holder only holds what's in its own copy of its assembly.
pub spec fn is_holding(machine: Machine, link: Link, holder: Instance, piece: Instance) -> Bool {
  link.bond is :fastens | :blocks
    and overlap(piece.address, link.to)
    and not is_within(link.from, piece.address)
    and holder.address == link.from
    and is_in(machine, holder)
    and piece.is_inside(holder.parent())
}

// Whether these steps take off every copy of whatever holds a piece.
pub spec fn frees_first(machine: Machine, steps: [Step], piece: Instance) -> Bool {
  every link in machine.teardown.links {
    every holder: Instance {
      if is_holding(machine, link, holder, piece) { takes_off(steps, holder) }
    }
  }
}

// Whether `own` is a copy in a stack, and is the piece or has the piece in it.
pub spec fn is_stack_round(machine: Machine, own: Instance, piece: Instance) -> Bool {
  piece.is_within(own) and is_in(machine, own) and is_stack(machine.place(own.address))
}

// Whether these steps take off each stack that a piece is in, from its top down to that copy.
pub spec fn unstacks_first(machine: Machine, steps: [Step], piece: Instance) -> Bool {
  every own: Instance {
    every upper: Instance {
      is_at_or_over = upper == own or is_stacked_over(machine, upper, own)
      if is_stack_round(machine, own, piece) and is_at_or_over { takes_off(steps, upper) }
    }
  }
}

// Whether a piece is directly in a copy of an assembly that has something to replace in it. The
// rest are in subassemblies that the job has no call to open.
pub spec fn is_at_hand(replaced: [Instance], piece: Instance) -> Bool {
  replaced.has(piece) or any goal in replaced { goal.is_inside(piece.parent()) }
}

pub spec fn are_tools_of(steps: [Step], tools: [Name]) -> Bool {
  tools.all_distinct(tool => tool) and every tool: Name {
    tools.has(tool) == any step in steps { step.place.item.tools.has(tool) }
  }
}

pub spec fn is_single_use(machine: Machine, piece: Instance) -> Bool {
  is_in(machine, piece) and machine.place(piece.address).item.is_single_use
}

// Whether `step` pulls something that `seal` seals away from it.
pub spec fn opens_joint(machine: Machine, step: Address, seal: Address) -> Bool {
  not is_within(seal, step) and any link in machine.teardown.links {
    link.from == seal and link.bond == :seals and overlap(step, link.to)
  }
}

// Opening a joint spoils every copy of its seal, in each copy of the assembly where it's opened.
pub spec fn pulls_away(machine: Machine, step: Step, seal: Instance) -> Bool {
  opens_joint(machine, step.place.address, seal.address)
    and any piece in step.pieces { piece.is_inside(seal.parent()) }
}

// Whether these steps need a seal off, or open a joint that it seals.
pub spec fn is_spent(machine: Machine, steps: [Step], seal: Instance) -> Bool {
  any step in steps {
    (step.pieces.has(seal) and not step.leftovers.has(seal)) or pulls_away(machine, step, seal)
  }
}

// A step spoils just the single-use seals whose joints it opens, unless they're spent already.
pub spec fn lists_what_it_spoils(machine: Machine, step: Step, earlier: [Step]) -> Bool {
  step.spoils.all_distinct(seal => seal) and every seal: Instance {
    is_sound = is_single_use(machine, seal) and not is_spent(machine, earlier, seal)
    step.spoils.has(seal) == (is_sound and pulls_away(machine, step, seal))
  }
}

// Whether taking a piece off opens a joint that this copy of a seal seals.
pub spec fn pulls_from(machine: Machine, piece: Instance, seal: Instance) -> Bool {
  opens_joint(machine, piece.address, seal.address) and piece.is_inside(seal.parent())
}

// Whether the own job of one of the `goals` removes a seal, or opens a joint that it seals.
pub spec fn is_spent_for(machine: Machine, goals: [Instance], seal: Instance) -> Bool {
  any piece: Instance {
    is_taken_for(machine, goals, piece) and (piece == seal or pulls_from(machine, piece, seal))
  }
}

pub spec fn is_spoiled(steps: [Step], seal: Instance) -> Bool {
  any step in steps { step.spoils.has(seal) }
}

// A seal that a job spoils, though it doesn't need it off to reach its parts.
pub spec fn is_leftover(job: [Step], seal: Instance) -> Bool {
  is_spoiled(job, seal) and not needs_off(job, seal)
}

// Whether `unit` holds a piece, or is a subassembly that has to be lifted out for it, because it's
// stacked or held as a whole, or because the piece is hidden.
pub spec fn is_in_the_way(machine: Machine, unit: Instance, piece: Instance) -> Bool {
  opaque

  if not is_in(machine, unit) { return false }
  if not piece.is_inside(unit) {
    return any link in machine.teardown.links { is_holding(machine, link, unit, piece) }
  }

  is_stack(machine.place(unit.address)) or any link in machine.teardown.links {
    match link.bond {
      :fastens | :blocks => link.to == unit.address
      :hides => overlap(piece.address, link.to)
        and is_within(link.to, unit.address)
        and unit.address.size == link.from.size
      :seals => false
    }
  }
}

// Whether these steps take a unit off, either whole or a part at a time. The `seal` itself may be
// left in it.
pub spec fn is_cleared(machine: Machine, steps: [Step], unit: Instance, seal: Address) -> Bool {
  opaque

  takes_off(steps, unit)
    or (has_members(machine, unit) and every part: Instance {
      is_part = is_in(machine, part) and part.is_inside(unit) and not has_members(machine, part)
      if is_part and not is_within(part.address, seal) {
        any lump: Instance {
          takes_off(steps, lump) and part.is_within(lump) and lump.is_inside(unit)
        }
      }
    })
}

spec fn has_members(machine: Machine, unit: Instance) -> Bool {
  machine.has(unit.address) and not machine.place(unit.address).item.slots.is_empty()
}

// Whether a seal can come off after the `earlier` steps, with nothing in its way, and without
// spoiling another. `spoils` has the seals that its step spoils anyway.
pub spec fn is_free(machine: Machine, earlier: [Step], spoils: [Instance], seal: Instance) -> Bool {
  opaque

  (every unit: Instance {
    if is_in_the_way(machine, unit, seal) { is_cleared(machine, earlier, unit, seal.address) }
  })
    and every other: Instance {
      if is_single_use(machine, other) and pulls_from(machine, seal, other) {
        is_spent(machine, earlier, other) or spoils.has(other)
      }
    }
}

// Besides what it needs off, a step takes just those leftovers of its place that are free.
pub spec fn takes_free_seals(machine: Machine, job: [Step], earlier: [Step], step: Step) -> Bool {
  (every seal in step.leftovers { step.pieces.has(seal) }) and every seal: Instance {
    is_own = seal.address == step.place.address and is_leftover(job, seal)
    step.leftovers.has(seal) == (is_own and is_free(machine, earlier, step.spoils, seal))
  }
}

// Whether it's time for a seal's step. Its place has no other, and hasn't been opened. The last of
// its leftovers has been spoiled, and one of them is free.
pub spec fn is_due(machine: Machine, job: [Step], earlier: [Step], address: Address) -> Bool {
  opaque

  (every piece: Instance {
    if needs_off(job, piece) { piece.address != address }
  })
    and (every step in earlier { not is_within(step.place.address, address) })
    and (every seal: Instance {
      if seal.address == address and is_leftover(job, seal) { is_spent(machine, earlier, seal) }
    })
    and any seal: Instance {
      seal.address == address and is_leftover(job, seal) and is_free(machine, earlier, [], seal)
    }
}

pub spec fn none_is_due(machine: Machine, job: [Step], earlier: [Step]) -> Bool {
  every address: Address { not is_due(machine, job, earlier, address) }
}

// A seal's step doesn't come before it's due, and no other kind of step comes while one is.
pub spec fn goes_on_in_time(machine: Machine, job: [Step], earlier: [Step], step: Step) -> Bool {
  if needs_any(step) {
    none_is_due(machine, job, earlier)
  } else {
    is_due(machine, job, earlier, step.place.address)
  }
}
