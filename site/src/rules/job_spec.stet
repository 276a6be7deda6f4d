// What a job should come to, in the terms that plan_job's claims use. These judge the planner, so
// they must not call its helpers, or Link's methods.
import ./address { Address, Id, is_inside, is_within, overlap, parent_of }
import ./design { Name }
import ./instance { Scope }
import ./job { Step }
import ./machine { Machine }
import ./places { Place }

// For one copy of the target, just one comes off, and one of each subassembly round it. Whatever
// else is in the way there has all its copies taken off.
pub spec fn copies_removed(place: Place, target: Address, scope: Scope) -> Int {
  match scope {
    :all_copies => place.count
    :one_copy if is_within(target, place.address) => 1
    :one_copy => place.slot.quantity
  }
}

// Copies that are in a row along the axis, and slide off along it, can only leave in turn.
pub spec fn is_stack(place: Place) -> Bool {
  seat = place.slot.seat
  place.slot.quantity >= 2 and seat.pitch > 0.0 and seat.exit is :left | :right | :backward
}

pub spec fn copies_over(place: Place, target: Address, scope: Scope, copies: [Int]) -> Int {
  is_singled_out = scope == :one_copy and is_within(target, place.address)
  if is_stack(place) and is_singled_out { copies.get(place.address.size - 1) else 0 } else { 0 }
}

// Whether these steps take a stack off, from its top down to the last copy that the job opens.
pub spec fn unstacks(steps: [Step], stack: Place, scope: Scope, copies: [Int]) -> Bool {
  wanted = copies.get(stack.address.size - 1) else 0
  depth = if scope == :all_copies { stack.count } else { wanted + 1 }
  any step in steps {
    step.place.address == stack.address and step.count + step.covers == depth
  }
}

// How many of a place's parts are directly in a copy of an assembly that has a chosen part in it.
// The rest are in subassemblies that the job has no call to open.
pub spec fn copies_at_hand(place: Place, target: Address, scope: Scope) -> Int {
  if place.address != target and not is_inside(target, parent_of(place.address)) { return 0 }
  if scope == :all_copies { place.count } else { place.slot.quantity }
}

pub spec fn total_at_hand(machine: Machine, item: Id, target: Address, scope: Scope) -> Int {
  machine.places.sum(place => share(place, item, copies_at_hand(place, target, scope)))
}

pub spec fn are_tools_of(steps: [Step], tools: [Name]) -> Bool {
  tools.all_distinct(tool => tool) and every tool: Name {
    tools.has(tool) == any step in steps { step.place.item.tools.has(tool) }
  }
}

// Whether `step` pulls something that `seal` seals away from it.
pub spec fn opens_joint(machine: Machine, step: Address, seal: Address) -> Bool {
  not is_within(seal, step) and any link in machine.teardown.links {
    link.from == seal and link.bond == :seals and overlap(step, link.to)
  }
}

// Whether these steps remove a seal, or open a joint that it seals.
pub spec fn is_spent(machine: Machine, steps: [Address], seal: Address) -> Bool {
  any step in steps { step == seal or opens_joint(machine, step, seal) }
}

// A step breaks just the single-use seals whose joints it opens, unless they're spent already.
pub spec fn lists_its_breaks(machine: Machine, step: Step, earlier: [Address]) -> Bool {
  are_among(machine, step.breaks) and every seal in machine.places {
    is_sound = seal.item.is_single_use and not is_spent(machine, earlier, seal.address)
    includes(step.breaks, seal)
      == (is_sound and opens_joint(machine, step.place.address, seal.address))
  }
}

// Whether a joint is opened while its single-use seal is still in place.
pub spec fn is_spoiled(machine: Machine, steps: [Address], seal: Place) -> Bool {
  seal.item.is_single_use and any at in 0..steps.size {
    opens_joint(machine, steps[at], seal.address)
      and not is_spent(machine, steps[..at], seal.address)
  }
}

// Opening a joint spoils every copy of its seal, in each copy of the assembly that's opened.
pub spec fn copies_spoiled(seal: Place, scope: Scope) -> Int {
  if scope == :all_copies { seal.count } else { seal.slot.quantity }
}

// How many of a place's parts these steps leave to be replaced.
pub spec fn copies_used(
  machine: Machine,
  steps: [Address],
  place: Place,
  target: Address,
  scope: Scope,
  copies: [Int],
) -> Int {
  if is_spoiled(machine, steps, place) { return copies_spoiled(place, scope) }
  if not steps.has(place.address) { return 0 }
  removed = copies_removed(place, target, scope)
  if place.item.is_single_use { return removed + copies_over(place, target, scope, copies) }
  if place.address == target { removed } else { 0 }
}

pub spec fn total_used(
  machine: Machine,
  steps: [Address],
  item: Id,
  target: Address,
  scope: Scope,
  copies: [Int],
) -> Int {
  machine.places.sum(
    place => share(place, item, copies_used(machine, steps, place, target, scope, copies))
  )
}

// What some copies of a place add to an item's total.
pub spec fn share(place: Place, item: Id, copies: Int) -> Int {
  if place.slot.item == item { copies } else { 0 }
}

// Whether these are some of the machine's places, with none of them twice.
pub spec fn are_among(machine: Machine, places: [Place]) -> Bool {
  places.all_distinct(place => place.address) and every place in places { machine.has_place(place) }
}

pub spec fn includes(places: [Place], wanted: Place) -> Bool {
  any place in places { place.address == wanted.address }
}
