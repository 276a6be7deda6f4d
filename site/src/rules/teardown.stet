// Works out what has to come off to reach a part, and in what order.
import ./address { Address, is_inside, is_within, overlap, parent_of }
import ./link { Link, obstacles, opens_only_for, waits_for }

// Each of these waits for the next to come off, and the last waits for the first.
pub data Jam { units: List<Address> }

// An order in which the whole machine can be stripped. Each job follows a part of it. `stacks` has
// the places whose copies are stacked. `in_the_way` has the obstacles of each unit in the order, so
// that a job on many parts doesn't work them out again for each.
pub type Teardown {
  pub readonly links: List<Link>,
  pub readonly stacks: List<Address>,
  pub readonly order: List<Address>,
  in_the_way: List<List<Address>>,
}
  claim is_workable(@links, @stacks, @order)
  claim @in_the_way.size == @order.size
  claim every at, unit in @order { are_obstacles_of(@in_the_way[at], @links, @stacks, unit) }

spec fn are_obstacles_of(
  found: [Address],
  links: [Link],
  stacks: [Address],
  unit: Address,
) -> Bool {
  (every earlier: Address {
    found.has(earlier) == waits_for(links, stacks, unit, earlier)
  }) and every earlier in found { opens_only_for(earlier, unit) }
}

spec fn is_workable(links: [Link], stacks: [Address], steps: [Address]) -> Bool {
  has_no_repeats(steps) and every at in 0..steps.size {
    every earlier: Address {
      if waits_for(links, stacks, steps[at], earlier) { steps[..at].has(earlier) }
    }
  }
}

spec fn has_no_repeats(steps: [Address]) -> Bool {
  every later in 0..steps.size {
    every earlier in 0..later { steps[earlier] != steps[later] }
  }
}

// Each unit comes after all the assemblies that it's in.
pub spec fn goes_inward(units: [Address]) -> Bool {
  every at in 0..units.size { has_assemblies_of(units[..at], units[at]) }
}

spec fn has_assemblies_of(units: [Address], unit: Address) -> Bool {
  every assembly: Address {
    if is_inside(unit, assembly) { units.has(assembly) }
  }
}

// No subassembly is lifted out after something has been taken from it.
pub spec fn lifts_before_opening(steps: [Address]) -> Bool {
  every later in 0..steps.size {
    every earlier in 0..later { not is_inside(steps[earlier], steps[later]) }
  }
}

// Whether `unit` is a stack, is at one end of a link, or is an assembly round the part that's held.
pub spec fn is_named_by(links: [Link], stacks: [Address], unit: Address) -> Bool {
  stacks.has(unit) or any link in links { unit == link.from or is_within(link.to, unit) }
}

pub fn Teardown.new(
  units: [Address],
  take links: List<Link>,
  take stacks: List<Address>,
) -> Teardown fails Jam {
  claim if succeeds { result.links == links and result.stacks == stacks }
  claim if succeeds {
    every unit in units { result.order.has(unit) }
  }

  claim if succeeds and goes_inward(units) { lifts_before_opening(result.order) }
  claim if succeeds {
    every unit in result.order { units.has(unit) or is_named_by(links, stacks, unit) }
  }

  var order = List<Address>()
  for at, unit in units {
    invariant every done in units[..at] { order.has(done) }
    invariant if goes_inward(units) { goes_inward(order) }

    free(links, stacks, unit, [], edit order)
  }

  in_the_way = order.map(unit => obstacles(links, stacks, unit))
  Teardown { links, stacks, order, in_the_way }
}

// Adds `unit` to the order, after all that it waits for. `waiting` is the chain that led to it.
fn free(
  links: [Link],
  stacks: [Address],
  unit: Address,
  waiting: [Address],
  edit order: List<Address>,
) fails Jam {
  proved require is_workable(links, stacks, order)
  claim is_workable(links, stacks, order)
  claim every done in old order { order.has(done) }
  claim if succeeds { order.has(unit) }
  claim every done in order {
    (old order).has(done) or done == unit or is_named_by(links, stacks, done)
  }

  claim if goes_inward(old order) and has_assemblies_of(old order, unit) { goes_inward(order) }

  if order.has(unit) { return }
  if waiting.find(unit) is some(start) { fail Jam { units: waiting[start..] } }

  chain = waiting + [unit]
  in_the_way = obstacles(links, stacks, unit)
  for at, obstacle in in_the_way {
    invariant every done in in_the_way[..at] { order.has(done) }
    invariant every done in order { (old order).has(done) or is_named_by(links, stacks, done) }
    invariant if goes_inward(old order) and has_assemblies_of(old order, unit) {
      goes_inward(order)
    }

    free(links, stacks, obstacle, chain, edit order)
  }

  order.push_unique(unit)
}

// Returns what to take off, one unit at a time, ending with the target itself.
pub fn Teardown.steps_to(self, target: Address) -> List<Address> {
  require @order.has(target)
  claim result.last() == target
  claim every step in result { @order.has(step) }

  // No step removes a part while something outside it still blocks or fastens it, any part of it,
  // or an assembly round it.
  claim every at in 0..result.size {
    every link in @links {
      if link.bond is :fastens | :blocks and overlap(result[at], link.to) {
        is_within(link.from, result[at]) or result[..at].has(link.from)
      }
    }
  }

  // No step removes a hidden part until its subassembly has been lifted away from what hides it.
  claim every at in 0..result.size {
    every link in @links {
      if link.bond == :hides and overlap(result[at], link.to) and result[at].size > link.from.size {
        result[..at].has(link.to[..link.from.size])
      }
    }
  }

  // A subassembly that's held as a whole is lifted out before anything is taken from it.
  claim every at in 0..result.size {
    every link in @links {
      if link.bond is :fastens | :blocks and is_inside(result[at], link.to) {
        result[..at].has(link.to)
      }
    }
  }

  // So is one whose copies are stacked.
  claim every at in 0..result.size {
    every stack in @stacks {
      if is_inside(result[at], stack) { result[..at].has(stack) }
    }
  }

  // A subassembly stays whole unless the target is inside it.
  claim every step in result {
    every assembly: Address {
      if is_inside(step, assembly) { is_inside(target, assembly) }
    }
  }

  claim if lifts_before_opening(@order) { lifts_before_opening(result) }

  // Nothing is held by a subassembly that has the target in it, so each holder comes off entirely.
  claim every step in result {
    every link in @links {
      if link.bond is :fastens | :blocks and overlap(step, link.to) {
        is_within(link.from, step) or not is_within(target, link.from)
      }
    }
  }

  // The steps keep to the one order, so that jobs can be joined.
  claim result == @order.filter(unit => result.has(unit))

  // A fastener comes out once, however many parts it holds.
  claim has_no_repeats(result)

  // Nothing else comes off unless a later step needs it off.
  claim every at in 0..result.size - 1 { is_needed_later(@links, @stacks, result, at) }

  needed = @needed_for(target)
  var steps = List<Address>()
  for at, unit in @order {
    invariant is_workable(@links, @stacks, steps)
    invariant every other: Address {
      steps.has(other) == (needed.has(other) and @order[..at].has(other))
    }

    invariant steps == @order[..at].filter(other => needed.has(other))
    invariant if @order[..at].has(target) { steps.last() == target }

    if needed.has(unit) { steps.push(copy unit) }
  }

  proof filter_same(@order, unit => needed.has(unit), unit => steps.has(unit))
  prove every step in steps {
    every link in @links {
      if link.holds(step) { not is_within(target, link.from) }
    }
  } by {
    holder_is_not_opened(self, target, step)
  }

  prove every at in 0..steps.size - 1 { is_needed_later(@links, @stacks, steps, at) } by {
    prove every later in needed {
      if waits_for(@links, @stacks, later, steps[at]) {
        is_needed_later(@links, @stacks, steps, at)
      }
    } by {
      awaited_is_needed(@links, @stacks, steps, at, later)
    }
  }

  steps
}

// Puts some units in the order that the whole machine is stripped in.
pub fn Teardown.in_order(self, units: Set<Address>) -> List<Address> {
  claim result == @order.filter(unit => units.has(unit))
  claim every unit: Address { result.has(unit) == (units.has(unit) and @order.has(unit)) }
  claim every later in 0..result.size {
    every earlier in 0..later { @comes_before(result[earlier], result[later]) }
  }

  var found = List<Address>()
  for unit in @order {
    if units.has(unit) { found.push(copy unit) }
  }

  found
}

spec fn is_needed_later(links: [Link], stacks: [Address], steps: [Address], at: Int) -> Bool {
  require 0 <= at < steps.size

  any later in at + 1..steps.size {
    is_opened_stack = stacks.has(steps[at]) and is_inside(steps[later], steps[at])
    is_opened_stack or any link in links { is_reason_to_remove(link, steps[at], steps[later]) }
  }
}

// The only reasons that a link gives to take `step` off on the way to `later`. This judges the
// planner, so it must not call Link's methods, as the planner does.
spec fn is_reason_to_remove(link: Link, step: Address, later: Address) -> Bool {
  match link.bond {
    :fastens | :blocks => {
      is_holder = step == link.from and overlap(later, link.to) and not is_within(step, later)
      is_held_whole = step == link.to and is_inside(later, step)
      is_holder or is_held_whole
    }
    :hides => {
      is_beside_hider = parent_of(step) == parent_of(link.from) and step.size == link.from.size
      is_beside_hider and is_inside(later, step) and overlap(later, link.to)
    }
    :seals => false
  }
}

proof fn awaited_is_needed(
  links: [Link],
  stacks: [Address],
  steps: [Address],
  at: Int,
  waiter: Address,
) {
  require is_workable(links, stacks, steps) and 0 <= at < steps.size
  require steps.has(waiter) and waits_for(links, stacks, waiter, steps[at])
  claim is_needed_later(links, stacks, steps, at)

  if steps.find(waiter) is some(later) {
    // The step comes before what waits for it, and isn't there twice.
    prove steps[..later].has(steps[at]) and at < later

    // This is where the planner's idea of what's in the way is held to the claim's.
    prove every link in links {
      if link.puts_first(steps[at], waiter) { is_reason_to_remove(link, steps[at], steps[later]) }
    }
  }
}

spec fn has_obstacles_of(
  units: Set<Address>,
  links: [Link],
  stacks: [Address],
  unit: Address,
) -> Bool {
  every earlier: Address {
    if waits_for(links, stacks, unit, earlier) { units.has(earlier) }
  }
}

spec fn Teardown.is_due_by(self, unit: Address, target: Address) -> Bool {
  @order.find(unit) is some(at) and @order.find(target) is some(end) and at <= end
}

pub spec fn Teardown.comes_before(self, first: Address, second: Address) -> Bool {
  @order.find(first) is some(early) and @order.find(second) is some(late) and early < late
}

pub proof fn obstacle_comes_first(teardown: Teardown, unit: Address, earlier: Address) {
  require teardown.order.has(unit) and waits_for(teardown.links, teardown.stacks, unit, earlier)
  claim teardown.comes_before(earlier, unit)
}

// Once a subassembly round the target is off, all that's left to do is inside it.
spec fn Teardown.closes_in(self, unit: Address, target: Address) -> Bool {
  every assembly in @order {
    if is_within(target, assembly) { is_within(unit, assembly) or @comes_before(unit, assembly) }
  }
}

proof fn obstacle_closes_in(teardown: Teardown, target: Address, unit: Address, earlier: Address) {
  require teardown.order.has(unit) and teardown.closes_in(unit, target)
  require waits_for(teardown.links, teardown.stacks, unit, earlier)
  claim teardown.closes_in(earlier, target)

  prove every assembly in teardown.order {
    if is_within(unit, assembly) and not is_within(earlier, assembly) {
      teardown.comes_before(earlier, assembly)
    }
  } by {
    // What's in the way of a part from outside its subassembly is in the subassembly's way too.
    prove every link in teardown.links {
      if link.puts_first(earlier, unit) { link.puts_first(earlier, assembly) }
    }

    obstacle_comes_first(teardown, assembly, earlier)
  }
}

proof fn holder_is_not_opened(teardown: Teardown, target: Address, unit: Address) {
  require teardown.order.has(unit) and teardown.closes_in(unit, target)
  claim every link in teardown.links {
    if link.holds(unit) { not is_within(target, link.from) }
  } by {
    obstacle_comes_first(teardown, unit, link.from)
  }
}

// Obstacles come earlier in the order than what they hold up, so one pass backward finds them all.
fn Teardown.needed_for(self, target: Address) -> Set<Address> {
  proved require @order.has(target)
  claim result.has(target)
  claim every unit in result { has_obstacles_of(result, @links, @stacks, unit) }
  claim every unit in result { @closes_in(unit, target) }
  claim every unit in result { @is_due_by(unit, target) and opens_only_for(unit, target) }
  claim every unit in result {
    unit == target or any later in result { waits_for(@links, @stacks, later, unit) }
  }

  var needed = Set.of([target])
  var left = @order.size
  while left > 0 {
    invariant every at in left..@order.size {
      if needed.has(@order[at]) { has_obstacles_of(needed, @links, @stacks, @order[at]) }
    }

    invariant every unit in needed { @closes_in(unit, target) }
    invariant every unit in needed { @is_due_by(unit, target) and opens_only_for(unit, target) }
    invariant every unit in needed {
      unit == target or any later in needed { waits_for(@links, @stacks, later, unit) }
    }

    left -= 1
    if not needed.has(@order[left]) { continue }
    prove are_obstacles_of(@in_the_way[left], @links, @stacks, @order[left])
    prove every earlier in @in_the_way[left] {
      @closes_in(earlier, target) and @is_due_by(earlier, target) and @order[..left].has(earlier)
    } by {
      obstacle_closes_in(self, target, @order[left], earlier)
      obstacle_comes_first(self, @order[left], earlier)
    }

    needed.extend(@in_the_way[left])
  }

  needed
}
