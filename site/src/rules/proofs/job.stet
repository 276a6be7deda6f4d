// The lemmas for plan_job. Most show why a list to buy that's added up step by step comes to what's
// used up place by place.
part of job

// A sum over some places is a sum over them all, in which the others count for nothing.
proof fn sum_among(machine: Machine, chosen: [Place], copies: fn(Place) -> Int) {
  require are_among(machine, chosen)
  claim chosen.sum(copies)
    == machine.places.sum(place => if includes(chosen, place) { copies(place) } else { 0 })
  decreases chosen.size

  last = chosen.last() else return
  rest = chosen[..chosen.size - 1]
  sum_among(machine, rest, copies)
  if machine.places.find_where(place => place.address == last.address) is some(at) {
    sum_differs_at(
      machine.places,
      at,
      place => if includes(chosen, place) { copies(place) } else { 0 },
      place => if includes(rest, place) { copies(place) } else { 0 },
    )
  }
}

spec fn follows(machine: Machine, steps: [Step], order: [Address]) -> Bool {
  steps.size == order.size and every at, step in steps {
    step.place.address == order[at] and lists_its_breaks(machine, step, order[..at])
  }
}

proof fn breaks_each_seal_once(machine: Machine, steps: [Step], order: [Address]) {
  require follows(machine, steps, order)
  claim are_among(machine, steps.flat_map(step => step.breaks))
  claim every seal in machine.places {
    includes(steps.flat_map(step => step.breaks), seal) == is_spoiled(machine, order, seal)
  }

  decreases steps.size

  last = steps.last() else return
  end = steps.size - 1
  breaks_each_seal_once(machine, steps[..end], order[..end])
  prove identical(
    steps.flat_map(step => step.breaks),
    steps[..end].flat_map(step => step.breaks) + last.breaks,
  )
}

proof fn tally_is_what_is_used(
  machine: Machine,
  steps: [Step],
  order: [Address],
  item: Id,
  target: Address,
  scope: Scope,
  copies: [Int],
) {
  require follows(machine, steps, order)
  require are_among(machine, steps.map(step => step.place))
  require every step in steps { step.count == copies_removed(step.place, target, scope) }
  require every step in steps {
    step.covers == copies_over(step.place, target, scope, copies)
  }

  claim tally(steps, item, target, scope) == total_used(machine, order, item, target, scope, copies)

  broken = steps.flat_map(step => step.breaks)
  removed = steps.map(step => step.place)
  breaks_each_seal_once(machine, steps, order)
  sum_among(machine, broken, seal => share(seal, item, copies_spoiled(seal, scope)))
  sum_among(
    machine,
    removed,
    place => share(
      place,
      item,
      if is_bought_at_step(broken, place, target) {
        copies_removed(place, target, scope)
          + if place.item.is_single_use { copies_over(place, target, scope, copies) } else { 0 }
      } else {
        0
      },
    ),
  )
  prove every place in machine.places { includes(removed, place) == order.has(place.address) }
}

spec fn is_enough_and_no_more(
  machine: Machine,
  order: [Address],
  item: Id,
  target: Address,
  scope: Scope,
  copies: [Int],
) -> Bool {
  total = total_used(machine, order, item, target, scope, copies)
  total <= quantity_in_machine(machine.design, item) and every place in machine.places {
    is_lost = place.item.is_single_use and is_spent(machine, order, place.address)
    if place.slot.item == item and (is_lost or place.address == target) { total >= 1 }
  }
}

proof fn total_used_is_bounded(
  machine: Machine,
  order: [Address],
  item: Id,
  target: Address,
  scope: Scope,
  copies: [Int],
) {
  require order.has(target)
  require every place in machine.places {
    0 <= copies_over(place, target, scope, copies) < place.slot.quantity
  }

  claim is_enough_and_no_more(machine, order, item, target, scope, copies)

  prove every place in machine.places {
    0 <= copies_used(machine, order, place, target, scope, copies) <= place.count
  }

  prove every place in machine.places {
    if place.item.is_single_use and is_spent(machine, order, place.address) {
      order.has(place.address) or is_spoiled(machine, order, place)
    }
  } by {
    spent_is_removed_or_spoiled(machine, order, place)
  }

  prove every place in machine.places {
    share(place, item, copies_used(machine, order, place, target, scope, copies))
      <= total_used(machine, order, item, target, scope, copies)
  }
}

proof fn spent_is_removed_or_spoiled(machine: Machine, order: [Address], seal: Place) {
  require seal.item.is_single_use and is_spent(machine, order, seal.address)
  claim order.has(seal.address) or is_spoiled(machine, order, seal)

  if order.find_where(step => step == seal.address or opens_joint(machine, step, seal.address))
      is some(first) {
    // The first step that spends the seal finds it sound.
    prove not is_spent(machine, order[..first], seal.address)
  }
}

// A seal can only be spoiled from inside its own assembly, so one that stays whole loses nothing.
proof fn total_used_is_at_hand(
  machine: Machine,
  order: [Address],
  item: Id,
  target: Address,
  scope: Scope,
  copies: [Int],
) {
  require every step in order { opens_only_for(step, target) }
  require every place in machine.places {
    0 <= copies_over(place, target, scope, copies) < place.slot.quantity
  }

  claim total_used(machine, order, item, target, scope, copies)
    <= total_at_hand(machine, item, target, scope)

  prove every place in machine.places {
    copies_used(machine, order, place, target, scope, copies)
      <= copies_at_hand(place, target, scope)
  }
}

proof fn lifting_unstacks(
  machine: Machine,
  steps: [Step],
  order: [Address],
  stack: Place,
  target: Address,
  scope: Scope,
  copies: [Int],
) {
  require steps.map(step => step.place.address) == order and order.has(stack.address)
  require machine.has_place(stack) and is_stack(stack) and is_inside(target, stack.address)
  require every step in steps {
    machine.has_place(step.place)
      and step.count == copies_removed(step.place, target, scope)
      and step.covers == copies_over(step.place, target, scope, copies)
  }

  claim unstacks(steps, stack, scope, copies)
}
