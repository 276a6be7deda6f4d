// What it takes to replace a part: the steps, the tools and the things to buy.
import ./address { Address, Id, is_within }
import ./design { Name }
import ./machine { Machine }
import ./places { Place }

// A place may have several copies of its part, as when it's in a subassembly that's repeated.
pub type Scope = one_copy | all_copies

// `breaks` has the single-use seals that were sound until this step pulled the part away.
pub data Step { place: Place, count: Int, breaks: List<Place> }

// `purchases` has how many to buy of each single-use item, and of the part that's replaced.
pub data Job { steps: List<Step>, tools: List<Name>, purchases: Map<Id, Int> }

pub fn plan_job(machine: Machine, target: Address, scope: Scope) -> Job {
  // The steps are the planner's, in its order, so all that `steps_to` claims is true of the job.
  claim result.steps.map(step => step.place.address) == machine.teardown.steps_to(target)
  claim every step in result.steps { machine.has_place(step.place) }

  claim every step in result.steps { step.count == copies_removed(step.place, target, scope) }

  // No step asks for more copies than there are, or for none.
  claim every step in result.steps { 1 <= step.count <= step.place.count }

  // Each tool that a step needs is listed once, and no other is.
  claim are_tools_of(result.steps, result.tools)

  units = machine.teardown.steps_to(target)
  var steps = List<Step>(), spent = Set<Address>()
  for at, unit in units {
    invariant steps.map(step => step.place.address) == units[..at]

    place = machine.place(unit)
    count = if scope == :one_copy and is_within(target, unit) { 1 } else { exposed(place, scope) }
    breaks = seals_broken_by(machine, unit).filter(seal => not spent.has(seal.address))
    for used in breaks + [place] { spent.add(used.address) }
    steps.push(Step { place, count, breaks })
  }

  Job { tools: tools_for(steps), purchases: purchases_for(steps, target, scope), steps }
}

// For one copy of the target, just one comes off, and one of each subassembly round it. Whatever
// else is in the way there has all its copies taken off.
spec fn copies_removed(place: Place, target: Address, scope: Scope) -> Int {
  match scope {
    :all_copies => place.count
    :one_copy if is_within(target, place.address) => 1
    :one_copy => place.slot.quantity
  }
}

spec fn are_tools_of(steps: [Step], tools: [Name]) -> Bool {
  tools.all_distinct(tool => tool) and every tool: Name {
    tools.has(tool) == any step in steps { step.place.item.tools.has(tool) }
  }
}

// How many of a place's parts are in the assemblies that the job opens. To reach one copy of the
// target, only one copy of each is opened, and the others stay whole.
fn exposed(place: Place, scope: Scope) -> Int {
  match scope {
    :one_copy => place.slot.quantity
    :all_copies => place.count
  }
}

fn seals_broken_by(machine: Machine, unit: Address) -> List<Place> {
  parted = machine.teardown.links.filter(link => link.bond == :seals and link.is_parted_by(unit))
  seals = Set.of(parted.map(link => link.from))
  machine.places.filter(place => place.item.is_single_use and seals.has(place.address))
}

// Returns the tools in the order that they're first picked up.
fn tools_for(steps: [Step]) -> List<Name> {
  claim are_tools_of(steps, result)

  var tools = List<Name>()
  for step in steps {
    for tool in step.place.item.tools { tools.push_unique(copy tool) }
  }

  tools
}

// A seal that's broken and then removed is only bought once.
fn purchases_for(steps: [Step], target: Address, scope: Scope) -> Map<Id, Int> {
  // Nobody is left with a machine in pieces, and no seal to close it with.
  claim every step in steps {
    if step.place.item.is_single_use { result.has(step.place.slot.item) }
  }

  broken = Map.of(steps.flat_map(step => step.breaks), seal => (seal.address, seal))
  var purchases = Map<Id, Int>()
  for _, seal in broken {
    purchases.get_or_insert(seal.slot.item, 0) += exposed(seal, scope)
  }

  for at, step in steps {
    invariant every done in steps[..at] {
      if done.place.item.is_single_use { purchases.has(done.place.slot.item) }
    }

    place = step.place
    if not place.item.is_single_use and place.address != target { continue }
    more = if broken.has(place.address) { 0 } else { step.count }
    purchases.get_or_insert(place.slot.item, 0) += more
  }

  purchases
}
