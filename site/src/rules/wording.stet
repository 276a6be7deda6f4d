// How a job is put into words.
import ./address { Address, is_within, parent_of }
import ./design { Bond }
import ./job { Job, Step }
import ./machine { Machine }
import ./places { Place }

// The assemblies that a place is in, as in "Water pump › Motor".
pub fn whereabouts(machine: Machine, address: Address) -> Text {
  machine.enclosing(address).map(assembly => assembly.name()).join(" › ")
}

// Lists names as in "Lid, Pin and Nut".
pub fn in_words(names: [Text]) -> Text {
  if names.size < 2 { return names.join("") }
  "{names[..names.size - 1].join(", ")} and {names[names.size - 1]}"
}

// A job on one copy counts those that are stacked over it apart. Any other just counts them all.
fn covers(job: Job, step: Step) -> Int {
  [only] = job.replaced else return 0
  if is_within(only.address, step.place.address) { step.pieces.size - 1 } else { 0 }
}

fn counted(count: Int, name: Str) -> Text {
  if count > 1 { "{count} × {name}" } else { name }
}

pub fn instruction(job: Job, step: Step) -> Text {
  over = covers(job, step)
  what = counted(step.pieces.size - over, step.place.name())
  words = match step.place.item.role {
    :assembly if not job.opened_at(step).is_empty() => "Lift out {what} to open"
    :assembly => "Lift off {what} whole"
    :fastener => "Undo {what}"
    :part | :seal => "Remove {what}"
  }

  if over > 0 { "{words}, after the {over} stacked over it" } else { words }
}

// Says why the step at `at` is in the job.
pub fn purpose(machine: Machine, job: Job, at: Int) -> Text {
  steps = job.steps
  if at == steps.size - 1 { return "This is the one to replace." }
  links = machine.teardown.links.filter(link => link.from == steps[at].place.address)
  freed: read Step? =
    steps[at + 1..].first_where(later => links.any(link => link.holds(later.place.address)))
  next = freed else return why_lifted_out(job, steps[at])
  is_fastened = links.any(link => link.bond == :fastens and link.holds(next.place.address))
  "{if is_fastened { "Fastens" } else { "Blocks" }} {next.place.name()}."
}

fn why_lifted_out(job: Job, step: Step) -> Text {
  var words = ""
  if step.place.is_stacked() {
    words.add("It's in a stack, so it can't be opened where it is. ")
  }

  over = covers(job, step)
  if over > 0 { words.add("Keep the {over} over it whole. ") }
  words + "Carry on with it at the bench."
}

// The seals that a step spoils, with one name for all the copies in a place.
pub fn spoiled_names(machine: Machine, step: Step) -> List<Text> {
  Set.of(step.breaks.map(seal => seal.address)).map(address => machine.place(address).name())
}

// Says what a tie to a whole subassembly does to the jobs inside it, and how to avoid that.
pub fn caution(bond: Bond, assembly: Str) -> Text {
  effect = match bond {
    :fastens | :blocks => "this comes off and {assembly} is lifted out to reach any part inside"
    :seals => "taking off any part inside breaks this seal"
    :hides => "every part inside is hidden"
  }

  "This {bond.name} the whole of {assembly}, so {effect}; if some can be reached without lifting "
    + "it out, choose just the parts that this {bond.name} instead, listed as “{assembly} › …”."
}

// Says whose jobs are left without a tie when a part is deleted, or returns none if it held
// nothing.
pub fn deletion_warning(machine: Machine, deleted: Address) -> Text? {
  held = machine.held_by(deleted).map(address => machine.place(address))
  if held.is_empty() { return none }
  names = held.map(place => {
    is_ambiguous = held.any(other => {
      other.name() == place.name() and parent_of(other.address) != parent_of(place.address)
    })

    if is_ambiguous {
      "{whereabouts(machine, place.address)} › {place.name()}"
    } else {
      place.name()
    }
  })

  jobs = if held.size == 1 and not held[0].is_assembly() { "job" } else { "jobs" }
  "It was in the way of {in_words(Set.of(names).keys())}, whose {jobs} may now be too short."
}

pub data Purchase { key item: Text, count: Int, name: Text, size: Text, is_single_use: Bool }

// The parts that are replaced come first, then the spoiled seals, and then the rest.
pub fn shopping_list(machine: Machine, job: Job) -> List<Purchase> {
  // The page shows each of the job's purchases once, with its count and its own name and size.
  claim is_permutation(
    result.map(line => (line.item, line.count)),
    job.purchases.map((id, count) => (Text(id), count)),
  )
  claim every line in result {
    any id, item in machine.design.items {
      line.item == id
        and line.name == item.name
        and line.size == item.size
        and line.is_single_use == item.is_single_use
    }
  }

  purchases = job.purchases.map((id, count) => {
    item = machine.design.items[id]
    Purchase {
      item: id,
      count,
      name: item.name,
      size: item.size,
      is_single_use: item.is_single_use,
    }
  })

  removed = job.steps.flat_map(step => step.pieces).filter(piece => job.bought.has(piece))
  in_order = job.replaced + job.steps.flat_map(step => step.breaks) + removed
  items = in_order.map(piece => Text(machine.place(piece.address).slot.item))
  purchases.sorted_by(purchase => items.find(purchase.item) else items.size)
}

// Shows how a total comes about, as in "4 × 2 + 3".
pub fn arithmetic(machine: Machine, uses: [Place]) -> Text {
  products = uses.map(use => {
    outer = machine.enclosing(use.address).map(assembly => assembly.slot.quantity)
    factors = outer.filter(quantity => quantity > 1) + [use.slot.quantity]
    factors.map(factor => "{factor}").join(" × ")
  })

  products.join(" + ")
}
