// How a job is put into words.
import ./address { Address, is_within, parent_of }
import ./design { Bond }
import ./instance { Choice, Instance }
import ./job { Job, Step }
import ./machine { Machine }
import ./places { Place }
import ./refit { Fitting }

// The assemblies that a place is in, as in "Water pump › Motor".
pub fn whereabouts(machine: Machine, address: Address) -> Text {
  machine.enclosing(address).map(assembly => assembly.name()).join(" › ")
}

// Lists names as in "Lid, Pin and Nut".
pub fn in_words(names: [Text]) -> Text {
  if names.size < 2 { return names.join("") }
  "{names[..names.size - 1].join(", ")} and {names[names.size - 1]}"
}

// As in "Foot 2 of 4", or just "Stand".
fn numbered(machine: Machine, piece: Instance) -> Text {
  place = machine.place(piece.address)
  if place.slot.quantity == 1 { return place.name() }
  "{place.name()} {piece.number() + 1} of {place.slot.quantity}"
}

pub fn entry_name(machine: Machine, entry: Choice) -> Text {
  place = machine.place(entry.instance.address)
  match entry.scope {
    :one_copy => numbered(machine, entry.instance)
    :all_copies => counted(place.count, place.name())
  }
}

// As in "Desk fan › Stand › Foot 2 of 4".
pub fn entry_whereabouts(machine: Machine, entry: Choice) -> Text {
  piece = entry.instance
  if entry.scope == :all_copies { return whereabouts(machine, piece.address) }
  piece.enclosing().map(outer => numbered(machine, outer)).join(" › ")
}

pub fn entry_in_full(machine: Machine, entry: Choice) -> Text {
  "{entry_name(machine, entry)} in {entry_whereabouts(machine, entry)}"
}

// Marks an entry whose copies, or some of them, are inside others that are replaced whole.
pub fn comes_with(machine: Machine, job: Job, entry: Choice) -> Text? {
  pieces = entry.instances(machine)
  carried = pieces.filter(piece => not job.replaced.has(piece))
  if carried.is_empty() { return none }
  wholes = job.replaced.filter(whole => carried.any(piece => piece.is_inside(whole)))
  names = in_words(Set.of(wholes.map(whole => numbered(machine, whole))).keys())
  if carried.size == pieces.size { return "Comes with {names}" }
  "{carried.size.with_noun("comes", "come")} with {names}"
}

// `machine` is the one that still had these entries.
pub fn dropped_entries(machine: Machine, entries: [Choice]) -> Text {
  left_the_job(entries.map(entry => entry_in_full(machine, entry)))
}

pub fn left_the_job(names: [Text]) -> Text {
  if names.size == 1 {
    return "{names[0]} has left the job, since the machine doesn't have it."
  }

  "{in_words(names)} have left the job, since the machine doesn't have them."
}

// A job on one copy counts those that are stacked over it apart. Any other just counts them all,
// and so does a step that takes spoiled copies.
fn covers(job: Job, step: Step) -> Int {
  if not step.leftovers.is_empty() { return 0 }
  [only] = job.replaced else return 0
  if is_within(only.address, step.place.address) { step.pieces.size - 1 } else { 0 }
}

fn counted(count: Int, name: Str) -> Text {
  if count > 1 { "{count} × {name}" } else { name }
}

pub fn instruction(job: Job, step: Step) -> Text {
  over = covers(job, step)
  what = counted(step.pieces.size - over, step.place.name())
  opened = job.opened_at(step).size
  words = match step.place.item.role {
    :assembly if opened + over == step.pieces.size => "Lift out {what} to open"
    :assembly if opened > 0 => "Lift out {what} to open {opened} of them"
    :assembly => "Lift off {what} whole"
    :fastener => "Undo {what}"
    :part | :seal => "Remove {what}"
  }

  if over > 0 { "{words}, after the {over} stacked over it" } else { words }
}

// Tells a copy from the others of its place, as in "Foot 3 › Washer 2".
fn copy_name(machine: Machine, piece: Instance) -> Text {
  (piece.enclosing() + [piece])
    .filter(level => machine.place(level.address).slot.quantity > 1)
    .map(level => "{machine.place(level.address).name()} {level.number() + 1}")
    .join(" › ")
}

// Names some of a place's copies, as in "Foot 2" or "those in Foot 1 and Foot 3". It returns none
// if they're all that there are.
fn some_copies(machine: Machine, pieces: [Instance]) -> Text? {
  var units = pieces.list()
  while not units[0].address.is_empty() {
    parents = Set.of(units.map(unit => unit.parent())).keys()
    if units.size < parents.size * machine.place(units[0].address).slot.quantity {
      names = in_words(units.map(unit => copy_name(machine, unit)))
      if units[0].address == pieces[0].address { return names }
      return "{if pieces.size == 1 { "the one" } else { "those" }} in {names}"
    }

    units = parents
  }

  none
}

// Says which copies a step is about, unless it's all of them.
pub fn which_copies(machine: Machine, step: Step) -> Text? {
  some_copies(machine, step.pieces).map(names => "Just {names}.")
}

// Says why the step at `at` is in the job. With several parts, it may have several reasons.
pub fn purpose(machine: Machine, job: Job, at: Int) -> Text {
  step = job.steps[at]
  reasons = [
    what_is_replaced(machine, job, step),
    why_leftovers_come_off(machine, step),
    why_lifted_out(machine, job, step),
    what_it_holds(machine, step, job.steps[at + 1..]),
  ]
  reasons.filter_map(reason => reason).join(" ")
}

fn what_it_holds(machine: Machine, step: Step, later: [Step]) -> Text? {
  links = machine.teardown.links.filter(link => link.from == step.place.address)
  next = try later.first_where(
    other => links.any(link => link.holds(other.place.address)) and other.is_needed()
  )
  is_fastened = links.any(link => link.bond == :fastens and link.holds(next.place.address))
  "{if is_fastened { "Fastens" } else { "Blocks" }} {next.place.name()}."
}

fn what_is_replaced(machine: Machine, job: Job, step: Step) -> Text? {
  replaced = job.replaced_at(step)
  if replaced.is_empty() { return none }
  if replaced.size + covers(job, step) < step.pieces.size {
    return "Replace just {try some_copies(machine, replaced)}."
  }

  if replaced.size == job.replaced.size { return "This is the one to replace." }
  if replaced.size == 1 { "Replace it." } else { "Replace them." }
}

fn why_leftovers_come_off(machine: Machine, step: Step) -> Text? {
  if step.leftovers.is_empty() { return none }
  is_one = step.leftovers.size == 1
  if not step.is_needed() {
    return if is_one { "It's spoiled." } else { "They're spoiled." }
  }

  names = try some_copies(machine, step.leftovers)
  "This also takes off {names}, which {if is_one { "is" } else { "are" }} spoiled."
}

fn why_lifted_out(machine: Machine, job: Job, step: Step) -> Text? {
  opened = job.opened_at(step)
  if opened.is_empty() { return none }
  var words = ""
  if step.place.is_stacked() {
    words.add("It's in a stack, so it can't be opened where it is. ")
  }

  over = covers(job, step)
  if over > 0 {
    words.add("Keep the {over} over it whole. ")
  } else if opened.size < step.pieces.size and some_copies(machine, opened) is some(names) {
    words.add("Open just {names}, and keep the rest whole. ")
  }

  words + "Carry on with it at the bench."
}

// The seals that a step spoils, with one name for all the copies in a place.
pub fn spoiled_names(machine: Machine, step: Step) -> List<Text> {
  Set.of(step.spoils.map(seal => seal.address)).map(address => machine.place(address).name())
}

// Warns of the seals that a step spoils and that the job can't take off.
pub fn what_stays_on(machine: Machine, job: Job, step: Step) -> Text? {
  left = step.spoils.filter(seal => {
    not job.steps.any(other => other.place.address == seal.address and other.pieces.has(seal))
  })

  if left.is_empty() { return none }
  names = left.group_by(seal => seal.address).map((address, copies) => {
    name = machine.place(address).name()
    some_copies(machine, copies).map(which => "{name} ({which})") else name
  })

  them = if left.size == 1 { "it" } else { "them" }
  "This job can't take off the old {in_words(names)}. Add {them} to the job too, to see how."
}

pub fn fitting_instruction(job: Job, fitting: Fitting) -> Text {
  over = covers(job, fitting.step)
  words = "Fit {counted(fitting.step.pieces.size - over, fitting.step.place.name())}"
  if over > 0 { "{words}, then the {over} stacked over it" } else { words }
}

// Says how many of a step's pieces are new, and names any seals that go in with them.
pub fn what_is_new(machine: Machine, fitting: Fitting) -> Text {
  (new, all) = (fitting.new.size, fitting.step.pieces.size)
  var words = if all == 1 {
    if new == 1 { "It's new." } else { "It isn't new." }
  } else if new == 0 {
    "None of them is new."
  } else if new < all and some_copies(machine, fitting.new) is some(names) {
    "{new} of them {if new == 1 { "is" } else { "are" }} new: {names}."
  } else {
    "All {all} are new."
  }

  seals = fitting.seals.group_by(seal => seal.address).map((address, copies) => {
    name = machine.place(address).name()
    if copies.size == 1 { "a new {name}" } else { "{copies.size} × new {name}" }
  })

  if not seals.is_empty() { words.add(" Fit {in_words(seals)} with it.") }
  words
}

// Says what a tie to a whole subassembly does to the jobs inside it, and how to avoid that.
pub fn caution(bond: Bond, assembly: Str) -> Text {
  effect = match bond {
    :fastens | :blocks => "this comes off and {assembly} is lifted out to reach any part inside"
    :seals => "taking off any part inside breaks this seal"
    :hides => "every part inside is hidden"
  }

  "This {bond.name} the whole of {assembly}, so {effect}; if some can be reached without lifting "
    + "it out, choose just the parts that this {bond.name} instead, listed as “{assembly} › …”."
}

// Says which ties went with a deleted part, or returns none if there are none to warn of.
pub fn deletion_warning(before: Machine, after: Machine, deleted: Address) -> Text? {
  parts =
    [what_was_held(before, deleted), what_was_let_go(before, after)].filter_map(words => words)
  if parts.is_empty() { none } else { parts.join(" ") }
}

// A place's name, after its whereabouts if one of the `others` has that name somewhere else.
fn name_among(machine: Machine, address: Address, others: [Address]) -> Text {
  name = machine.place(address).name()
  is_ambiguous = others.any(
    other => machine.place(other).name() == name and parent_of(other) != parent_of(address)
  )
  if is_ambiguous { "{whereabouts(machine, address)} › {name}" } else { name }
}

fn what_was_held(machine: Machine, deleted: Address) -> Text? {
  held = machine.held_by(deleted)
  if held.is_empty() { return none }
  names = held.map(address => name_among(machine, address, held))
  jobs = if held.size == 1 and not machine.place(held[0]).is_assembly() { "job" } else { "jobs" }
  "It was in the way of {in_words(Set.of(names).keys())}, whose {jobs} may now be too short."
}

fn what_was_let_go(before: Machine, after: Machine) -> Text? {
  lost = before.grips_lost_in(after)
  if lost.is_empty() { return none }
  named = Set.of(lost.flat_map(grip => [grip.assembly, grip.holder])).keys()
  names = Map.of(named, address => (address, name_among(after, address, named)))
  sentences = lost.group_by(grip => grip.assembly).map((assembly, grips) => {
    ways = grips.group_by(grip => grip.bond).map((bond, alike) => {
      "{bond.participle} by {Set.of(alike.map(grip => names[grip.holder])).keys().join(" or ")}"
    })

    "{names[assembly]} is no longer {ways.join(" or ")}."
  })

  "{Set.of(sentences).keys().join(" ")} So jobs may now be too short."
}

pub data Purchase { key item: Text, count: Int, name: Text, size: Text, is_single_use: Bool }

// The parts that are replaced come first, then the spoiled seals, and then the rest.
pub fn shopping_list(machine: Machine, job: Job) -> List<Purchase> {
  // The page shows each of the job's purchases once, with its count and its own name and size.
  claim is_permutation(
    result.map(line => (line.item, line.count)),
    job.purchases.map((id, count) => (Text(id), count)),
  )
  claim every line in result {
    any id, item in machine.design.items {
      line.item == id
        and line.name == item.name
        and line.size == item.size
        and line.is_single_use == item.is_single_use
    }
  }

  purchases = job.purchases.map((id, count) => {
    item = machine.design.items[id]
    Purchase {
      item: id,
      count,
      name: item.name,
      size: item.size,
      is_single_use: item.is_single_use,
    }
  })

  removed = job.steps.flat_map(step => step.pieces).filter(piece => job.bought.has(piece))
  in_order = job.replaced + job.steps.flat_map(step => step.spoils) + removed
  items = in_order.map(piece => Text(machine.place(piece.address).slot.item))
  purchases.sorted_by(purchase => items.find(purchase.item) else items.size)
}

// Shows how a total comes about, as in "4 × 2 + 3".
pub fn arithmetic(machine: Machine, uses: [Place]) -> Text {
  products = uses.map(use => {
    outer = machine.enclosing(use.address).map(assembly => assembly.slot.quantity)
    factors = outer.filter(quantity => quantity > 1) + [use.slot.quantity]
    factors.map(factor => "{factor}").join(" × ")
  })

  products.join(" + ")
}
