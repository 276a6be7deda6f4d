// How a job's steps are put into words, both for taking it apart and for putting it back.
import ../rules/address { is_within }
import ../rules/instance { Instance }
import ../rules/job { Job, Step }
import ../rules/machine { Machine }
import ../rules/refit { Fitting }
import ./phrases { counted, in_words }

// How many of a step's copies are counted apart, as only being stacked over the one to replace.
// That's none in a job on several copies, and in a step that takes off leftovers.
fn count_stacked_over(job: Job, step: Step) -> Int {
  if not step.leftovers.is_empty() { return 0 }
  [only] = job.replaced else return 0
  if is_within(only.address, step.place.address) { step.pieces.size - 1 } else { 0 }
}

pub fn instruction(job: Job, step: Step) -> Text {
  over = count_stacked_over(job, step)
  what = counted(step.pieces.size - over, step.place.name())
  opened = job.opened_at(step).size
  words = match step.place.item.role {
    :assembly if opened + over == step.pieces.size => "Lift out {what} to open"
    :assembly if opened > 0 => "Lift out {what} to open {opened} of them"
    :assembly => "Lift off {what} whole"
    :fastener => "Undo {what}"
    :part | :seal => "Remove {what}"
  }

  if over > 0 { "{words}, after the {over} stacked over it" } else { words }
}

// Tells a copy from the others of its place, as in "Foot 3 › Washer 2".
fn copy_name(machine: Machine, piece: Instance) -> Text {
  (piece.enclosing() + [piece])
    .filter(level => machine.place(level.address).slot.quantity > 1)
    .map(level => "{machine.place(level.address).name()} {level.number() + 1}")
    .join(" › ")
}

// Names some of a place's copies, as in "Foot 2" or "those in Foot 1 and Foot 3". It returns none
// if they're all that there are.
fn some_copies(machine: Machine, pieces: [Instance]) -> Text? {
  var units = pieces.list()
  while not units[0].address.is_empty() {
    parents = Set.of(units.map(unit => unit.parent())).keys()
    if units.size < parents.size * machine.place(units[0].address).slot.quantity {
      names = in_words(units.map(unit => copy_name(machine, unit)))
      if units[0].address == pieces[0].address { return names }
      return "{if pieces.size == 1 { "the one" } else { "those" }} in {names}"
    }

    units = parents
  }

  none
}

// Says which copies a step is about, unless it's all of them.
pub fn which_copies(machine: Machine, step: Step) -> Text? {
  some_copies(machine, step.pieces).map(names => "Just {names}.")
}

// Says why the step at `at` is in the job. With several parts, it may have several reasons.
pub fn purpose(machine: Machine, job: Job, at: Int) -> Text {
  step = job.steps[at]
  reasons = [
    what_is_replaced(machine, job, step),
    why_leftovers_come_off(machine, step),
    why_lifted_out(machine, job, step),
    what_it_holds(machine, step, job.steps[at + 1..]),
  ]
  reasons.filter_map(reason => reason).join(" ")
}

fn what_it_holds(machine: Machine, step: Step, later: [Step]) -> Text? {
  links = machine.teardown.links.filter(link => link.from == step.place.address)
  next = try later.first_where(
    other => links.any(link => link.holds(other.place.address)) and other.is_needed()
  )
  is_fastened = links.any(link => link.bond == :fastens and link.holds(next.place.address))
  "{if is_fastened { "Fastens" } else { "Blocks" }} {next.place.name()}."
}

fn what_is_replaced(machine: Machine, job: Job, step: Step) -> Text? {
  replaced = job.replaced_at(step)
  if replaced.is_empty() { return none }
  if replaced.size + count_stacked_over(job, step) < step.pieces.size {
    return "Replace just {try some_copies(machine, replaced)}."
  }

  if replaced.size == job.replaced.size { return "This is the one to replace." }
  if replaced.size == 1 { "Replace it." } else { "Replace them." }
}

fn why_leftovers_come_off(machine: Machine, step: Step) -> Text? {
  if step.leftovers.is_empty() { return none }
  is_one = step.leftovers.size == 1
  if not step.is_needed() {
    return if is_one { "It's spoiled." } else { "They're spoiled." }
  }

  names = try some_copies(machine, step.leftovers)
  "This also takes off {names}, which {if is_one { "is" } else { "are" }} spoiled."
}

fn why_lifted_out(machine: Machine, job: Job, step: Step) -> Text? {
  opened = job.opened_at(step)
  if opened.is_empty() { return none }
  var words = ""
  if step.place.is_stacked() {
    words.add("It's in a stack, so it can't be opened where it is. ")
  }

  over = count_stacked_over(job, step)
  if over > 0 {
    words.add("Keep the {over} over it whole. ")
  } else if opened.size < step.pieces.size and some_copies(machine, opened) is some(names) {
    words.add("Open just {names}, and keep the rest whole. ")
  }

  words + "Carry on with it at the bench."
}

// The warnings for taking off a fitting's step. The fitting knows which spoiled seals stay on,
// since those are the ones that it renews.
pub fn removal_warnings(machine: Machine, fitting: Fitting) -> List<Text> {
  step = fitting.step
  var warnings = List<Text>()
  if step.place.item.is_single_use {
    them = if step.pieces.size > 1 and not step.leftovers.is_empty() { "them" } else { "it" }
    warnings.push("Don't reuse {them}.")
  }

  for address in Set.of(step.spoils.map(seal => seal.address)) {
    warnings.push("Spoils {machine.place(address).name()}.")
  }

  if what_stays_on(machine, fitting.seals) is some(words) { warnings.push(words) }
  warnings
}

fn what_stays_on(machine: Machine, left: [Instance]) -> Text? {
  if left.is_empty() { return none }
  names = left.group_by(seal => seal.address).map((address, copies) => {
    name = machine.place(address).name()
    some_copies(machine, copies).map(which => "{name} ({which})") else name
  })

  them = if left.size == 1 { "it" } else { "them" }
  "This job can't take off the old {in_words(names)}. Add {them} to the job too, to see how."
}

pub fn fitting_instruction(job: Job, fitting: Fitting) -> Text {
  over = count_stacked_over(job, fitting.step)
  words = "Fit {counted(fitting.step.pieces.size - over, fitting.step.place.name())}"
  if over > 0 { "{words}, then the {over} stacked over it" } else { words }
}

// Says how many of a step's pieces are new, and names any seals that go in with them.
pub fn what_is_new(machine: Machine, fitting: Fitting) -> Text {
  (new, all) = (fitting.new.size, fitting.step.pieces.size)
  var words = if all == 1 {
    if new == 1 { "It's new." } else { "It isn't new." }
  } else if new == 0 {
    "None of them is new."
  } else if new < all and some_copies(machine, fitting.new) is some(names) {
    "{new} of them {if new == 1 { "is" } else { "are" }} new: {names}."
  } else {
    "All {all} are new."
  }

  seals = fitting.seals.group_by(seal => seal.address).map((address, copies) => {
    name = machine.place(address).name()
    if copies.size == 1 { "a new {name}" } else { "{copies.size} × new {name}" }
  })

  if not seals.is_empty() { words.add(" Fit {in_words(seals)} with it.") }
  words
}
