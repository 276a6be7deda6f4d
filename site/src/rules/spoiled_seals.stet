// Takes off the seals that a job spoils, as soon as they're free.
import ./address { is_inside, is_within }
import ./instance { Instance }
import ./job { Step, seals_parted_by }
import ./link { obstacles }
import ./machine { Machine }
import ./places { Place }

// A spoiled seal that none of the `needed` steps takes off. `in_the_way` has what holds it, and the
// subassemblies that it has to be lifted out in. `seals` has those that taking it off would spoil.
data Leftover { piece: Instance, in_the_way: List<Instance>, seals: List<Instance> }

// The leftovers of one place, which share a step.
data Batch { place: Place, leftovers: List<Leftover> }

// How far a job has got. `spent` has what has been spoiled, or has come off because it had to.
data Progress { steps: List<Step> = [], off: Set<Instance> = Set(), spent: Set<Instance> = Set() }

// `pieces` has all of the machine's, and `needed` has the steps that reach the job's parts.
pub fn with_spoiled_seals(machine: Machine, pieces: [Instance], needed: [Step]) -> List<Step> {
  batches = batches_of(machine, pieces, needed)
  var waiting =
    batches.filter(batch => not needed.any(step => step.place.address == batch.place.address))
  var progress = Progress {}
  for step in needed {
    progress.spent.extend(step.pieces)
    progress.spent.extend(step.breaks)
    if batches.first_where(batch => batch.place.address == step.place.address) is some(own) {
      progress.add(joined(pieces, step, progress.free_in(machine, pieces, own)))
    } else {
      progress.add(step)
    }

    while waiting.find_where(batch => progress.is_due(machine, pieces, batch)) is some(at) {
      batch = waiting.remove(at)
      spoiled = progress.free_in(machine, pieces, batch)
      progress.add(Step { place: batch.place, pieces: spoiled, breaks: [], spoiled })
    }
  }

  progress.steps
}

// Returns the batches in the order of the parts tree.
fn batches_of(machine: Machine, pieces: [Instance], needed: [Step]) -> List<Batch> {
  taken = Set.of(needed.flat_map(step => step.pieces))
  spoiled = Set.of(needed.flat_map(step => step.breaks))
  left = pieces.filter(piece => spoiled.has(piece) and not taken.has(piece))
  var batches = List<Batch>()
  for place in machine.places {
    here = left.filter(piece => piece.address == place.address)
    if here.is_empty() { continue }
    batches.push(Batch { place, leftovers: here.map(piece => leftover(machine, pieces, piece)) })
  }

  batches
}

fn leftover(machine: Machine, pieces: [Instance], piece: Instance) -> Leftover {
  units = obstacles(machine.teardown.links, machine.teardown.stacks, piece.address)
  in_the_way = pieces.filter(unit => {
    units.has(unit.address)
      and piece.is_inside(if is_inside(piece.address, unit.address) { unit } else { unit.parent() })
  })

  parted = seals_parted_by(machine, piece.address).keys()
  seals = pieces.filter(seal => {
    parted.has(seal.address)
      and piece.is_inside(seal.parent())
      and machine.place(seal.address).item.is_single_use
  })

  Leftover { piece, in_the_way, seals }
}

// A seal that has a step already keeps it, and that takes the `spoiled` copies too.
fn joined(pieces: [Instance], step: Step, spoiled: List<Instance>) -> Step {
  all = pieces.filter(piece => step.pieces.has(piece) or spoiled.has(piece))
  Step { ..step, pieces: all, spoiled }
}

fn Progress.add(edit self, step: Step) {
  @off.extend(step.pieces)
  @steps.push(step)
}

// A place has only one step, so that waits until the last of its copies has been spoiled.
fn Progress.is_due(self, machine: Machine, pieces: [Instance], batch: Batch) -> Bool {
  batch.leftovers.all(left => @spent.has(left.piece))
    and batch.leftovers.any(left => @is_free(machine, pieces, left))
    and not @steps.any(step => is_inside(step.place.address, batch.place.address))
}

fn Progress.free_in(self, machine: Machine, pieces: [Instance], batch: Batch) -> List<Instance> {
  batch.leftovers.filter(left => @is_free(machine, pieces, left)).map(left => left.piece)
}

fn Progress.is_free(self, machine: Machine, pieces: [Instance], left: Leftover) -> Bool {
  left.seals.all(seal => @spent.has(seal))
    and left.in_the_way.all(unit => @has_cleared(machine, pieces, unit, left.piece))
}

// A subassembly that has come off a part at a time is out of the way too. If the `seal` is all
// that's left of it, then taking that off is lifting it out.
fn Progress.has_cleared(
  self,
  machine: Machine,
  pieces: [Instance],
  unit: Instance,
  seal: Instance,
) -> Bool {
  if @off.has(unit) { return true }
  if machine.place(unit.address).item.slots.is_empty() { return false }
  pieces.all(part => {
    not part.is_inside(unit)
      or not machine.place(part.address).item.slots.is_empty()
      or is_within(part.address, seal.address)
      or @has_taken_from(unit, part)
  })
}

// Whether a part has come out of a unit, by itself or in a smaller subassembly.
fn Progress.has_taken_from(self, unit: Instance, part: Instance) -> Bool {
  for depth in unit.address.size..part.address.size {
    if @off.has(part.outer(depth + 1)) { return true }
  }

  false
}
