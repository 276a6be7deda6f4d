// Takes off the seals that a job spoils, as soon as they're free.
import ./address { Address, is_inside, is_within }
import ./instance { Instance, instances_at, is_in }
import ./job { Step, are_all, seals_parted_by, single_use_among, spends_each_piece_once }
import ./job_spec {
  frees_first, goes_on_in_time, is_cleared, is_due, is_free, is_in_the_way, is_leftover,
  is_single_use, is_spent, is_spoiled, is_stack_round, is_stacked_over, is_well_formed,
  lists_what_it_spoils, needs_off, none_is_due, needs_any, route_of, pulls_away, pulls_from,
  takes_free_seals, takes_off, unstacks_first,
}
import ./link { obstacles, waits_for }
import ./machine { Machine }
import ./places { Place }
import ./teardown { lifts_before_opening }

part proofs/spoiled_seals

// A spoiled seal that the job doesn't need off. `in_the_way` has what holds it, and the
// subassemblies that it has to be lifted out in. `seals` has those that taking it off would spoil.
data Leftover { piece: Instance, in_the_way: List<Instance>, seals: List<Instance> }

// The leftovers of one place, which share a step.
data Batch { place: Place, leftovers: List<Leftover> }

// How far a job has got. `spent` has what has been spoiled, or has come off because it had to.
data Progress { steps: List<Step> = [], off: Set<Instance> = Set(), spent: Set<Instance> = Set() }

// `pieces` has all of the machine's, and `needed` has the steps that reach the job's parts.
pub fn with_spoiled_seals(machine: Machine, pieces: [Instance], needed: [Step]) -> List<Step> {
  proved require are_all(machine, pieces) and are_needed_steps(machine, needed)
  claim is_job_so_far(machine, needed, needed.size, result)
  claim none_is_due(machine, needed, result)

  batches = batches_of(machine, pieces, needed)
  var waiting =
    batches.filter(batch => not needed.any(step => step.place.address == batch.place.address))
  var progress = Progress {}
  proof starts_well(machine, needed, batches, waiting)
  for at, step in needed {
    invariant is_job_so_far(machine, needed, at, progress.steps)
      and progress.matches_its_steps(machine)
    invariant are_waiting(machine, needed, progress.steps, waiting)

    leftovers = leftovers_at(machine, needed, batches, step.place.address)
    next = progress.completed(machine, pieces, needed, step, leftovers)
    proof after_needed_step(machine, needed, at, progress.steps, next)
    progress.add(machine, next)
    progress.add_those_due(machine, pieces, needed, at + 1, edit waiting)
  }

  progress.steps
}

// Adds a step for each seal that's due once `done` of the needed steps are. One may free another.
fn Progress.add_those_due(
  edit self,
  machine: Machine,
  pieces: [Instance],
  needed: [Step],
  done: Int,
  edit waiting: List<Batch>,
) {
  proved require are_all(machine, pieces) and are_needed_steps(machine, needed)
  proved require is_job_so_far(machine, needed, done, @steps) and @matches_its_steps(machine)
  proved require are_waiting(machine, needed, @steps, waiting)
  claim is_job_so_far(machine, needed, done, @steps) and @matches_its_steps(machine)
  claim are_waiting(machine, needed, @steps, waiting) and none_is_due(machine, needed, @steps)

  while waiting.find_where(batch => @is_ready_for(machine, pieces, needed, batch)) is some(at) {
    invariant is_job_so_far(machine, needed, done, @steps) and @matches_its_steps(machine)
    invariant are_waiting(machine, needed, @steps, waiting)
    decreases waiting.size

    spec before = waiting
    batch = waiting.remove(at)
    empty = Step { place: batch.place, pieces: [], spoils: [] }
    next = @completed(machine, pieces, needed, empty, batch.leftovers)
    proof after_seal_step(machine, needed, done, @steps, empty, next)
    proof one_less_waiting(machine, needed, @steps, next, before, at, waiting)
    @add(machine, next)
  }
}

// Returns the batches in the order of the parts tree.
fn batches_of(machine: Machine, pieces: [Instance], needed: [Step]) -> List<Batch> {
  proved require are_all(machine, pieces) and are_needed_steps(machine, needed)
  claim are_batches(machine, needed, result)

  left = pieces_left(pieces, needed)
  proof spoiled_are_spent(machine, needed)
  var batches = List<Batch>()
  for at, place in machine.places {
    invariant every batch in batches { is_batch(machine, needed, batch) }
    invariant every piece in left {
      if machine.places[..at].any(done => done.address == piece.address) {
        any batch in batches { batch.place.address == piece.address }
      }
    }

    here = left.filter(piece => piece.address == place.address)
    if here.is_empty() { continue }
    batches.push(batch_for(machine, pieces, needed, place, here))
  }

  batches
}

fn pieces_left(pieces: [Instance], needed: [Step]) -> List<Instance> {
  proved require every step in needed { step.leftovers.is_empty() }
  claim every piece: Instance {
    result.has(piece) == (pieces.has(piece) and is_leftover(needed, piece))
  }

  var taken = Set<Instance>(), spoiled = Set<Instance>()
  for at, step in needed {
    invariant every piece: Instance { taken.has(piece) == needs_off(needed[..at], piece) }
    invariant every piece: Instance { spoiled.has(piece) == is_spoiled(needed[..at], piece) }

    taken.extend(step.pieces)
    spoiled.extend(step.spoils)
  }

  pieces.filter(piece => spoiled.has(piece) and not taken.has(piece))
}

fn batch_for(
  machine: Machine,
  pieces: [Instance],
  needed: [Step],
  place: Place,
  left: [Instance],
) -> Batch {
  proved require are_all(machine, pieces) and machine.has_place(place)
  proved require every seal in left { is_single_use(machine, seal) }
  proved require every seal: Instance {
    left.has(seal) == (seal.address == place.address and is_leftover(needed, seal))
  }

  claim result.place.address == place.address and is_batch(machine, needed, result)

  var leftovers = List<Leftover>()
  for at, piece in left {
    invariant every seal: Instance {
      (any done in leftovers { done.piece == seal }) == left[..at].has(seal)
    }

    leftovers.push(leftover(machine, pieces, piece))
  }

  Batch { place, leftovers }
}

fn leftover(machine: Machine, pieces: [Instance], piece: Instance) -> Leftover {
  proved require are_all(machine, pieces) and is_in(machine, piece)
  claim result.piece == piece and result.lists_what_keeps_it_on(machine)

  units = obstacles(machine.teardown.links, machine.teardown.stacks, piece.address)
  prove every unit in pieces {
    is_in_the_way(machine, unit, piece) == (units.has(unit.address) and is_near(piece, unit))
  } by {
    obstacle_is_in_the_way(machine, unit, piece)
  }

  in_the_way = pieces.filter(unit => units.has(unit.address) and is_near(piece, unit))
  Leftover { piece, in_the_way, seals: seals_on(machine, pieces, piece) }
}

fn seals_on(machine: Machine, pieces: [Instance], piece: Instance) -> List<Instance> {
  proved require are_all(machine, pieces)
  claim every seal: Instance {
    result.has(seal) == (is_single_use(machine, seal) and pulls_from(machine, piece, seal))
  }

  parted = seals_parted_by(machine, piece.address).keys()
  near = pieces.filter(seal => parted.has(seal.address) and piece.is_inside(seal.parent()))
  single_use_among(machine, near)
}

// Of an obstacle's copies, only the one round a piece is in its way, or else those beside it.
fn is_near(piece: Instance, unit: Instance) -> Bool {
  if is_inside(piece.address, unit.address) { return piece.is_inside(unit) }
  piece.is_inside(unit.parent())
}

fn leftovers_at(
  machine: Machine,
  needed: [Step],
  batches: [Batch],
  address: Address,
) -> List<Leftover> {
  proved require are_batches(machine, needed, batches)
  claim are_leftovers_at(machine, needed, address, result)

  batches.first_where(batch => batch.place.address == address)?.leftovers else []
}

// Returns a step with those of its place's `leftovers` that can come off now.
fn Progress.completed(
  self,
  machine: Machine,
  pieces: [Instance],
  needed: [Step],
  step: Step,
  leftovers: [Leftover],
) -> Step {
  proved require are_all(machine, pieces)
    and @matches_its_steps(machine)
    and machine.has_place(step.place)
  proved require are_leftovers_at(machine, needed, step.place.address, leftovers)
  claim completes(machine, needed, @steps, step, result)

  with_leftovers(machine, step, @free_among(machine, pieces, leftovers, step.spoils))
}

fn with_leftovers(machine: Machine, step: Step, leftovers: List<Instance>) -> Step {
  proved require machine.has_place(step.place)
  claim identical(result, Step { ..step, pieces: result.pieces, leftovers })
  claim result.pieces.size <= step.place.count and result.pieces.all_distinct(piece => piece)
  claim every piece: Instance {
    is_copy = piece.address == step.place.address and is_in(machine, piece)
    result.pieces.has(piece) == (is_copy and (step.pieces.has(piece) or leftovers.has(piece)))
  }

  copies = instances_at(machine, step.place.address)
  Step {
    ..step,
    pieces: copies.filter(piece => step.pieces.has(piece) or leftovers.has(piece)),
    leftovers,
  }
}

fn Progress.free_among(
  self,
  machine: Machine,
  pieces: [Instance],
  leftovers: [Leftover],
  spoils: [Instance],
) -> List<Instance> {
  proved require are_all(machine, pieces) and @matches_its_steps(machine)
  proved require every left in leftovers { left.lists_what_keeps_it_on(machine) }
  claim every seal: Instance {
    result.has(seal)
      == (is_free(machine, @steps, spoils, seal) and any left in leftovers { left.piece == seal })
  }

  var free = List<Instance>()
  for left in leftovers {
    if @frees(machine, pieces, left, spoils) { free.push(copy left.piece) }
  }

  free
}

fn Progress.add(edit self, machine: Machine, step: Step) {
  proved require @matches_its_steps(machine) and lists_what_it_spoils(machine, step, @steps)
  claim @matches_its_steps(machine) and identical(@steps, (old @steps) + [step])

  @off.extend(step.pieces)
  @spent.extend(step.pieces.filter(piece => not step.leftovers.has(piece)))
  @spent.extend(step.spoils)
  @steps.push(step)
}

// A place has only one step, so that waits until the last of its copies has been spoiled.
fn Progress.is_ready_for(
  self,
  machine: Machine,
  pieces: [Instance],
  needed: [Step],
  batch: Batch,
) -> Bool {
  proved require are_all(machine, pieces) and @matches_its_steps(machine)
  proved require is_waiting(machine, needed, batch)
  claim result == is_due(machine, needed, @steps, batch.place.address)

  batch.leftovers.all(left => @spent.has(left.piece))
    and batch.leftovers.any(left => @frees(machine, pieces, left, []))
    and not @steps.any(step => is_within(step.place.address, batch.place.address))
}

// `spoils` has the seals that the leftover's step spoils anyway.
fn Progress.frees(
  self,
  machine: Machine,
  pieces: [Instance],
  left: Leftover,
  spoils: [Instance],
) -> Bool {
  proved require are_all(machine, pieces)
    and @matches_its_steps(machine)
    and left.lists_what_keeps_it_on(machine)
  claim result == is_free(machine, @steps, spoils, left.piece)

  left.seals.all(seal => @spent.has(seal) or spoils.has(seal))
    and left.in_the_way.all(unit => @has_cleared(machine, pieces, unit, left.piece.address))
}

// A subassembly that has come off a part at a time is out of the way too. If the `seal` is all
// that's left of it, then taking that off is lifting it out.
fn Progress.has_cleared(
  self,
  machine: Machine,
  pieces: [Instance],
  unit: Instance,
  seal: Address,
) -> Bool {
  proved require are_all(machine, pieces) and @matches_its_steps(machine) and is_in(machine, unit)
  claim result == is_cleared(machine, @steps, unit, seal)

  if @off.has(unit) { return true }
  if machine.place(unit.address).item.slots.is_empty() { return false }
  pieces.all(part => {
    not part.is_inside(unit)
      or not machine.place(part.address).item.slots.is_empty()
      or is_within(part.address, seal)
      or has_left(@off, part, unit)
  })
}

// Whether a part has come out of a unit, by itself or in a smaller subassembly.
fn has_left(off: Set<Instance>, part: Instance, unit: Instance) -> Bool {
  proved require part.is_inside(unit)
  claim result == any lump in off { part.is_within(lump) and lump.is_inside(unit) }

  for depth in unit.address.size..part.address.size {
    if off.has(part.outer(depth + 1)) { return true }
  }

  false
}
