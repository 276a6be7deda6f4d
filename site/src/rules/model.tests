// Compares generated machines with a slow model, which lays out every physical piece and counts
// them. It's written from README.md, and shares nothing with the planner or its claims.
import ../words/deletion { deletion_warning }
import ../words/steps { instruction, purpose, which_copies }
import ../words/totals { arithmetic }
import ./address { read_address }
import ./design { Bond, Design, Exit, Item, Seat, Tie }
import ./drafting { assembly, slot }
import ./editing { without }
import ./flaw { Flaw }
import ./instance { Choice, Instance, Scope }
import ./job { Job, plan_job }
import ./machine { Machine }
import ./places { Place }
import ./refit { put_back }
import ./shopping { shopping_list }

// An assembly only holds the kinds that come after it.
type Kind = machine | outer | inner | bolt | ring
type Few = Int where 1 <= it <= 3
data Member { parent: u8, kind: u8, quantity: Few }
data Knot { holder: u8, bond: Bond, held: u8 }
data Row { parent: u8, member: u8, exit: Exit }

// A path is written as in "motor/rotor/", so whatever is in a unit starts with that unit's path.
// `chosen` has the copy that a job on one would choose, for each id in the path, and `is_in_chosen`
// says that the piece is in that copy of each assembly round it. `copies` has the piece's own.
data Piece {
  path: Text,
  item: Text,
  number: Int = 0,
  copies: List<Int> = [],
  chosen: List<Int> = [],
  is_in_chosen: Bool = true,
  is_stacked: Bool = false,
  is_single_use: Bool = false,
  has_members: Bool = true,
}

data Hold { from: Text, bond: Bond, to: Text }
data Model { pieces: List<Piece> = [], holds: List<Hold> = [] }

fn Piece.chosen_number(self) -> Int { @chosen.last() else 0 }
fn Piece.is_chosen(self) -> Bool { @is_in_chosen and @number == @chosen_number() }

// `picks` decides which copy is chosen at each level.
fn model_of(design: Design, picks: [u8] = []) -> Model {
  var model = Model {}
  model.lay_out(design, picks, Piece { path: "", item: "machine" })
  model
}

fn Model.lay_out(edit self, design: Design, picks: [u8], piece: Piece) {
  @pieces.push(piece)
  is_in_chosen = piece.is_chosen()
  for member in design.items[piece.item].slots {
    path = "{piece.path}{member.id}/"
    for tie in member.ties {
      to = piece.path + tie.to.map(id => "{id}/").join("")
      @holds.push_unique(Hold { from: path, bond: tie.bond, to })
    }

    chosen = piece.chosen + [Int(picks.get(piece.chosen.size) else 0) % member.quantity]
    is_stacked = member.quantity > 1 and member.seat.pitch != 0.0 and member.seat.exit != :outward
    for number in 0..member.quantity {
      copies = piece.copies + [number]
      inner = Piece {
        path,
        item: member.item,
        number,
        copies,
        chosen,
        is_in_chosen,
        is_stacked,
        is_single_use: design.items[member.item].is_single_use,
        has_members: not design.items[member.item].slots.is_empty(),
      }

      @lay_out(design, picks, inner)
    }
  }
}

// One piece from each place, apart from the whole machine.
fn Model.targets(self) -> List<Piece> { @pieces[1..].filter(piece => piece.is_chosen()) }

fn Hold.is_pulled_by(self, unit: Str) -> Bool {
  (unit.starts_with(@to) or @to.starts_with(unit)) and not @from.starts_with(unit)
}

fn Model.in_the_way(self, unit: Str) -> List<Text> {
  stacks = @pieces.filter(piece => piece.is_stacked and unit.starts_with(piece.path))
  var found = stacks.map(stack => stack.path).filter(path => path != unit)
  for hold in @holds {
    if not hold.is_pulled_by(unit) or hold.bond == :seals { continue }
    if hold.bond != :hides { found.push(copy hold.from) }
    depth = read_address(if hold.bond == :hides { hold.from } else { hold.to }).size
    lifted = read_address(hold.to)[..depth].map(id => "{id}/").join("")
    if unit.starts_with(lifted) and unit != lifted { found.push(lifted) }
  }

  found
}

// All that `unit` waits for, directly or not. In a jam, that has the unit itself.
fn Model.all_before(self, unit: Str) -> List<Text> {
  var found = List<Text>(), left = @in_the_way(unit)
  while left.pop() is some(next) {
    if found.has(next) { continue }
    left.append(@in_the_way(next))
    found.push(next)
  }

  found
}

// The `seals` are knots whose holders are picked from the single-use parts.
fn design_from(
  members: [Member],
  knots: [Knot],
  rows: [Row],
  is_inner_single_use: Bool,
  seals: [Knot] = [],
) -> Design {
  var design = Design {
    items: Map.of_pairs([
      ("machine", assembly("Machine", [slot("outer", quantity: 2), slot("ring")])),
      ("outer", assembly("Outer", [slot("bolt"), slot("inner", quantity: 2)], tools: ["Hoist"])),
      ("inner", assembly("Inner", [slot("ring", quantity: 2), slot("bolt")])),
      ("bolt", Item { name: "Bolt", role: :fastener, tools: ["Wrench", "Pick"] }),
      ("ring", Item { name: "Ring", role: :seal, is_single_use: true, tools: ["Pick"] }),
    ]),
  }

  design.items["inner"].is_single_use = is_inner_single_use
  for at, member in members.first_items(4) {
    parent = Int(member.parent) % 3
    kind = Kind.all[parent + 1 + member.kind % (4 - parent)]
    added = slot("{at}", item: kind.name, label: "Extra {at}", quantity: member.quantity)
    design.items[Kind.all[parent].name].slots.push(added)
  }

  for row in rows.first_items(5) {
    edit slots = design.items[Kind.all[row.parent % 3].name].slots
    slots[row.member % slots.size].seat = Seat { pitch: 5, exit: row.exit }
  }

  targets = model_of(design).targets()
  single_use = targets.filter(piece => piece.is_single_use)
  ties = knots.first_items(10).map(knot => (targets[knot.holder % targets.size].path, knot))
    + seals.first_items(10).map(knot => (single_use[knot.holder % single_use.size].path, knot))
  for (from, knot) in ties {
    id = read_address(from).last() else panic("only the whole machine has no id")
    parent = from[..from.size - id.size - 1]
    near = targets.filter(
      piece => piece.path.starts_with(parent)
        and piece.path != parent
        and not piece.path.starts_with(from)
    )
    to = read_address(near[knot.held % near.size].path[parent.size..])
    owner = targets.first_where(piece => piece.path == parent)?.item else "machine"
    for edit holder in design.items[owner].slots {
      if holder.id == id { holder.ties.push(Tie { bond: knot.bond, to }) }
    }
  }

  design
}

fn path_of(place: Place) -> Text { place.address.map(id => "{id}/").join("") }

fn check_job(machine: Machine, model: Model, target: Piece, scope: Scope) {
  address = read_address(target.path)
  choice = Choice { instance: Instance { address, copies: target.chosen }, scope }
  job = plan_job(machine, choice.instances(machine))
  units = job.steps.filter(step => step.is_needed()).map(step => path_of(step.place))
  expect units.sorted() == (model.all_before(target.path) + [target.path]).sorted()

  reached = model.pieces.filter(piece => scope == :all_copies or piece.is_in_chosen)
  removed = reached.filter(piece => {
    is_spared = scope == :one_copy and target.path.starts_with(piece.path) and not piece.is_chosen()
    units.has(piece.path) and not is_spared
  })

  covers = reached.filter(piece => {
    is_over = piece.is_stacked and piece.number < piece.chosen_number()
    is_over and units.has(piece.path) and not removed.has(piece)
  })

  spoiled = check_steps(model, job, removed + covers)
    .filter(piece => not removed.has(piece) and not covers.has(piece))
  for at, step in job.steps {
    unit = path_of(step.place)
    position = units.find(unit) else continue
    expect model.in_the_way(unit).all(earlier => units[..position].has(earlier))
    over = if spoiled.any(piece => piece.path == unit) {
      0
    } else {
      covers.count(piece => piece.path == unit)
    }

    count = (removed + covers + spoiled).count(piece => piece.path == unit) - over
    expect step.pieces.size == count + over

    is_opened = target.path.starts_with(unit) and unit != target.path
    after = if over == 0 { "" } else { ", after the {over} stacked over it" }
    expect instruction(job, step).contains("stacked") == (over > 0)
    expect instruction(job, step).ends_with(after)
    which = if spoiled.any(piece => piece.path == unit) { " 1 of them" } else { "" }
    expect instruction(job, step).ends_with("to open{which}{after}") == is_opened
    expect instruction(job, step).contains("{count} × ") == (count > 1)
    expect purpose(machine, job, at).contains("at the bench") == is_opened

    is_stacked = model.pieces.any(piece => piece.path == unit and piece.is_stacked)
    expect purpose(machine, job, at).contains("in a stack") == (is_opened and is_stacked)
  }

  used = reached.filter(piece => {
    is_single_use = machine.design.items[piece.item].is_single_use
    is_spoiled = model.holds.any(
      hold => hold.bond == :seals
        and hold.from == piece.path
        and units.any(unit => hold.is_pulled_by(unit))
    )
    if is_single_use {
      is_spoiled or removed.has(piece) or covers.has(piece)
    } else {
      piece.path == target.path and removed.has(piece)
    }
  })

  list = shopping_list(machine, job)
  expect list[0].item == target.item
  expect list.map(line => (line.item, line.count)).sorted()
    == used.group_by(piece => piece.item).map((item, pieces) => (item, Int(pieces.size))).sorted()
}

test "a machine is refused only when it's at fault, and its jobs are the model's" (
  members: List<Member>,
  knots: List<Knot>,
  rows: List<Row>,
  picks: List<u8>,
  is_inner_single_use: Bool,
  scope: Scope,
) {
  set_time_limit(120s)
  design = design_from(members, knots, rows, is_inner_single_use)
  model = model_of(design, picks)
  if model.targets().any(piece => model.all_before(piece.path).has(piece.path)) {
    expect Machine(design) fails Flaw.jammed(_)
    return
  }

  machine = Machine(design)
  for target in model.targets() { check_job(machine, model, target, scope) }
}

fn Piece.instance(self) -> Instance { Instance { address: read_address(@path), copies: @copies } }

fn Piece.contains(self, other: Piece) -> Bool {
  other.path.starts_with(@path) and other.copies.starts_with(@copies)
}

// Whether `other` is in the same copy of this piece's assembly, given that it's in that assembly.
fn Piece.is_beside(self, other: Piece) -> Bool {
  other.copies.starts_with(@copies[..@copies.size - 1])
}

// The pieces that have to be off just before this one can come off.
fn Model.pieces_in_the_way(self, piece: Piece) -> List<Piece> {
  units = @in_the_way(piece.path)
  @pieces[1..].filter(other => {
    if other.path == piece.path {
      return other.is_stacked and other.is_beside(piece) and other.number < piece.number
    }

    is_round_it = piece.path.starts_with(other.path)
    units.has(other.path)
      and if is_round_it { other.contains(piece) } else { other.is_beside(piece) }
  })
}

// A slow way to reach some pieces is to keep taking off whatever is in the way of those so far.
fn Model.pieces_off_for(self, goals: [Piece]) -> List<Piece> {
  var found = goals.list(), at = 0
  while at < found.size {
    for other in @pieces_in_the_way(found[at]) { found.push_unique(other) }
    at += 1
  }

  found
}

fn Model.is_pulled_from(self, seal: Piece, piece: Piece) -> Bool {
  seal.is_beside(piece)
    and @holds.any(
      hold => hold.bond == :seals and hold.from == seal.path and hold.is_pulled_by(piece.path)
    )
}

fn are_same(pieces: [Instance], expected: [Piece]) -> Bool {
  pieces.size == expected.size and expected.all(piece => pieces.has(piece.instance()))
}

// The single-use pieces that are removed or spoiled by taking some pieces `off`.
fn Model.spent_by(self, off: [Piece]) -> List<Piece> {
  @pieces[1..].filter(
    seal => seal.is_single_use and off.any(piece => piece == seal or @is_pulled_from(seal, piece))
  )
}

// The parts that are still in a spoiled seal's way, once some pieces have `gone`.
fn Model.still_holding(self, seal: Piece, gone: [Piece]) -> List<Piece> {
  @pieces_in_the_way(seal).flat_map(unit => @pieces.filter(part => {
    unit.contains(part)
      and not part.has_members
      and not part.path.starts_with(seal.path)
      and not gone.any(lump => unit.contains(lump) and lump.contains(part))
  }))
}

fn Model.is_free(self, seal: Piece, gone: [Piece], spent: [Piece]) -> Bool {
  @still_holding(seal, gone).is_empty()
    and @spent_by([seal]).all(other => other == seal or spent.has(other))
}

// The pieces of each step, given those of the steps that are `needed` to reach the job's parts.
fn Model.steps_with_seals(self, needed: [List<Piece>]) -> List<List<Piece>> {
  removed = needed.flat_map(step => step)
  spoiled = @spent_by(removed).filter(seal => not removed.has(seal))
  paths = Set.of(@pieces.map(piece => piece.path)).keys()
  var steps = List<List<Piece>>()
  for at, step in needed {
    spent = @spent_by(needed[..at + 1].flat_map(done => done))
    own = spoiled.filter(seal => seal.path == step[0].path)
    steps.push(step + own.filter(seal => @is_free(seal, steps.flat_map(done => done), spent)))
    loop {
      gone = steps.flat_map(done => done)
      ready = paths.map(path => {
        copies = spoiled.filter(seal => seal.path == path)
        is_barred = removed.any(piece => piece.path == path)
          or gone.any(piece => piece.path.starts_with(path))
          or copies.any(seal => not spent.has(seal))
        copies.filter(seal => not is_barred and @is_free(seal, gone, spent))
      })

      steps.push(ready.first_where(seals => not seals.is_empty()) else break)
    }
  }

  steps
}

// Checks each step, given the pieces that are `needed` off. Returns all that come off.
fn check_steps(model: Model, job: Job, needed: [Piece]) -> List<Piece> {
  by_step = job.steps.map(step => needed.filter(piece => piece.path == path_of(step.place)))
  expected = model.steps_with_seals(by_step.filter(pieces => not pieces.is_empty()))
  expect job.steps.size == expected.size
  var gone = List<Piece>()
  for at, step in job.steps {
    moved = expected[at]
    expect are_same(step.pieces, moved)
    expect are_same(step.leftovers, moved.filter(piece => not needed.has(piece)))
    for piece in moved {
      over = model.pieces_in_the_way(piece).filter(other => other.path == piece.path)
      expect over.all(other => moved.has(other))
      expect not gone.any(earlier => piece.contains(earlier))
    }

    gone.append(moved)
  }

  expect needed.all(piece => gone.has(piece)) and model.spent_by(gone) == model.spent_by(needed)
  expect job.steps.size == Set.of(gone.map(piece => piece.path)).size
  expect Set.of(job.tools) == Set.of(job.steps.flat_map(step => step.place.item.tools))
  gone
}

test "a job on several parts is the model's, whichever is added first" (
  members: List<Member>,
  knots: List<Knot>,
  rows: List<Row>,
  picks: List<u8>,
  is_inner_single_use: Bool,
) {
  set_time_limit(120s)
  check_repair(design_from(members, knots, rows, is_inner_single_use), picks)
}

test "so is one on a machine that's full of seals" (
  members: List<Member>,
  knots: List<Knot>,
  seals: List<Knot>,
  rows: List<Row>,
  picks: List<u8>,
  is_inner_single_use: Bool,
) {
  set_time_limit(120s)
  sealing = seals.map(knot => Knot { ..knot, bond: :seals })
  check_repair(
    design_from(members, knots.first_items(4), rows, is_inner_single_use, sealing),
    picks,
  )
}

fn check_repair(design: Design, picks: [u8]) {
  machine = Machine(design) catch :jammed(_) { return }
  model = model_of(design)
  wanted = picks.first_items(8).map(pick => model.pieces[1 + pick % (model.pieces.size - 1)])
  job = plan_job(machine, wanted.map(piece => piece.instance()))
  expect job == plan_job(machine, wanted.reversed().map(piece => piece.instance()))

  goals = model.pieces.filter(
    piece => wanted.has(piece) and wanted.all(other => other == piece or not other.contains(piece))
  )
  needed = model.pieces_off_for(goals)
  removed = check_steps(model, job, needed)

  var gone = List<Piece>()
  for at, step in job.steps {
    moved = removed.filter(piece => piece.path == path_of(step.place))
    for piece in moved.filter(piece => needed.has(piece)) {
      expect model.pieces_in_the_way(piece).all(other => gone.has(other) or moved.has(other))
    }

    opened = moved.count(piece => goals.any(goal => goal != piece and piece.contains(goal)))
    reason = purpose(machine, job, at)
    expect instruction(job, step).contains("to open") == (opened > 0)
    has_spoiled = moved.any(piece => not needed.has(piece))
    expect reason.contains("Open just")
      == (0 < opened < moved.size and (goals.size > 1 or has_spoiled))
    expect reason.contains("eplace") == moved.any(piece => goals.has(piece))
      and not reason.is_empty()
    expect reason.contains("spoiled") == has_spoiled
    expect (which_copies(machine, step) is none) == (moved.size == step.place.count)
    gone.append(moved)
  }

  bought = model.pieces[1..].filter(piece => {
    is_spent = needed.any(other => other == piece or model.is_pulled_from(piece, other))
    goals.has(piece) or (is_spent and design.items[piece.item].is_single_use)
  })

  expect shopping_list(machine, job).map(line => (line.item, line.count)).sorted()
    == bought.group_by(piece => piece.item).map((item, pieces) => (item, Int(pieces.size))).sorted()

  fittings = put_back(job)
  expect are_same(fittings.flat_map(fitting => fitting.new + fitting.seals), bought)
  for fitting in fittings {
    fitted = gone.filter(piece => fitting.step.pieces.has(piece.instance()))
    gone.retain(piece => not fitted.has(piece))

    // Nothing goes back in the way of a piece that's still off.
    expect gone.all(piece => not model.pieces_in_the_way(piece).any(other => fitted.has(other)))
    expect gone.all(piece => model.still_holding(piece, gone).is_empty())
    closed = bought.filter(seal => {
      fitted.any(piece => model.is_pulled_from(seal, piece))
        and not gone.any(piece => model.is_pulled_from(seal, piece))
    })

    expect are_same(fitting.seals, closed.filter(seal => not removed.has(seal)))
  }

  expect gone == []
}

test "totals, their arithmetic and an assembly's parts agree with a count of the pieces" (
  members: List<Member>,
) {
  machine = Machine(design_from(members, [], [], false))
  model = model_of(machine.design)
  for target in model.targets() {
    count = model.pieces.count(piece => piece.item == target.item)
    expect machine.total(target.item) == count
    expect worked_out(arithmetic(machine, machine.uses_of(target.item))) == count

    copies = model.pieces.count(piece => piece.path == target.path)
    inside = model.pieces.count(
      piece => piece.item is "bolt" | "ring"
        and piece.path.starts_with(target.path)
        and piece.path != target.path
    )
    expect machine.parts_inside(read_address(target.path)) * copies == inside
  }
}

fn worked_out(sum: Str) -> Int {
  sum.split_text(" + ").list().sum(term => {
    var product = 1
    for factor in term.split_text(" × ") { product *= factor.to_int() else panic("not a number") }
    product
  })
}

const participles: List<(Bond, Text)> = [
  (:fastens, "fastened"), (:blocks, "blocked"), (:seals, "sealed"),
]

// Reads a warning's subassemblies, each with a kind of tie and a part that has let go of it.
fn losses_in(warning: Str) -> Set<(Text, Text, Text)> {
  var losses = Set<(Text, Text, Text)>()
  for sentence in warning.split_text(". ") {
    (subject, some(rest)) = sentence.cut_text(" is no longer ") else continue
    var how = ""
    for phrase in rest.split_text(" or ") {
      (first, holder) = phrase.cut_text(" by ")
      if holder is not none { how = first }
      losses.add((own_name(subject), how, own_name(holder else first)))
    }
  }

  losses
}

fn own_name(words: Str) -> Text { words.split_text(" › ").list().last() else words }

test "a deletion warns of just the subassemblies that something outside has stopped holding" (
  members: List<Member>,
  knots: List<Knot>,
) {
  set_time_limit(120s)
  machine = Machine(design_from(members, knots, [], false)) catch _ { return }
  before = model_of(machine.design)
  for deleted in machine.places[1..] {
    smaller = Machine(without(machine, deleted))
    after = model_of(smaller.design)
    var losses = Set<(Text, Text, Text)>()
    for unit in smaller.places.filter(place => place.is_assembly()) {
      for (bond, how) in participles {
        for holder in smaller.places {
          (from, path) = (path_of(holder), path_of(unit))
          is_held = [before, after].map(model => {
            model.holds.any(
              hold => hold.from == from and hold.bond == bond and hold.is_pulled_by(path)
            )
          })

          if is_held == [true, false] { losses.add((unit.name(), how, holder.name())) }
        }
      }
    }

    warning = deletion_warning(machine, smaller, deleted.address) else ""
    expect losses_in(warning) == losses
    expect losses.is_empty() or warning.ends_with("jobs may now be too short.")
  }
}
