// Makes changes to the machine that's on the bench, unless they'd leave it making no sense.
import widgets/toasts
import ../rules/address { parent_of }
import ../rules/design { Design, Item, Name, Seat, Slot }
import ../rules/editing { Addition, with_item, with_member, with_slot, without }
import ../rules/machine { Machine }
import ../rules/shape { Offset }
import ../samples/samples { Sample }
import ../scene/drawn_parts { item_bounds }
import ../words/deletion { deletion_warning }
import ./framing
import ./history
import ./walk
import ./workshop

// Returns false, and says why, if the design is refused.
pub fn adopt(design: Design) -> ignorable Bool {
  machine = checked(design) else return false
  walk.end()
  history.save_change(workshop.sample, machine)
}

// This keeps the machine's edition, so a listed part stays listed under its new name.
fn adopt_renaming(design: Design) {
  machine = checked(design) else return
  walk.end()
  history.save_renaming(workshop.sample, machine)
}

fn checked(design: Design) -> Machine? {
  Machine(design) catch flaw {
    toasts.show("Nothing was changed. {flaw.explain()}", kind: :error, duration: 12s)
    return none
  }
}

pub fn change_item(change: fn(edit Item)) {
  adopt(with_item(workshop.machine, workshop.target, change))
}

pub fn change_slot(change: fn(edit Slot)) {
  adopt(with_slot(workshop.machine, workshop.target, change))
}

// These two are the only changes of name that a listed part outlasts.
pub fn rename_item(name: Name) {
  adopt_renaming(with_item(workshop.machine, workshop.target, it => it.name = name))
}

pub fn rename_place(label: Str) {
  adopt_renaming(with_slot(workshop.machine, workshop.target, it => it.label = label))
}

// A move only shows in the assembled machine.
pub fn change_seat(change: fn(edit Seat)) {
  change_slot(slot => change(edit slot.seat))
  framing.set_spread(0)
}

// The new member goes on the end of the chosen assembly, and is then chosen itself.
pub fn add_member(addition: Addition) {
  end = Offset.of(item_bounds(workshop.machine, workshop.target).high.x.round()) else 0
  (design, address) = with_member(workshop.machine, workshop.target, addition, end)
  if not adopt(design) { return }
  workshop.choose(address)
  Window.focus("item-name")
}

// `design` is the machine as the deletion left it.
data Warning { text: Text, design: Design }

// Each machine has its own, as it has its own Undo.
var warnings = Map<Sample, Warning>()

pub fn delete_chosen() {
  (before, place) = (copy workshop.machine, copy workshop.target)
  if not adopt(without(before, place)) { return }
  warning = deletion_warning(before, workshop.machine, place.address)
  workshop.choose(parent_of(place.address))
  news = "{place.name()} was deleted."
  if warning is some(words) {
    @warnings[workshop.sample] = Warning { text: "{news} {words}", design: workshop.machine.design }
  } else {
    toasts.show(offering_undo(news))
  }
}

fn offering_undo(text: Str) -> Text {
  if history.can_undo(workshop.sample) { "{text} Undo brings it back." } else { text }
}

// Only a toast with a button can be taken back, which a restart does.
task show_warning {
  restart on workshop.sample, workshop.machine.design, history.can_undo(workshop.sample)

  warning = @warnings.get(workshop.sample) else return
  if warning.design == workshop.machine.design {
    _ = await toasts.show_with_button(
      offering_undo(warning.text),
      "OK",
      kind: :warning,
      duration: 0s,
    )
  }

  _ = @warnings.swap_remove(workshop.sample)
}

pub fn undo() {
  walk.end()
  history.step_back(workshop.sample)
}

pub fn redo() {
  walk.end()
  history.step_forward(workshop.sample)
}
