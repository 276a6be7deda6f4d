// Makes changes to the machine that's on the bench, unless they'd leave it making no sense.
import widgets/toasts
import ../rules/design { Design, Item, Slot }
import ../rules/editing { with_item, with_slot }
import ../rules/machine { Machine }
import ./library
import ./workshop

// Returns false, and says why, if the design is refused.
pub fn adopt(design: Design) -> ignorable Bool {
  machine = Machine(design) catch flaw {
    toasts.show("Nothing was changed. {flaw.explain()}", kind: :error, duration: 12s)
    return false
  }

  workshop.end_walk()
  library.save(workshop.sample, machine)
  true
}

pub fn change_item(change: fn(edit Item)) {
  adopt(with_item(workshop.machine, workshop.target, change))
}

pub fn change_slot(change: fn(edit Slot)) {
  adopt(with_slot(workshop.machine, workshop.target, change))
}

pub fn undo() {
  workshop.end_walk()
  library.step_back(workshop.sample)
}

pub fn redo() {
  workshop.end_walk()
  library.step_forward(workshop.sample)
}
