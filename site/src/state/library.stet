// The machines as a person has edited them, which are kept in the browser.
import json { Json }
import storage
import extra/undo
import widgets/toasts
import ../rules/design { Design }
import ../rules/machine { Machine }
import ../samples/samples { Sample }

// The designs are keyed by their sample's name. One that hasn't been changed is left out.
// `is_partial` says that some couldn't be read. The next save drops those, and the slot then keeps
// the text that had them under "machines.replaced".
data Saved { designs: Map<Text, Design> = Map(), is_partial: Bool = false }
Saved is Json { skip is_partial }

// Each machine is read as if it had been saved alone, so that a fault in one spares the others.
fn read_saved(text: Str) -> Saved? {
  var found = Saved {}
  for name, written in (try json.try_decode<Unread>(text)).designs {
    match read_whole(json.encode(Unread { designs: Map.of_pairs([(name, written)]) })) {
      some(alone) => found.designs[name] = alone.designs[name]
      none => found.is_partial = true
    }
  }

  found
}

data Unread { designs: Map<Text, json.RawJson> = Map() }
Unread is Json

fn read_whole(text: Str) -> Saved? {
  found = try json.try_decode<Saved>(text)
  for _, design in found.designs {
    _ = Machine(design) catch _ { return none }
  }

  found
}

var histories = Map<Sample, undo.History<Design>>()

// If another tab has saved, an undo here would erase its work.
live saved =
  storage.slot("machines", Saved {}, from_text: read_saved, on.outside_change: @histories.clear())

pub live is_unreadable = @saved.is_unreadable or @saved.value.is_partial

pub fn design_of(sample: Sample) -> Design {
  @saved.value.designs.get(sample.name) else sample.design()
}

pub fn is_edited(sample: Sample) -> Bool { @saved.value.designs.has(sample.name) }
pub fn can_undo(sample: Sample) -> Bool { @histories.get(sample)?.can_undo() else false }
pub fn can_redo(sample: Sample) -> Bool { @histories.get(sample)?.can_redo() else false }

// This takes a Machine so that only a design that has been checked can be saved.
pub fn save(sample: Sample, machine: Machine) -> Bool {
  with_history(sample, (history, design) => history.change(edit design, it => it = machine.design))
}

pub fn step_back(sample: Sample) {
  with_history(sample, (history, design) => _ = history.undo(edit design))
}

pub fn step_forward(sample: Sample) {
  with_history(sample, (history, design) => _ = history.redo(edit design))
}

// Returns false, and says why, if another tab has changed the machine without this one hearing.
fn with_history(
  sample: Sample,
  change: fn(edit undo.History<Design>, edit Design),
) -> ignorable Bool {
  shown: Design? = copy @saved.value.designs.get(sample.name)
  var design = design_of(sample)
  var history = @histories.swap_remove(sample) else undo.History<Design>.new(max_steps: 100)
  change(edit history, edit design)

  is_original = design == sample.design()
  is_made = @saved.change(it => {
    if it.designs.get(sample.name) != shown { return false }
    it.is_partial = false
    if is_original {
      _ = it.designs.swap_remove(sample.name)
    } else {
      it.designs[sample.name] = copy design
    }

    true
  })

  if is_made {
    @histories[sample] = history
  } else {
    toasts.show(
      "Nothing was changed, since another tab had changed this machine. Check it, and try again.",
      kind: :error,
      duration: 12s,
    )
  }

  is_made
}
