// The machines as a person has edited them, which are kept in the browser.
import json { Json }
import storage
import extra/undo
import widgets/toasts
import ../rules/design { Design }
import ../rules/edition { Edition, first_edition }
import ../rules/machine { Machine }
import ../samples/samples { Sample }

// What was saved for a machine that can't be read, as a file. `label` is its tab's.
pub data Unreadable { label: Text, contents: Text }

// The designs are keyed by their sample's name. One that hasn't been changed is left out.
// The next save drops those that are `unreadable`, and the slot then keeps the text that had them
// under "machines.replaced".
// The `editions` are keyed likewise, and are kept for a machine that's been restored too.
data Saved {
  designs: Map<Text, Design> = Map(),
  editions: Map<Text, Edition> = Map(),
  unreadable: List<Unreadable> = [],
}

Saved is Json { skip unreadable }

// Each machine is read as if it had been saved alone, so that a fault in one spares the others.
fn read_saved(text: Str) -> Saved? {
  unread = json.try_decode<Unread>(text)
    else return Saved { unreadable: [Unreadable { label: "all machines", contents: text }] }

  var found = Saved { editions: unread.editions }
  for name, written in unread.designs {
    match read_whole(json.encode(Unread { designs: Map.of_pairs([(name, written)]) })) {
      some(alone) => found.designs[name] = alone.designs[name]
      none => {
        _ = found.editions.swap_remove(name)
        found.unreadable.push(Unreadable {
          label: Sample.from_name(name)?.label else name,
          contents: json.pretty(written.text()),
        })
      }
    }
  }

  found
}

data Unread { designs: Map<Text, json.RawJson> = Map(), editions: Map<Text, Edition> = Map() }
Unread is Json

fn read_whole(text: Str) -> Saved? {
  found = try json.try_decode<Saved>(text)
  for _, design in found.designs {
    _ = Machine(design) catch _ { return none }
  }

  found
}

data Version { design: Design, edition: Edition }

var histories = Map<Sample, undo.History<Version>>()

// If another tab has saved, an undo here would erase its work.
live saved =
  storage.slot("machines", Saved {}, from_text: read_saved, on.outside_change: @histories.clear())

pub live unreadable = @saved.value.unreadable

// The unreadable machines that a save has dropped. Earlier versions of the page left text that they
// couldn't read at all under "machines.unread".
pub var set_aside = List<Unreadable>()

task find_set_aside {
  restart on @unreadable

  texts = ["machines.replaced", "machines.unread"].filter_map(key => Storage.get(:local, key))
  @set_aside = texts.filter_map(text => read_saved(text)).flat_map(found => found.unreadable)
}

pub fn design_of(sample: Sample) -> Design {
  @saved.value.designs.get(sample.name) else sample.design()
}

pub fn saved_edition(sample: Sample) -> Edition? { @saved.value.editions.get(sample.name) }

pub fn is_edited(sample: Sample) -> Bool { @saved.value.designs.has(sample.name) }
pub fn can_undo(sample: Sample) -> Bool { @histories.get(sample)?.can_undo() else false }
pub fn can_redo(sample: Sample) -> Bool { @histories.get(sample)?.can_redo() else false }

// These two take a Machine so that only a design that has been checked can be saved.
// rules/edition.stet says why they differ.
pub fn save(sample: Sample, machine: Machine) -> Bool {
  with_history(sample, (history, version) => {
    edition = if machine.design == version.design { version.edition } else { Random.below(1 << 50) }
    history.change(edit version, it => it = Version { design: machine.design, edition })
  })
}

pub fn save_renaming(sample: Sample, machine: Machine) {
  with_history(sample, (history, version) => {
    history.change(edit version, it => it.design = machine.design)
  })
}

pub fn step_back(sample: Sample) {
  with_history(sample, (history, version) => _ = history.undo(edit version))
}

pub fn step_forward(sample: Sample) {
  with_history(sample, (history, version) => _ = history.redo(edit version))
}

// Returns false, and says why, if another tab has changed the machine without this one hearing.
fn with_history(
  sample: Sample,
  change: fn(edit undo.History<Version>, edit Version),
) -> ignorable Bool {
  shown: Design? = copy @saved.value.designs.get(sample.name)
  var version = Version {
    design: design_of(sample),
    edition: saved_edition(sample) else first_edition,
  }

  var history = @histories.swap_remove(sample) else undo.History<Version>.new(max_steps: 100)
  change(edit history, edit version)

  is_changed = version.design != design_of(sample)
  is_original = version.design == sample.design()
  is_made = @saved.change(it => {
    if it.designs.get(sample.name) != shown { return false }
    it.unreadable.clear()
    if is_changed { it.editions[sample.name] = version.edition }
    if is_original {
      _ = it.designs.swap_remove(sample.name)
    } else {
      it.designs[sample.name] = copy version.design
    }

    true
  })

  if is_made {
    @histories[sample] = history
  } else {
    toasts.show(
      "Nothing was changed, since another tab had changed this machine. Check it, and try again.",
      kind: :error,
      duration: 12s,
    )
  }

  is_made
}
