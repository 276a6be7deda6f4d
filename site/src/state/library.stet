// The machines as a person has edited them, which are kept in the browser.
import json { Json }
import storage
import widgets/toasts
import ../rules/design { Design }
import ../rules/edition { Edition, first_edition }
import ../rules/machine { Machine }
import ../samples/samples { Sample }
import ./history
import ./rescue { RescueFile }

// The designs are keyed by their sample's name. One that hasn't been changed is left out.
// The `editions` are keyed likewise, and are kept for a machine that's been restored too.
// `unreadable` has what was in the saved text but couldn't be read, which the next save drops.
data Saved {
  designs: Map<Text, Design> = Map(),
  editions: Map<Text, Edition> = Map(),
  unreadable: List<RescueFile> = [],
}

Saved is Json { skip unreadable }

// Decoding the text as a Saved also has the compiler check that type against saved/.
fn read_saved(text: Str) -> Saved? {
  whole = json.try_decode<Saved>(text) else return salvage(text)
  if whole.designs.all((_, design) => is_sound(design)) { whole } else { salvage(text) }
}

fn is_sound(design: Design) -> Bool {
  _ = Machine(design) catch _ { return false }
  true
}

// The saved text split into machines, each of which is still JSON.
data RawSaved { designs: Map<Text, json.RawJson> = Map(), editions: Map<Text, Edition> = Map() }
RawSaved is Json

// Reads each machine by itself, so that a fault in one spares the others.
fn salvage(text: Str) -> Saved {
  raw = json.try_decode<RawSaved>(text)
    else return Saved { unreadable: [rescue.file_for_all(text)] }

  var found = Saved { editions: raw.editions }
  for name, written in raw.designs {
    if json.try_decode<Design>(written.text()) is some(design) and is_sound(design) {
      found.designs[name] = design
    } else {
      _ = found.editions.swap_remove(name)
      found.unreadable.push(rescue.file_for_machine(name, written.text()))
    }
  }

  found
}

// If another tab has saved, an undo here would erase its work.
live saved =
  storage.slot("machines", Saved {}, from_text: read_saved, on.outside_change: history.forget_all())

pub live unreadable = @saved.value.unreadable

pub fn unreadable_in(text: Str) -> List<RescueFile> { read_saved(text)?.unreadable else [] }

pub fn design_of(sample: Sample) -> Design {
  @saved.value.designs.get(sample.name) else sample.design()
}

pub fn saved_edition(sample: Sample) -> Edition? { @saved.value.editions.get(sample.name) }

pub fn is_edited(sample: Sample) -> Bool { @saved.value.designs.has(sample.name) }

// All that's saved for one machine.
pub data Version { design: Design, edition: Edition }

pub fn version_of(sample: Sample) -> Version {
  Version { design: design_of(sample), edition: saved_edition(sample) else first_edition }
}

// Returns false, and says why, if another tab has changed the machine without this one hearing.
// Only history.stet should call this, since it sees that a design is checked and can be undone.
pub fn save(sample: Sample, version: Version) -> Bool {
  shown: Design? = copy @saved.value.designs.get(sample.name)
  is_changed = version.design != design_of(sample)
  is_saved = @saved.change(latest => {
    if latest.designs.get(sample.name) != shown { return false }
    latest.unreadable.clear()
    if is_changed { latest.editions[sample.name] = version.edition }
    latest.set_design(sample, version.design)
    true
  })

  if not is_saved { warn_of_other_tab() }
  is_saved
}

fn Saved.set_design(edit self, sample: Sample, design: Design) {
  if design == sample.design() {
    _ = @designs.swap_remove(sample.name)
  } else {
    @designs[sample.name] = copy design
  }
}

fn warn_of_other_tab() {
  toasts.show(
    "Nothing was changed, since another tab had changed this machine. Check it, and try again.",
    kind: :error,
    duration: 12s,
  )
}
