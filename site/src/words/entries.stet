// How the entries in the list of what's being replaced are put into words.
import ../rules/instance { Choice, Instance }
import ../rules/job { Job }
import ../rules/machine { Machine }
import ./phrases { counted, in_words, whereabouts }

// As in "Foot 2 of 4", or just "Stand".
fn numbered(machine: Machine, piece: Instance) -> Text {
  place = machine.place(piece.address)
  if place.slot.quantity == 1 { return place.name() }
  "{place.name()} {piece.number() + 1} of {place.slot.quantity}"
}

pub fn entry_name(machine: Machine, entry: Choice) -> Text {
  place = machine.place(entry.instance.address)
  match entry.scope {
    :one_copy => numbered(machine, entry.instance)
    :all_copies => counted(place.count, place.name())
  }
}

// As in "Desk fan › Stand › Foot 2 of 4".
pub fn entry_whereabouts(machine: Machine, entry: Choice) -> Text {
  piece = entry.instance
  if entry.scope == :all_copies { return whereabouts(machine, piece.address) }
  piece.enclosing().map(outer => numbered(machine, outer)).join(" › ")
}

pub fn entry_in_full(machine: Machine, entry: Choice) -> Text {
  "{entry_name(machine, entry)} in {entry_whereabouts(machine, entry)}"
}

// Marks an entry whose copies, or some of them, are inside others that are replaced whole.
pub fn comes_with(machine: Machine, job: Job, entry: Choice) -> Text? {
  pieces = entry.instances(machine)
  carried = pieces.filter(piece => not job.replaced.has(piece))
  if carried.is_empty() { return none }
  wholes = job.replaced.filter(whole => carried.any(piece => piece.is_inside(whole)))
  names = in_words(Set.of(wholes.map(whole => numbered(machine, whole))).keys())
  if carried.size == pieces.size { return "Comes with {names}" }
  "{carried.size.with_noun("comes", "come")} with {names}"
}

// `machine` is the one that still had these entries.
pub fn dropped_entries(machine: Machine, entries: [Choice]) -> Text {
  left_the_job(entries.map(entry => entry_in_full(machine, entry)))
}

pub fn left_the_job(names: [Text]) -> Text {
  if names.size == 1 {
    return "{names[0]} has left the job, since the machine doesn't have it."
  }

  "{in_words(names)} have left the job, since the machine doesn't have them."
}
