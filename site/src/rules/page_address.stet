// The chosen part and the list of what's being replaced, as the page's address carries them. An
// entry is written as in "0.2.0/stand/foot/pad" or "all/casing-bolt", and "//" goes between two,
// since no id has a slash.
import ./address { read_address, write_address }
import ./instance { Choice, Instance }
import ./job_list { JobList, is_same_part }
import ./machine { Machine }
import ./places { Place }

// This gives "all", or a number for each id in the part's address, as in "0.2.1".
pub fn write_copies(choice: Choice) -> Text {
  match choice.scope {
    :all_copies => "all"
    :one_copy => choice.instance.copies.map(number => "{number}").join(".")
  }
}

// This reads what `write_copies` wrote, and takes a missing or garbled number for the first copy.
// It forgives anything because the page always has a chosen part to show, so one that's near the
// mark is better than none. The machine may not have it, which is left to `nearest_in`.
pub fn read_choice(part: Str, copies: Str) -> Choice {
  address = read_address(part)
  numbers = copies.split('.').list().map(number => number.parse_digits(10) else 0)
  Choice {
    instance: Instance {
      address,
      copies: List.filled_by(address.size, at => numbers.get(at) else 0),
    },
    scope: if copies == "all" { :all_copies } else { :one_copy },
  }
}

// Any part can be renamed, and the editor gives the same few ids to everyone's new parts. So unless
// the `original` machine has this very part there, it's known by its name too, as in "0:Gear/part".
// If it's bought by another name, that follows "~~".
fn mark(place: Place, original: Machine) -> Text {
  if original.has(place.address) and is_same_part(original.place(place.address), place) {
    return ""
  }

  if place.name() == place.item.name { return ":{escape(place.name())}" }
  ":{escape(place.name())}~~{escape(place.item.name)}"
}

// A slash would end the name. These are the escapes of a JSON Pointer, so no two names get mixed
// up.
fn escape(name: Str) -> Text { name.replace("~", "~0").replace("/", "~1") }
fn unescape(written: Str) -> Text { written.replace("~1", "/").replace("~0", "~") }

fn write_entry(entry: Choice, machine: Machine, original: Machine) -> Text {
  address = entry.instance.address
  "{write_copies(entry)}{mark(machine.place(address), original)}/{write_address(address)}"
}

pub fn write_list(list: JobList, original: Machine) -> Text {
  list.entries.map(entry => write_entry(entry, list.machine, original)).join("//")
}

// It also returns a name for each entry that the machine doesn't have.
pub fn read_list(text: Str, machine: Machine, original: Machine) -> (JobList, List<Text>) {
  var list = JobList(machine), lost = List<Text>()
  for written in text.split_text("//") {
    if written.is_empty() { continue }
    match read_entry(written, machine, original) {
      some(entry) => list.add(entry)
      none => lost.push_unique(name_of_lost(written, machine, original))
    }
  }

  (list, lost)
}

// This refuses what `read_choice` forgives. An entry can be dropped with a message, whereas a guess
// could send someone to buy the wrong part.
fn read_entry(written: Str, machine: Machine, original: Machine) -> Choice? {
  // Only what would be written just so is read, so no entry is taken for a nearby part or copy.
  claim if result is some(entry) {
    entry.instance.exists_in(machine) and write_entry(entry, machine, original) == written
  }

  (head, rest) = written.cut('/')
  entry = read_choice(try rest, head.cut(':').0)
  if entry.instance.address.is_empty() or not entry.instance.exists_in(machine) { return none }
  if write_entry(entry, machine, original) == written { entry } else { none }
}

fn name_of_lost(written: Str, machine: Machine, original: Machine) -> Text {
  (head, rest) = written.cut('/')
  (address, (copies, names)) = (read_address(rest else ""), head.cut(':'))
  name = match names?.cut_text("~~") {
    some((listed, some(bought))) => "{unescape(listed)} ({unescape(bought)})"
    some((only, none)) => unescape(only)
    none if address.is_empty() or not original.has(address) => return "“{rest else written}”"
    none => original.place(address).name()
  }

  has_part = machine.has(address) and head == "{copies}{mark(machine.place(address), original)}"
  if has_part { "{name} (the copy in the address)" } else { name }
}
