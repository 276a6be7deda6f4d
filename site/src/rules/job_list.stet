// The list of what's being replaced, when a repair has several parts.
import ./edition { Edition, first_edition }
import ./instance { Choice, Instance, first_is_in, is_in }
import ./machine { Machine }
import ./places { Place }

// An entry for all of a place's copies has the first of them as its instance.
pub type JobList {
  pub readonly machine: Machine,
  pub readonly edition: Edition,
  pub readonly entries: List<Choice>,
}
  claim every entry in @entries { is_in(@machine, entry.instance) }

pub fn JobList.new(take machine: Machine) -> JobList {
  JobList { machine, edition: first_edition, entries: [] }
}

// Every copy that's listed.
pub fn JobList.instances(self) -> List<Instance> {
  claim every piece: Instance {
    result.has(piece) == (is_in(@machine, piece) and any entry in @entries { entry.names(piece) })
  }

  @entries.flat_map(entry => entry.instances(@machine))
}

// An entry for all of a place's copies takes over from those for some of them.
pub fn JobList.add(edit self, choice: Choice) {
  require choice.instance.exists_in(@machine)
  claim identical(@machine, old @machine)
  claim every piece: Instance {
    @instances().has(piece)
      == ((old @instances()).has(piece) or (is_in(@machine, piece) and choice.names(piece)))
  }

  // Adding a copy again changes nothing.
  claim if choice.instances(@machine).all(piece => (old @instances()).has(piece)) {
    @entries == old @entries
  }

  listed = Set.of(@instances())
  if choice.instances(@machine).all(piece => listed.has(piece)) { return }
  address = choice.instance.address
  match choice.scope {
    :one_copy => @entries.push(choice)
    :all_copies => {
      proof first_is_in(@machine, address)
      @entries.retain(entry => entry.instance.address != address)
      @entries.push(Choice { instance: Instance.first_at(address), scope: :all_copies })
    }
  }
}

pub fn JobList.remove(edit self, entry: Choice) { @entries.retain(other => other != entry) }

pub fn JobList.clear(edit self) { @entries.clear() }

// The list as it stands once the machine has been changed. `edition` is the one that's saved with
// it. If none is, as when the storage has been cleared, then anything may have changed.
pub fn JobList.carried_to(self, machine: Machine, edition: Edition?) -> JobList {
  claim identical(result.machine, machine) and result.edition == (edition else first_edition)

  // An entry is kept as it is, or dropped. It's never moved to another place or copy.
  claim every entry: Choice {
    address = entry.instance.address
    result.entries.has(entry)
      == (@entries.has(entry)
        and entry.instance.exists_in(machine)
        and is_same_kind(@machine.place(address), machine.place(address))
        and (edition == @edition
          or has_same_names(@machine.place(address), machine.place(address))))
  }

  // No entry comes to be listed, or bought, under another name, except by being renamed.
  claim edition == @edition or every entry in result.entries {
    before = @machine.place(entry.instance.address)
    after = machine.place(entry.instance.address)
    after.name() == before.name() and after.item.name == before.item.name
  }

  entries = @entries.filter(entry => {
    if not entry.instance.exists_in(machine) { return false }
    before = @machine.place(entry.instance.address)
    after = machine.place(entry.instance.address)
    is_same_kind(before, after) and (edition == @edition or has_same_names(before, after))
  })

  JobList { machine, edition: edition else first_edition, entries }
}

// Another part may come to have an entry's address, as when the opening of a file is undone.
pub fn is_same_part(before: Place, after: Place) -> Bool {
  is_same_kind(before, after) and has_same_names(before, after)
}

fn is_same_kind(before: Place, after: Place) -> Bool {
  before.slot.item == after.slot.item and before.is_assembly() == after.is_assembly()
}

// A part is listed by its place's name, and bought by its item's.
fn has_same_names(before: Place, after: Place) -> Bool {
  before.name() == after.name() and before.item.name == after.item.name
}
