// What a part fastens, blocks, seals and hides.
import widgets/combobox { Option }
import ../rules/address { Address, is_inside, overlap, parent_of, read_address, write_address }
import ../rules/design { Bond, Tie }
import ../rules/places { Place }
import ../state/edits { change_slot }
import ../state/workshop
import ./multi_picker { MultiPicker }

pub view TieFields(place: Place) {
  live parent = parent_of(place.address)
  live reachable = workshop.machine.places.filter(
    other => is_inside(other.address, @parent) and not overlap(other.address, place.address)
  )

  // Only a part of a subassembly can be carried away from what hides it.
  fn choices(bond: Bond) -> List<Place> {
    @reachable.filter(other => bond != :hides or other.address.size > place.address.size)
  }

  // Something inside a neighbor is named as in "Motor › Rotor".
  fn option_for(address: Address) -> Option {
    path =
      workshop.machine.enclosing(address)[place.address.size..] + [workshop.machine.place(address)]
    Option {
      value: write_address(address[@parent.size..]),
      label: path.map(step => step.name()).join(" › "),
    }
  }

  <section>
    <h3>"What it holds"</h3>
    for bond in Bond.all {
      <MultiPicker
        label={bond.label}
        chosen={place.slot.ties
          .filter(tie => tie.bond == bond)
          .map(tie => option_for((copy @parent) + tie.to))}
        options={choices(bond).map(other => option_for(other.address))}
        on.change={set_ties(bond, value)}
      />
      for at, tie in place.slot.ties key at {
        held = workshop.machine.place((copy @parent) + tie.to)
        if tie.bond == bond and held.is_assembly() {
          <p class="alert caution" role="status">{caution(bond, held.name())}</p>
        }
      }
    }
    <small class="muted">
      "To reach a part that it hides, this stays on and that part's subassembly is lifted out."
    </small>
    <Holders address={place.address}/>
  </section>
}

// Says what a tie to a whole subassembly does to the jobs inside it, and how to avoid that.
fn caution(bond: Bond, assembly: Str) -> Text {
  effect = match bond {
    :fastens | :blocks => "this comes off and {assembly} is lifted out to reach any part inside"
    :seals => "taking off any part inside breaks this seal"
    :hides => "every part inside is hidden"
  }

  "This {bond.name} the whole of {assembly}, so {effect}; if some can be reached without lifting "
    + "it out, choose just the parts that this {bond.name} instead, listed as “{assembly} › …”."
}

fn set_ties(bond: Bond, chosen: [Option]) {
  change_slot(slot => {
    slot.ties.retain(tie => tie.bond != bond)
    slot.ties.append(chosen.map(option => Tie { bond, to: read_address(option.value) }))
  })
}

view Holders(address: Address) {
  live links = workshop.machine.teardown.links.filter(link => link.holds(address))

  <p class="holders muted">
    if @links.is_empty() { "Nothing holds it." } else { "It's held by " }
    for at, holder in Set.of(@links.map(link => link.from)).keys() key at {
      if at > 0 { ", " }
      <button class="link" on.click={workshop.choose(holder)}>
        {workshop.machine.place(holder).name()}
      </button>
    }
  </p>
  for at, link in workshop.machine.teardown.links.filter(link => link.hides(address)) key at {
    <p class="hiders muted">
      "It's hidden by "
      <button class="link" on.click={workshop.choose(link.from)}>
        {workshop.machine.place(link.from).name()}
      </button>
      " until {workshop.machine.place(link.neighbor()).name()} is lifted out."
    </p>
  }
}
