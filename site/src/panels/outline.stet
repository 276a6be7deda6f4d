// The machine's parts as a tree, and a search of them.
import extra/tree_view
import widgets/combobox
import ../rules/address { read_address, write_address }
import ../rules/machine { Machine }
import ../rules/places { Place }
import ../state/workshop
import ../words/phrases { whereabouts }
import ../words/search { matching, typed_first }

// The slash keeps the whole machine's id from being empty.
fn row_id(place: Place) -> Text { "/{write_address(place.address)}" }

fn branch(machine: Machine, place: Place) -> tree_view.Item {
  tree_view.Item {
    id: row_id(place),
    label: place.name(),
    detail: if place.slot.quantity > 1 { "×{place.slot.quantity}" } else { "" },
    children: machine.members(place.address).map(member => branch(machine, member)),
    is_branch: place.is_assembly(),
    starts_open: place.address.is_empty(),
  }
}

pub view Outline() {
  live items = [branch(workshop.machine, workshop.machine.place([]))]

  <section class="outline" aria-label="Parts of the machine">
    <Finder/>
    <tree_view.Tree
      class="parts"
      key={workshop.sample.name}
      items={@items}
      label="Assemblies and parts"
      selects_branches={true}
      selected={row_id(workshop.target)}
      on.select={workshop.choose(read_address(value))}
    />
  </section>
}

view Finder() {
  var query = ""
  live typed = Text(@query.trim())
  live found = matching(workshop.machine.places, @typed, place => {
    "{place.slot.label} {place.item.name} {place.item.size}"
  })

  <combobox.Combobox
    aria-label="Find a part"
    placeholder="Find a part…"
    mode={:auto_highlight}
    no_options="No part has that name or size."
    text={@query}
    options={typed_first(@found, @typed, place => place.name())}
    on.input={@query = value}
    on.pick={
      workshop.choose(value.address)
      @query = ""
    }
  >
    view row(place) {
      <span class="found">
        {place.name()} <small>{whereabouts(workshop.machine, place.address)}</small>
      </span>
    }
  </combobox.Combobox>
}
