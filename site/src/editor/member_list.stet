// The list of what's in an assembly.
import icons { Icon }
import text_search
import extra/sortable { Sortable }
import widgets/combobox { Combobox }
import ../rules/address { Id }
import ../rules/design { Role }
import ../rules/places { Place }
import ../state/edits { add_member, change_item }
import ../state/workshop
import ../words/search { matching, typed_first }

pub view MemberList(assembly: Place) {
  live members = workshop.machine.members(assembly.address)

  <section>
    <h3>"What's in it"</h3>
    <div class="additions">
      for role in Role.all {
        <button
          class="small"
          aria-label="Add a {role.label.lower_ascii()}"
          on.click={add_member(:new_item(role))}
        >
          <Icon name={icons.plus}/>{role.label}
        </button>
      }
    </div>
    <Reuse assembly={assembly}/>
    <small class="muted">
      if @members.is_empty() {
        "It's empty so far."
      } else {
        "They're spread out in this order. Drag one to move it."
      }
    </small>
    <Sortable
      class="members"
      label="Members"
      items={@members}
      id={member => member.slot.id}
      name={member => member.name()}
      on.move={change_item(item => value.apply(edit item.slots, slot => slot.id))}
    >
      view row(member) {
        <button class="link" on.click={workshop.choose(member.address)}>{member.name()}</button>
        if member.slot.quantity > 1 { <small class="muted">" ×{member.slot.quantity}"</small> }
      }
    </Sortable>
  </section>
}

view Reuse(assembly: Place) {
  var query = ""

  // An assembly can't hold itself, or one that it's in.
  live outer =
    (workshop.machine.enclosing(assembly.address) + [assembly]).map(place => place.slot.item)

  // These have no order of their own. So after the typed name come those that start with it, and
  // then the rest, each from A to Z.
  fn offered() -> List<(Id, Text)> {
    (items, typed) = (workshop.machine.design.items, @query.trim())
    usable = items
      .map((id, item) => (id, "{item.name} {item.size}"))
      .filter(((id, _)) => not @outer.has(id))
    found = matching(usable, typed, ((_, label)) => label).sorted_by(
      ((_, label)) => (not text_search.fold(label).starts_with(text_search.fold(typed)), label)
    )
    typed_first(found, typed, ((id, _)) => items[id].name)
  }

  <Combobox
    aria-label="Add a part that's already used"
    placeholder="Add a part that's already used…"
    mode={:auto_highlight}
    no_options="No part has that name or size."
    text={@query}
    options={offered()}
    on.input={@query = value}
    on.pick={add_member(:another_of(value.0))}
    on.blur={@query = ""}
  >
    view row(option) { {option.1} }
  </Combobox>
}
