// The list of what's in an assembly.
import icons { Icon }
import extra/sortable { Sortable }
import ../rules/address { Id }
import ../rules/design { Role }
import ../rules/places { Place }
import ../state/edits { add_member, change_item }
import ../state/workshop

pub view MemberList(assembly: Place) {
  live members = workshop.machine.members(assembly.address)

  <section>
    <h3>"What's in it"</h3>
    <div class="additions">
      for role in Role.all {
        <button
          class="small"
          aria-label="Add a {role.label.lower_ascii()}"
          on.click={add_member(:new_item(role))}
        >
          <Icon name={icons.plus}/>{role.label}
        </button>
      }
    </div>
    <Reuse assembly={assembly}/>
    <small class="muted">
      if @members.is_empty() {
        "It's empty so far."
      } else {
        "They're spread out in this order. Drag one to move it."
      }
    </small>
    <Sortable
      class="members"
      label="Members"
      items={@members}
      id={member => member.slot.id}
      name={member => member.name()}
      on.move={change_item(item => value.apply(edit item.slots, slot => slot.id))}
    >
      view row(member) {
        <button class="link" on.click={workshop.choose(member.address)}>{member.name()}</button>
        if member.slot.quantity > 1 { <small class="muted">" ×{member.slot.quantity}"</small> }
      }
    </Sortable>
  </section>
}

view Reuse(assembly: Place) {
  // An assembly can't hold itself, or one that it's in.
  live outer =
    (workshop.machine.enclosing(assembly.address) + [assembly]).map(place => place.slot.item)
  live offered = workshop.machine.design.items.filter((id, _) => not @outer.has(id))

  <select
    aria-label="Add a part that's already used"
    value=""
    on.change={add_member(:another_of(Id.of(value) else return))}
  >
    <option value="">"Add a part that's already used…"</option>
    for (label, id) in @offered.map((id, item) => ("{item.name} {item.size}", "{id}")).sorted()
        key id {
      <option value={id}>{label}</option>
    }
  </select>
}
