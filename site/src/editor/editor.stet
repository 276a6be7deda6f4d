// The fields that change the chosen part. A name, a size or a number is saved at Enter, or when its
// field is left. A list only saves a choice that's confirmed. Tools is both a name and a list.
import ../rules/address { parent_of }
import ../state/edits
import ../state/workshop
import ./item_fields { ItemFields }
import ./member_list { MemberList }
import ./shape_list { ShapeList }
import ./slot_fields { SlotFields }
import ./tie_fields { TieFields }

pub view Editor() {
  live place = workshop.target
  live parent = workshop.machine.place(parent_of(@place.address))

  <div class="editor">
    <ItemFields place={@place}/>
    if @place.is_assembly() { <MemberList assembly={@place}/> }
    if not @place.address.is_empty() {
      if workshop.machine.total(@parent.slot.item) > 1 {
        <p class="alert">
          "What it holds and where it sits are the same in every {@parent.item.name}."
        </p>
      }
      <TieFields place={@place}/>
      <SlotFields slot={@place.slot}/>
    }
    if not @place.is_assembly() { <ShapeList shapes={@place.item.shapes}/> }
    if not @place.address.is_empty() {
      <div>
        <button class="danger" on.click={edits.delete_chosen()}>
          "Delete from {@parent.name()}"
        </button>
      </div>
    }
  </div>
}
