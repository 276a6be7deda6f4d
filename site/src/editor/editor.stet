// The fields that change the chosen part. Each is saved as soon as it's left.
import ../state/workshop
import ./item_fields { ItemFields }
import ./slot_fields { SlotFields }
import ./tie_fields { TieFields }

pub view Editor() {
  live place = workshop.target

  <div class="editor">
    <ItemFields place={@place}/>
    if not @place.address.is_empty() {
      <TieFields place={@place}/>
      <SlotFields slot={@place.slot}/>
    }
  </div>
}
