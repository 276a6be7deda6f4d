// The fields that change the chosen part. Each is saved as soon as it's left.
import ../state/workshop
import ./slot_fields { SlotFields }

pub view Editor() {
  <div class="editor">
    if not workshop.target.address.is_empty() { <SlotFields slot={workshop.target.slot}/> }
  </div>
}
