import ../rules/design { Exit, Slot }
import ../state/edits { change_seat, change_slot, rename_place }
import ../state/workshop
import ./dropdown { Dropdown }
import ./number_field { NumberField }

pub view SlotFields(slot: Slot) {
  <section>
    <h3>"Where it sits"</h3>
    <div class="fields">
      <label class="double">
        "Name in this place"
        <input
          placeholder={workshop.target.item.name}
          value={slot.label}
          on.change={rename_place(value.trim())}
        />
      </label>
      <NumberField
        label="Quantity"
        value={slot.quantity}
        is_whole={true}
        min="1"
        max="99"
        on.change={change_slot(it => it.quantity = value)}
      />
      <NumberField
        label="Along the axis"
        value={slot.seat.along}
        on.change={change_seat(it => it.along = value)}
      />
      <NumberField
        label="Off the axis"
        value={slot.seat.radius}
        on.change={change_seat(it => it.radius = value)}
      />
      <NumberField
        label="Angle"
        value={slot.seat.angle}
        on.change={change_seat(it => it.angle = value)}
      />
      <label class="double">
        "Faces and comes off"
        <Dropdown
          chosen={slot.seat.exit}
          choices={Exit.all}
          on.pick={change_seat(it => it.exit = value)}
        >
          view row(exit) { {exit.label} }
        </Dropdown>
      </label>
      <NumberField
        label="Spacing"
        value={slot.seat.pitch}
        on.change={change_seat(it => it.pitch = value)}
      />
    </div>
    <small class="muted">
      "Lengths are in mm. Copies go round the axis, or along it if they have a spacing."
    </small>
  </section>
}
