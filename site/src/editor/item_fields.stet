// What a part is, wherever it's used.
import ../rules/places { Place }
import ../rules/shape { Material }
import ../state/edits { change_item, rename_item }
import ../state/workshop
import ./dropdown { Dropdown }
import ./tool_field { ToolField }

pub view ItemFields(place: Place) {
  live item = place.item

  <section>
    <h3>"What it is"</h3>
    if not workshop.other_uses.is_empty() {
      <small class="shared muted">
        "It's also used in {workshop.other_uses.size.with_noun("other place", "other places")}, which will change too."
      </small>
    }
    <label>
      "Name"
      <input id="item-name" value={@item.name} on.change={rename_item(value)}/>
    </label>
    if not place.is_assembly() {
      <div class="fields">
        <label class="double">
          "Size to buy" <input value={@item.size} on.change={change_item(it => it.size = value)}/>
        </label>
        <label>
          "Material"
          <Dropdown
            chosen={@item.material}
            choices={Material.all}
            on.pick={change_item(it => it.material = value)}
          >
            view row(material) { {material.label} }
          </Dropdown>
        </label>
      </div>
      <label>
        <input
          type="checkbox"
          checked={@item.is_single_use}
          on.change={change_item(it => it.is_single_use = checked)}
        />
        "It can only be used once"
      </label>
    }
    if not place.address.is_empty() { <ToolField tools={@item.tools}/> }
  </section>
}
