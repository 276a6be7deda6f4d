// What a part is, wherever it's used.
import widgets/combobox { Option }
import ../rules/design { Name }
import ../rules/places { Place }
import ../rules/shape { Material }
import ../state/edits { change_item }
import ../state/workshop
import ./picker { Picker }

fn as_options(tools: [Name]) -> List<Option> {
  Set.of(tools).keys().map(tool => Option { value: tool, label: tool })
}

pub view ItemFields(place: Place) {
  live item = place.item

  <section>
    <h3>"What it is"</h3>
    if not workshop.other_uses.is_empty() {
      <small class="shared muted">
        "It's also used in {workshop.other_uses.size.with_noun("other place", "other places")}, which will change too."
      </small>
    }
    <label>
      "Name"
      <input id="item-name" value={@item.name} on.change={change_item(it => it.name = value)}/>
    </label>
    if not place.is_assembly() {
      <div class="fields">
        <label class="double">
          "Size to buy" <input value={@item.size} on.change={change_item(it => it.size = value)}/>
        </label>
        <label>
          "Material"
          <select value={@item.material} on.change={change_item(it => it.material = value)}>
            for material in Material.all { <option value={material.name}>{material.label}</option> }
          </select>
        </label>
      </div>
      <label>
        <input
          type="checkbox"
          checked={@item.is_single_use}
          on.change={change_item(it => it.is_single_use = checked)}
        />
        "It can only be used once"
      </label>
    }
    if not place.address.is_empty() {
      <Picker
        label="Tools"
        chosen={as_options(@item.tools)}
        options={as_options(workshop.machine.places.flat_map(other => other.item.tools))}
        allows_custom={true}
        on.change={change_item(it => it.tools = value.filter_map(option => Name.of(option.value)))}
      />
    }
  </section>
}
