import text_search
import widgets/combobox { MultiSelect, Option }

// A labeled field for choosing several things by typing.
pub view Picker(
  label: Str,
  chosen: [Option],
  options: [Option],
  allows_custom: Bool = false,
  on.change: List<Option>,
) {
  var query = ""

  <div class="picker">
    <span aria-hidden="true">{label}</span>
    <MultiSelect
      aria-label={label}
      chosen={chosen}
      options={options.filter(option => text_search.contains(option.label, @query))}
      allows_custom={allows_custom}
      on.search={@query = value}
      on.change={on.change(value)}
    />
  </div>
}
