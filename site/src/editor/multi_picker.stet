import widgets/combobox { MultiSelect, Option }
import ../words/search { matching, typed_first }

// A labeled field for choosing several things by typing.
pub view MultiPicker(label: Str, chosen: [Option], options: [Option], on.change: List<Option>) {
  var query = ""
  live typed = Text(@query.trim())
  live found = matching(options, @typed, option => option.label)

  <div class="picker">
    <span aria-hidden="true">{label}</span>
    <MultiSelect
      aria-label={label}
      chosen={chosen}
      options={typed_first(@found, @typed, option => option.label)}
      on.search={@query = value}
      on.change={on.change(value)}
    />
  </div>
}
