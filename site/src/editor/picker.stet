import text_search
import widgets/combobox { MultiSelect, Option }

// A labeled field for choosing several things by typing.
pub view Picker(label: Str, chosen: [Option], options: [Option], on.change: List<Option>) {
  var query = ""
  live typed = Text(@query.trim())

  // Enter takes the first option, so that has to be what was typed, and not a longer name.
  fn offered() -> List<Option> {
    matches = options.filter(option => text_search.contains(option.label, @typed))
    matches.sorted_by(option => not text_search.equals_no_case(option.label, @typed))
  }

  <div class="picker">
    <span aria-hidden="true">{label}</span>
    <MultiSelect
      aria-label={label}
      chosen={chosen}
      options={offered()}
      on.search={@query = value}
      on.change={on.change(value)}
    />
  </div>
}
