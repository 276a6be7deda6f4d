import text_search
import widgets/combobox { MultiSelect, Option }

// A labeled field for choosing several things by typing.
pub view Picker(
  label: Str,
  chosen: [Option],
  options: [Option],
  allows_custom: Bool = false,
  on.change: List<Option>,
) {
  var query = ""
  live typed = Text(@query.trim())

  fn is_typed(option: Option) -> Bool { text_search.equals_no_case(option.label, @typed) }

  // Enter takes the first option, so that has to be what was typed, and not a longer name.
  fn offered() -> List<Option> {
    matches = options.filter(option => text_search.contains(option.label, @typed))
    if allows_custom and not @typed.is_empty() {
      if chosen.any(option => is_typed(option)) { return [] }
      if not matches.any(option => is_typed(option)) {
        return [Option { value: @typed, label: @typed }] + matches
      }
    }

    matches.sorted_by(option => not is_typed(option))
  }

  <div class="picker">
    <span aria-hidden="true">{label}</span>
    <MultiSelect
      aria-label={label}
      chosen={chosen}
      options={offered()}
      allows_custom={allows_custom}
      on.search={@query = value}
      on.change={on.change(value)}
    />
  </div>
}
