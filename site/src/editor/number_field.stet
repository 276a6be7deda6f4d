// A labeled field for a number. The type of its `value` sets the limits, and `on.change` doesn't
// hear of a number that's outside them.
pub view NumberField(label: Str, is_whole: Bool = false, ...input) {
  <label>
    {label} <input type="number" step={if not is_whole { "any" }} .../>
  </label>
}
