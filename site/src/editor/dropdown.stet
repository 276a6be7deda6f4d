import widgets/menus

// A button that opens a short list, for choosing one thing. It takes the place of a <select>, which
// would save each option that the keys pass through.
pub view Dropdown<T: Copy + Equal + Owned>(
  chosen: T,
  choices: [T],
  on.pick: T,
  row: view(T),
  ...button,
) {
  <menus.Select ...>
    view label() { row(chosen) }
    for at, choice in choices key at {
      <menus.Option selected={choice == chosen} on.click={if choice != chosen { on.pick(choice) }}>
        row(choice)
      </menus.Option>
    }
  </menus.Select>
}
