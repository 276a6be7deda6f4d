// The phrases that the rest of the page's words share.
import ../rules/address { Address }
import ../rules/machine { Machine }

// The assemblies that a place is in, as in "Water pump › Motor".
pub fn whereabouts(machine: Machine, address: Address) -> Text {
  machine.enclosing(address).map(assembly => assembly.name()).join(" › ")
}

// Lists names as in "Lid, Pin and Nut".
pub fn in_words(names: [Text]) -> Text {
  if names.size < 2 { return names.join("") }
  "{names[..names.size - 1].join(", ")} and {names[names.size - 1]}"
}

// As in "4 × Foot", or just "Foot".
pub fn counted(count: Int, name: Str) -> Text {
  if count > 1 { "{count} × {name}" } else { name }
}
