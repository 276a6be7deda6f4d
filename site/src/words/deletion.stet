// The warning that a deleted part's ties have gone with it.
import ../rules/address { Address, parent_of }
import ../rules/machine { Machine }
import ./phrases { in_words, whereabouts }

// Says which ties went with a deleted part, or returns none if there are none to warn of.
pub fn deletion_warning(before: Machine, after: Machine, deleted: Address) -> Text? {
  parts =
    [what_was_held(before, deleted), what_was_let_go(before, after)].filter_map(words => words)
  if parts.is_empty() { none } else { parts.join(" ") }
}

// A place's name, after its whereabouts if one of the `others` has that name somewhere else.
fn name_among(machine: Machine, address: Address, others: [Address]) -> Text {
  name = machine.place(address).name()
  is_ambiguous = others.any(
    other => machine.place(other).name() == name and parent_of(other) != parent_of(address)
  )
  if is_ambiguous { "{whereabouts(machine, address)} › {name}" } else { name }
}

fn what_was_held(machine: Machine, deleted: Address) -> Text? {
  held = machine.held_by(deleted)
  if held.is_empty() { return none }
  names = held.map(address => name_among(machine, address, held))
  jobs = if held.size == 1 and not machine.place(held[0]).is_assembly() { "job" } else { "jobs" }
  "It was in the way of {in_words(Set.of(names).keys())}, whose {jobs} may now be too short."
}

fn what_was_let_go(before: Machine, after: Machine) -> Text? {
  lost = before.grips_lost_in(after)
  if lost.is_empty() { return none }
  named = Set.of(lost.flat_map(grip => [grip.assembly, grip.holder])).keys()
  names = Map.of(named, address => (address, name_among(after, address, named)))
  sentences = lost.group_by(grip => grip.assembly).map((assembly, grips) => {
    ways = grips.group_by(grip => grip.bond).map((bond, alike) => {
      "{bond.participle} by {Set.of(alike.map(grip => names[grip.holder])).keys().join(" or ")}"
    })

    "{names[assembly]} is no longer {ways.join(" or ")}."
  })

  "{Set.of(sentences).keys().join(" ")} So jobs may now be too short."
}
