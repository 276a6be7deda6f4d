// What holds what, across the whole machine.
import ./address { Address, Id, is_inside, is_within, overlap, parent_of }
import ./design { Bond }

// The part at `from` fastens, blocks, seals or hides a neighbor, or something inside a neighbor.
pub data Link { from: Address, bond: Bond, to: Address }
  where not overlap(from, to) and is_inside(to, parent_of(from))

// Whether taking `unit` away would pull this link apart. A link to a subassembly is a link to all
// that's in it, and a link that has both ends in the unit just goes along with it.
pub fn Link.is_parted_by(self, unit: [Id]) -> Bool {
  overlap(unit, @to) and not is_within(@from, unit)
}

pub fn Link.holds(self, unit: [Id]) -> Bool { @bond is :fastens | :blocks and @is_parted_by(unit) }

// The neighbor that `to` is, or is inside.
pub fn Link.neighbor(self) -> Address { @to[..@from.size] }

// Whether `unit` is out of reach until the neighbor that it's in has been lifted out.
pub fn Link.hides(self, unit: [Id]) -> Bool {
  @bond == :hides and overlap(unit, @to) and is_inside(unit, @neighbor())
}

// Whether this link is a reason for `earlier` to come off before `unit`. That's what holds the
// unit, or a subassembly round it that's lifted out before it's opened, either because it's held as
// a whole or because the unit is hidden.
pub fn Link.puts_first(self, earlier: [Id], unit: [Id]) -> Bool {
  (@holds(unit) and (earlier == @from or (earlier == @to and is_inside(unit, @to))))
    or (@hides(unit) and earlier == @neighbor())
}

// A subassembly that's one of the `stacks` is lifted out before it's opened, whatever its links.
pub spec fn waits_for(links: [Link], stacks: [Address], unit: Address, earlier: Address) -> Bool {
  (stacks.has(earlier) and is_inside(unit, earlier))
    or any link in links { link.puts_first(earlier, unit) }
}

// Whether each assembly that's opened to get at `unit` has to be opened for `target` anyway.
pub spec fn opens_only_for(unit: Address, target: Address) -> Bool {
  every assembly: Address {
    if is_inside(unit, assembly) { is_inside(target, assembly) }
  }
}

// Returns all that has to be off just before `unit` can come off.
pub fn obstacles(links: [Link], stacks: [Address], unit: Address) -> List<Address> {
  claim every earlier: Address {
    result.has(earlier) == waits_for(links, stacks, unit, earlier)
  }

  claim every earlier in result { opens_only_for(earlier, unit) }

  var found = stacks.filter(stack => is_inside(unit, stack))
  for link in links {
    if link.hides(unit) { found.push(link.neighbor()) }
    if not link.holds(unit) { continue }
    found.push(copy link.from)
    if is_inside(unit, link.to) { found.push(copy link.to) }
  }

  found
}
