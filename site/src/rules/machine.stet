// A design that has been checked, so that every part of it can be reached.
import ./address { Address, Id, is_inside, overlap, parent_of }
import ./design { Design, whole_machine }
import ./flaw { Flaw }
import ./link { Link }
import ./places { Place, total_of, unfold }
import ./teardown { Teardown }

pub type Machine {
  pub readonly design: Design,
  pub readonly places: List<Place>,
  pub readonly teardown: Teardown,
  positions: Map<Address, Int>,
}

pub fn Machine.new(take design: Design) -> Machine fails Flaw {
  // Every place can be reached, and the planner is given every tie.
  claim if succeeds {
    every place in result.places { result.teardown.order.has(place.address) }
  }

  claim if succeeds {
    every place in result.places { has_ties_of(result.teardown.links, place) }
  }

  if design.items.get(whole_machine)?.role != :assembly { fail Flaw.no_machine }
  places = unfold(design)

  var positions = Map<Address, Int>()
  for at, place in places {
    if positions.has(place.address) { fail Flaw.same_id(place.name()) }
    positions[place.address] = at
  }

  var links = List<Link>()
  for at, place in places {
    invariant every done in places[..at] { has_ties_of(links, done) }

    links.append(links_from(place, positions))
  }

  teardown = Teardown(places.map(place => place.address), links) catch jam {
    fail Flaw.jammed(jam.units.map(unit => places[positions[unit]].name()))
  }

  Machine { design, places, teardown, positions }
}

spec fn has_ties_of(links: [Link], place: Place) -> Bool {
  every tie in place.slot.ties {
    any link in links {
      link.from == place.address
        and link.bond == tie.bond
        and link.to == parent_of(place.address) + tie.to
    }
  }
}

fn links_from(place: Place, positions: Map<Address, Int>) -> List<Link> fails Flaw {
  claim if succeeds { has_ties_of(result, place) }

  place.slot.ties.map(tie => {
    to = parent_of(place.address) + tie.to
    if not positions.has(to) or overlap(place.address, to) { fail Flaw.loose_tie(place.name()) }

    Link { from: place.address, bond: tie.bond, to }
  })
}

pub fn Machine.has(self, address: Address) -> Bool { @positions.has(address) }

pub fn Machine.place(self, address: Address) -> read Place { @places[@positions[address]] }

// What's directly in an assembly, in the order of its list.
pub fn Machine.members(self, assembly: Address) -> List<Place> {
  @place(assembly).item.slots.map(slot => @place((copy assembly) + [slot.id]))
}

// The assemblies that a place is in, from the whole machine inward.
pub fn Machine.enclosing(self, address: Address) -> List<Place> {
  List.filled_by(address.size, depth => @place(copy address[..depth]))
}

pub fn Machine.uses_of(self, item: Id) -> List<Place> {
  @places.filter(place => place.slot.item == item)
}

pub fn Machine.total(self, item: Id) -> Int { total_of(@places, item) }

// How many separate parts one copy of an assembly would come apart into.
pub fn Machine.parts_inside(self, assembly: Address) -> Int {
  parts = @places.filter(place => is_inside(place.address, assembly) and not place.is_assembly())
  parts.sum(place => Int(place.count)) / @place(assembly).count
}
