// A design that has been checked, so that every part of it can be reached.
import ./address { Address, Id, is_inside, is_within, overlap, parent_of }
import ./design { Bond, Design, Tie, whole_machine }
import ./flaw { Flaw }
import ./job_spec { is_stack }
import ./link { Link }
import ./places { Place, are_places_of, quantity_in_machine, total_of, unfold }
import ./teardown { Teardown, goes_inward, lifts_before_opening }

pub type Machine {
  pub readonly design: Design,
  pub readonly places: List<Place>,
  pub readonly teardown: Teardown,
  positions: Map<Address, Int>,
}
  claim are_places_of(@design, @places)
  claim every item: Id {
    total_of(@places, item) == quantity_in_machine(@design, item)
  }
  claim @places.all_distinct(place => place.address)
  claim is_index_of(@positions, @places)
  // Only places come off, and every place can be reached.
  claim every unit in @teardown.order { @positions.has(unit) }
  claim every place in @places { @teardown.order.has(place.address) }
  claim lifts_before_opening(@teardown.order)
  // The planner is given every tie, and nothing else.
  claim every place in @places { has_ties_of(@teardown.links, place) }
  claim every link in @teardown.links {
    @positions.has(link.to) and any place in @places { is_tie_of(link, place) }
  }
  // It's told of every stack, and takes no other place for one.
  claim every place in @places { @teardown.stacks.has(place.address) == is_stack(place) }

spec fn is_index_of(positions: Map<Address, Int>, places: [Place]) -> Bool {
  (every at, place in places { positions.get(place.address) == at })
    and every address, at in positions { places.get(at)?.address == address }
}

pub fn Machine.new(take design: Design) -> Machine fails Flaw {
  claim if succeeds { identical(result.design, design) }

  if design.items.get(whole_machine)?.role != :assembly { fail Flaw.no_machine }
  places = unfold(design)

  var positions = Map<Address, Int>()
  for at, place in places {
    invariant is_index_of(positions, places[..at])

    if positions.has(place.address) { fail Flaw.same_id(place.name()) }
    positions[place.address] = at
  }

  var links = List<Link>()
  for at, place in places {
    invariant every done in places[..at] { has_ties_of(links, done) }
    invariant every link in links {
      positions.has(link.to) and any holder in places { is_tie_of(link, holder) }
    }

    links.append(links_from(place, positions))
  }

  stacks = places.filter(place => place.is_stacked()).map(place => place.address)
  proof places_go_inward(design, places, places.size)
  teardown = Teardown(places.map(place => place.address), links, stacks) catch jam {
    fail Flaw.jammed(jam.units.map(unit => places[positions[unit]].name()))
  }

  // All that a link can bring into the order is a place.
  prove every link in teardown.links {
    positions.has(link.from) and every assembly: Address {
      if is_within(link.to, assembly) { positions.has(assembly) }
    }
  } by {
    prove places.map(place => place.address)[positions[link.to]] == link.to
  }

  Machine { design, places, teardown, positions }
}

proof fn places_go_inward(design: Design, places: [Place], end: Int) {
  require are_places_of(design, places) and 1 <= end <= places.size
  claim goes_inward(places.map(place => place.address)[..end])

  if end == 1 { return }
  places_go_inward(design, places, end - 1)
  addresses = places.map(place => place.address)
  last = addresses[end - 1]
  prove addresses[..end - 1].has(parent_of(last))
}

spec fn stands_for(link: Link, place: Place, tie: Tie) -> Bool {
  link.from == place.address
    and link.bond == tie.bond
    and link.to == parent_of(place.address) + tie.to
}

spec fn has_ties_of(links: [Link], place: Place) -> Bool {
  every tie in place.slot.ties {
    any link in links { stands_for(link, place, tie) }
  }
}

spec fn is_tie_of(link: Link, place: Place) -> Bool {
  any tie in place.slot.ties { stands_for(link, place, tie) }
}

fn links_from(place: Place, positions: Map<Address, Int>) -> List<Link> fails Flaw {
  claim if succeeds { has_ties_of(result, place) }
  claim if succeeds {
    every link in result { positions.has(link.to) and is_tie_of(link, place) }
  }

  place.slot.ties.map(tie => {
    to = parent_of(place.address) + tie.to
    if not positions.has(to) or overlap(place.address, to) { fail Flaw.loose_tie(place.name()) }

    Link { from: place.address, bond: tie.bond, to }
  })
}

pub fn Machine.has(self, address: Address) -> Bool {
  claim result == any place in @places { place.address == address }

  @positions.has(address)
}

pub spec fn Machine.has_place(self, place: Place) -> Bool {
  any own in @places { identical(own, place) }
}

pub fn Machine.place(self, address: Address) -> read Place {
  claim result.address == address and @has_place(result)

  @places[@positions[address]]
}

// What's directly in an assembly, in the order of its list.
pub fn Machine.members(self, assembly: Address) -> List<Place> {
  @place(assembly).item.slots.map(slot => @place((copy assembly) + [slot.id]))
}

// The assemblies that a place is in, from the whole machine inward.
pub fn Machine.enclosing(self, address: Address) -> List<Place> {
  List.filled_by(address.size, depth => @place(copy address[..depth]))
}

// What the part at `holder` fastens, blocks or hides.
pub fn Machine.held_by(self, holder: Address) -> List<Address> {
  claim result.all_distinct(held => held)
  claim every held: Address {
    result.has(held) == any link in @teardown.links {
      link.from == holder and link.to == held and link.bond is :fastens | :blocks | :hides
    }
  }

  links = @teardown.links.filter(link => link.from == holder and link.bond != :seals)
  Set.of(links.map(link => link.to)).keys()
}

// A kind of tie that a part outside a subassembly has to it, or to any of its parts.
pub data Grip { assembly: Address, bond: Bond, holder: Address }

fn gives(link: Link, grip: Grip) -> Bool {
  claim result
    == (link.from == grip.holder
      and link.bond == grip.bond
      and overlap(link.to, grip.assembly)
      and not is_within(grip.holder, grip.assembly))

  link.bond == grip.bond and link.from == grip.holder and link.is_parted_by(grip.assembly)
}

fn Machine.has_grip(self, grip: Grip) -> Bool { @teardown.links.any(link => gives(link, grip)) }

// What has stopped fastening, blocking or sealing a subassembly, though `after` still has them
// both.
pub fn Machine.grips_lost_in(self, after: Machine) -> List<Grip> {
  claim every grip: Grip {
    result.has(grip)
      == (grip.bond is :fastens | :blocks | :seals
        and after.has(grip.holder)
        and after.places.any(place => place.address == grip.assembly and place.is_assembly())
        and @has_grip(grip)
        and not after.has_grip(grip))
  }

  // A tie that's still there can't be a loss, and leaving those out keeps this quick.
  kept = Set.of(after.teardown.links)
  cut = @teardown.links.filter(link => not kept.has(link))
  assemblies = after.places.filter(place => place.is_assembly()).map(place => place.address)
  weakened = grips_of(cut, assemblies).keys()
  prove every grip in weakened {
    @has_grip(grip)
      and after.places.any(place => place.address == grip.assembly and place.is_assembly())
  }

  prove every grip: Grip {
    if @has_grip(grip) and not after.has_grip(grip) { cut.any(link => gives(link, grip)) }
  }

  weakened.filter(
    grip => grip.bond != :hides and after.has(grip.holder) and not after.has_grip(grip)
  )
}

fn grips_of(links: [Link], assemblies: [Address]) -> Set<Grip> {
  claim every grip: Grip {
    result.has(grip) == (assemblies.has(grip.assembly) and links.any(link => gives(link, grip)))
  }

  var grips = Set<Grip>()
  for link in links {
    spec earlier = grips
    for seen, assembly in assemblies {
      invariant every grip: Grip {
        grips.has(grip)
          == (earlier.has(grip) or (assemblies[..seen].has(grip.assembly) and gives(link, grip)))
      }

      if link.is_parted_by(assembly) {
        grips.add(Grip { assembly, bond: link.bond, holder: copy link.from })
      }
    }
  }

  grips
}

pub fn Machine.uses_of(self, item: Id) -> List<Place> {
  @places.filter(place => place.slot.item == item)
}

pub fn Machine.total(self, item: Id) -> Int {
  // Quantities multiply exactly, and what a fastener holds has no bearing on how many there are.
  claim result == quantity_in_machine(@design, item)

  // The uses that are shown beside a total add up to it.
  claim result == @uses_of(item).sum(use => Int(use.count))

  total_of(@places, item)
}

// How many separate parts one copy of an assembly would come apart into.
pub fn Machine.parts_inside(self, assembly: Address) -> Int {
  parts = @places.filter(place => is_inside(place.address, assembly) and not place.is_assembly())
  parts.sum(place => Int(place.count)) / @place(assembly).count
}
