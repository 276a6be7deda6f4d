// Which machine is on the bench, and which of its parts is chosen.
import ../rules/address { Address, read_address }
import ../rules/instance { Choice, Instance, Scope }
import ../rules/machine { Machine }
import ../samples/samples { Sample }
import ./address_bar
import ./framing
import ./library
import ./listing
import ./repair
import ./walk

pub var sample = address_bar.read_sample()

var wanted = address_bar.read_chosen(@sample)

pub live machine = Machine(library.design_of(@sample)) catch _ {
  panic("the library only has designs that were checked")
}

// An undo or another tab may have taken away the part that was wanted.
pub live choice = Choice { ..@wanted, instance: @wanted.instance.nearest_in(@machine) }

pub live target = @machine.place(@choice.instance.address)

pub live other_uses =
  @machine.uses_of(@target.slot.item).filter(use => use.address != @target.address)

pub fn open(next: Sample) {
  is_another = next != @sample
  @sample = next
  if is_another { listing.clear() }
  choose(read_address(next.first_job))
}

pub fn choose(address: Address) { choose_copy(Instance.first_at(address)) }

pub fn choose_copy(instance: Instance) {
  walk.end()
  framing.center_chosen()
  @wanted = Choice { instance }
  framing.set_spread(if repair.has_job { 100 } else { 0 })
}

pub fn set_scope(scope: Scope) { @wanted.scope = scope }

pub fn set_copy(depth: Int, number: Int) {
  framing.center_chosen()
  @wanted = @choice
  @wanted.instance.copies[depth] = number
}
