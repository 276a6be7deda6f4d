// Which machine is on the bench, and what's being done to it.
import widgets/toasts
import ../rules/address { Address, read_address }
import ../rules/instance { Choice, Instance, Scope }
import ../rules/job_list { JobList }
import ../rules/machine { Machine }
import ../rules/wording { dropped_entries, left_the_job }
import ../samples/samples { Sample }
import ./address_bar
import ./library
import ./repair
import ./walk

pub var sample = address_bar.read_sample()

var wanted = address_bar.read_chosen(@sample)

// How far apart the picture's parts are, in percent.
pub var spread = 100

var wants_whole_job = false

pub live machine = Machine(library.design_of(@sample)) catch _ {
  panic("the library only has designs that were checked")
}

// An undo or another tab may have taken away the part that was wanted.
pub live choice = Choice { ..@wanted, instance: @wanted.instance.nearest_in(@machine) }

pub live target = @machine.place(@choice.instance.address)

pub live other_uses =
  @machine.uses_of(@target.slot.item).filter(use => use.address != @target.address)

var linked = address_bar.read_listed()

task report_lost_links {
  (_, lost) = @linked
  if not lost.is_empty() { warn(left_the_job(lost)) }
}

fn warn(text: Str) { toasts.show(text, kind: :warning, duration: 12s) }

// These are for the machine as it was before any change that `drop_lost_entries` has yet to see.
var kept_list = @linked.0
var kept_edition = library.edition_of(@sample)

pub live list = @kept_list.carried_to(
  @machine,
  is_renaming: library.is_only_renamed_since(@sample, @kept_edition),
)

pub live is_listing = not @list.entries.is_empty()

fn keep_list() {
  (@kept_list, @kept_edition) = (@list, library.edition_of(@sample))
}

// A dropped entry is forgotten, so that it can't come back as another part with the same address.
task drop_lost_entries {
  restart on @machine.design, library.edition_of(@sample)

  lost = @kept_list.entries.filter(entry => not @list.entries.has(entry))
  if not lost.is_empty() { warn(dropped_entries(@kept_list.machine, lost)) }
  keep_list()
}

pub live shows_whole_job = @wants_whole_job and repair.has_job and walk.stop is none

pub fn open(next: Sample) {
  is_another = next != @sample
  @sample = next
  if is_another { clear_list() }
  choose(read_address(next.first_job))
}

fn change_list(change: fn(edit JobList)) {
  walk.end()
  keep_list()
  change(edit @kept_list)
}

pub fn add_chosen() { change_list(it => it.add(@choice)) }

pub fn add_every_use() {
  change_list(it => {
    for use in @machine.uses_of(@target.slot.item) {
      it.add(Choice { instance: Instance.first_at(use.address), scope: :all_copies })
    }
  })
}

pub fn take_out(entry: Choice) { change_list(it => it.remove(entry)) }
pub fn clear_list() { change_list(it => it = JobList(@machine)) }

pub fn choose(address: Address) { choose_copy(Instance.first_at(address)) }

pub fn choose_copy(instance: Instance) {
  walk.end()
  center_chosen()
  @wanted = Choice { instance }
  @spread = if repair.has_job { 100 } else { 0 }
}

pub fn show_whole_job() { (@wants_whole_job, @spread) = (true, 100) }
pub fn center_chosen() { @wants_whole_job = false }

pub fn set_spread(percent: Int) { @spread = percent }

pub fn set_scope(scope: Scope) { @wanted.scope = scope }

pub fn set_copy(depth: Int, number: Int) {
  center_chosen()
  @wanted = @choice
  @wanted.instance.copies[depth] = number
}
