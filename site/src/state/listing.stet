// The list of what's being replaced, which follows the machine through its changes.
import widgets/toasts
import ../rules/instance { Choice, Instance }
import ../rules/job_list { JobList }
import ../words/entries { dropped_entries, left_the_job }
import ./address_bar
import ./library
import ./walk
import ./workshop

// The list that the page was opened with, and the names of the entries that it couldn't keep.
var linked = address_bar.read_listed()

task report_lost_links {
  (_, lost) = @linked
  if not lost.is_empty() { warn(left_the_job(lost)) }
}

fn warn(text: Str) { toasts.show(text, kind: :warning, duration: 12s) }

live edition = library.saved_edition(workshop.sample)

// This is for the machine as it was before any change that `drop_lost_entries` has yet to see.
var kept = @linked.0.carried_to(workshop.machine, @edition)

pub live list = @kept.carried_to(workshop.machine, @edition)
pub live has_entries = not @list.entries.is_empty()

// A dropped entry is forgotten, so that it can't come back as another part with the same address.
task drop_lost_entries {
  restart on workshop.machine.design, @edition

  lost = @kept.entries.filter(entry => not @list.entries.has(entry))
  if not lost.is_empty() { warn(dropped_entries(@kept.machine, lost)) }
  @kept = @list
}

fn change_list(change: fn(edit JobList)) {
  walk.end()
  @kept = @list
  change(edit @kept)
}

pub fn add_chosen() { change_list(it => it.add(workshop.choice)) }

pub fn add_every_use() {
  change_list(it => {
    for use in workshop.machine.uses_of(workshop.target.slot.item) {
      it.add(Choice { instance: Instance.first_at(use.address), scope: :all_copies })
    }
  })
}

pub fn take_out(entry: Choice) { change_list(it => it.remove(entry)) }
pub fn clear() { change_list(it => it.clear()) }
