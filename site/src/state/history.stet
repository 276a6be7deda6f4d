// Each machine's changes, for Undo and Redo.
import extra/undo
import ../rules/machine { Machine }
import ../samples/samples { Sample }
import ./library { Version }

var histories = Map<Sample, undo.History<Version>>()

pub fn can_undo(sample: Sample) -> Bool { @histories.get(sample)?.can_undo() else false }
pub fn can_redo(sample: Sample) -> Bool { @histories.get(sample)?.can_redo() else false }

// These two take a Machine so that only a design that has been checked can be saved.
// rules/edition.stet says why they differ.
pub fn save_change(sample: Sample, machine: Machine) -> Bool {
  step_and_save(sample, (history, version) => {
    if machine.design == version.design { return }
    changed = Version { design: machine.design, edition: Random.below(1 << 50) }
    history.change(edit version, it => it = changed)
  })
}

pub fn save_renaming(sample: Sample, machine: Machine) {
  step_and_save(sample, (history, version) => {
    history.change(edit version, it => it.design = machine.design)
  })
}

pub fn step_back(sample: Sample) {
  step_and_save(sample, (history, version) => _ = history.undo(edit version))
}

pub fn step_forward(sample: Sample) {
  step_and_save(sample, (history, version) => _ = history.redo(edit version))
}

// Returns false if the save is refused. The machine's history then goes, since it's out of date.
fn step_and_save(
  sample: Sample,
  step: fn(edit undo.History<Version>, edit Version),
) -> ignorable Bool {
  var version = library.version_of(sample)
  var history = @histories.swap_remove(sample) else undo.History<Version>.new(max_steps: 100)
  step(edit history, edit version)
  if not library.save(sample, version) { return false }
  @histories[sample] = history
  true
}

pub fn forget_all() { @histories.clear() }
