// How a renaming is told from every other change of name.
//
// A listed part stays listed when it's renamed, but not when a part of another name takes its
// place, as may happen by a restore or a file. The two machines can't show which it was, since a
// file may differ by just a name. So each saved machine has an edition:
//
// - A renaming keeps the edition, and any other change draws a new one at random.
// - Undo and Redo bring back the edition with the design, so undoing a renaming keeps it too.
// - It's saved beside the design, so that other tabs can tell as well.
// - A JobList knows the edition that it was made for. If the machine still has that one, then its
//   parts have only been renamed, and `JobList.carried_to` doesn't compare their names.
pub type Edition = Int

// A machine has this one until a change is saved.
pub const first_edition: Edition = 0
