// The page's keyboard shortcuts.
import widgets/shortcuts { Command }
import ./edits
import ./framing
import ./walk

type Action = next_step | previous_step | end_walk | undo | redo

const commands = [
  Command { id: Action.next_step, label: "Next step", keys: "n" },
  Command { id: Action.previous_step, label: "Previous step", keys: "p" },
  Command { id: Action.end_walk, label: "Back to the exploded view", keys: "escape" },
  Command { id: Action.undo, label: "Undo", keys: "mod+z" },
  Command { id: Action.redo, label: "Redo", keys: "mod+shift+z" },
]

var listener = shortcuts.Listener()

pub fn press(event: KeyEvent) {
  match @listener.press(event, commands) else return {
    :next_step => walk.move_by(1)
    :previous_step => walk.move_by(-1)
    :end_walk => if framing.shows_whole_job { framing.center_chosen() } else { walk.end() }
    :undo => edits.undo()
    :redo => edits.redo()
  }
}
