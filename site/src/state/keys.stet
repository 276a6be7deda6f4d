// The page's keyboard shortcuts.
import widgets/shortcuts { Command }
import ./workshop

type Action = next_step | previous_step | end_walk

const commands = [
  Command { id: Action.next_step, label: "Next step", keys: "n" },
  Command { id: Action.previous_step, label: "Previous step", keys: "p" },
  Command { id: Action.end_walk, label: "Back to the exploded view", keys: "escape" },
]

var listener = shortcuts.Listener()

pub fn press(event: KeyEvent) {
  match @listener.press(event, commands) else return {
    :next_step => workshop.step_by(1)
    :previous_step => workshop.step_by(-1)
    :end_walk => workshop.end_walk()
  }
}
