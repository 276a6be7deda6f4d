import icons { Icon }
import ../samples/samples { Sample }
import ../state/edits
import ../state/library
import ../state/workshop
import ./file_menu { FileMenu }
import ./icon_button { IconButton }

pub view TopBar() {
  <header class="top-bar">
    <h1><Icon name={icons.wrench}/>"Take It Apart"</h1>
    <div class="segmented" role="group" aria-label="Machine">
      for sample in Sample.all {
        <button aria-pressed={sample == workshop.sample} on.click={workshop.open(sample)}>
          {sample.label}
        </button>
      }
    </div>
    <div class="actions">
      <IconButton
        label="Undo"
        icon={icons.undo_2}
        disabled={not library.can_undo(workshop.sample)}
        on.click={edits.undo()}
      />
      <IconButton
        label="Redo"
        icon={icons.redo_2}
        disabled={not library.can_redo(workshop.sample)}
        on.click={edits.redo()}
      />
      <IconButton label="Print" icon={icons.printer} on.click={Window.print()}/>
      <FileMenu/>
    </div>
    if library.is_unreadable {
      <p class="alert warning" role="alert">
        "Some of your saved machines couldn't be read, so the originals are shown in their place."
      </p>
    }
  </header>
}
