import icons { Icon }
import ../samples/samples { Sample }
import ../state/edits
import ../state/history
import ../state/library
import ../state/printing
import ../state/rescue
import ../state/workshop
import ../words/phrases { in_words }
import ./file_menu { FileMenu }
import ./icon_button { IconButton }

pub view TopBar() {
  <header class="top-bar">
    <h1><Icon name={icons.wrench}/>"Take It Apart"</h1>
    <div class="segmented" role="group" aria-label="Machine">
      for sample in Sample.all {
        <button aria-pressed={sample == workshop.sample} on.click={workshop.open(sample)}>
          {sample.label}
        </button>
      }
    </div>
    <div class="actions">
      <IconButton
        label="Undo"
        icon={icons.undo_2}
        disabled={not history.can_undo(workshop.sample)}
        on.click={edits.undo()}
      />
      <IconButton
        label="Redo"
        icon={icons.redo_2}
        disabled={not history.can_redo(workshop.sample)}
        on.click={edits.redo()}
      />
      <IconButton label="Print" icon={icons.printer} on.click={printing.print()}/>
      <FileMenu/>
    </div>
    if not library.unreadable.is_empty() { <UnreadableWarning/> }
  </header>
}

view UnreadableWarning() {
  live labels = in_words(library.unreadable.map(file => file.label))

  <div class="alert warning" role="alert">
    <p>
      "The saved lists for {@labels} couldn't be read, so the originals are shown in their place. "
      "To rescue a machine, download its lists, put the fault right, and open the file. "
      "Open it unchanged to see the fault. After your next change, the download moves to More."
    </p>
    <div class="row">
      for at, file in library.unreadable key at {
        <button class="small" on.click={rescue.download_file(file)}>
          <Icon name={icons.download}/>"Download the saved lists for {file.label}"
        </button>
      }
    </div>
  </div>
}
