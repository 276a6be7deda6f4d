// Moves a machine to and from a file, or puts it back as it first was.
import browser
import icons { Icon }
import json
import uploads
import widgets/dialog
import widgets/menus
import widgets/toasts
import ../rules/design { Design }
import ../rules/machine { Machine }
import ../state/edits
import ../state/history
import ../state/library
import ../state/listing
import ../state/rescue
import ../state/workshop

pub view FileMenu() {
  <uploads.FileButton
    class="ghost icon"
    aria-label="Open a machine file"
    data-tip="Open a machine file"
    accept=".json"
    multiple={false}
    on.files={for file in value { open_file(file) }}
  >
    <Icon name={icons.folder_open}/>
  </uploads.FileButton>
  <menus.Menu class="ghost icon" aria-label="More">
    view label() { <Icon name={icons.ellipsis}/> }
    <menus.MenuItem on.click={download()}>"Download this machine"</menus.MenuItem>
    <menus.MenuItem disabled={not library.is_edited(workshop.sample)} on.click={restore()}>
      "Restore the original"
    </menus.MenuItem>
    for at, file in rescue.backed_up key at {
      <menus.MenuItem on.click={rescue.download_file(file)}>
        "Download the unreadable lists for {file.label}"
      </menus.MenuItem>
    }
  </menus.Menu>
}

fn download() {
  text = json.pretty(json.encode(workshop.machine.design))
  Files.download(File([text], "{workshop.machine.place([]).name()}.json"))
}

action restore() {
  skip if running

  if await dialog.confirm(
    "Throw away your changes to this machine?",
    accept: "Restore",
    is_destructive: true,
  ) {
    edits.adopt(workshop.sample.design())
  }
}

action open_file(file: File) {
  queue if running

  machine = read_machine(await Files.read_text(file) else "") else return
  question = "Replace your own machine with {machine.place([]).name()}?"
  if library.is_edited(:own) and not await dialog.confirm(question, accept: "Replace") { return }
  _ = history.save_change(:own, machine)
  listing.clear()
  workshop.open(:own)
}

fn read_machine(text: Str) -> Machine? {
  design = json.decode_strict<Design>(text) catch error { return refuse("{error}") }
  Machine(design) catch flaw { return refuse(flaw.explain()) }
}

fn refuse(reason: Str) -> Machine? {
  toasts.show("That file isn't a machine. {reason}", kind: :error, duration: 12s)
  none
}
