// Offers the saved machines that can't be read as files, for a person to put right.
import browser
import json
import ../samples/samples { Sample }
import ./library

// `label` names the machine as its tab does.
pub data RescueFile { label: Text, contents: Text }

// `name` is what the machine was saved under.
pub fn file_for_machine(name: Str, written: Str) -> RescueFile {
  RescueFile { label: Sample.from_name(name)?.label else name, contents: json.pretty(written) }
}

// This is for saved text that's too broken to split into machines.
pub fn file_for_all(text: Str) -> RescueFile {
  RescueFile { label: "all machines", contents: text }
}

// The library's slot copies its text to the first key whenever a save drops something from it.
// Earlier versions of the page left text that they couldn't read at all under the second.
const backup_keys = ["machines.replaced", "machines.unread"]

// The warning offers the library's `unreadable` machines until a save drops them. From then on
// they're only in a backup, and the More menu offers these.
pub var backed_up = List<RescueFile>()

task read_backups {
  restart on library.unreadable

  texts = backup_keys.filter_map(key => Storage.get(:local, key))
  @backed_up = texts.flat_map(text => library.unreadable_in(text))
}

pub fn download_file(file: RescueFile) {
  Files.download(File([file.contents], "Saved lists for {file.label}.json"))
}
