// The tools that a part takes. A MultiSelect would end a name at each comma or semicolon.
import widgets/combobox { Combobox }
import ../rules/design { Name }
import ../state/edits { change_item }
import ../state/workshop
import ../words/search { is_typed, matching, typed_or_new_first }

pub view ToolField(tools: [Name]) {
  var text = ""
  live typed = Name.of(@text.trim())

  // A tool that's been put back in the field stays saved until its correction is entered.
  var corrected: Name? = none
  live chips = Set.of(tools).keys().filter(tool => tool != @corrected)

  // Leaving saves what was typed, unless the arrows have made that a search of the list.
  var is_searching = false

  live known = Set.of(workshop.machine.places.flat_map(place => place.item.tools)).keys()

  fn offered() -> List<Name> {
    // A correction that's been emptied takes its tool out.
    if @typed is none and @corrected is not none { return [] }
    others = @known.filter(tool => not tools.has(tool))
    name = @typed else return others
    if @chips.any(tool => is_typed(tool, name)) { return [] }
    typed_or_new_first(matching(others, name, tool => tool), name)
  }

  fn clear() { (@text, @corrected, @is_searching) = ("", none, false) }

  fn enter(names: List<Name>) {
    replaced = copy @corrected
    clear()
    if names.is_empty() and replaced is none { return }
    change_item(item => {
      entered = if item.tools.any(tool => tool == replaced) {
        item.tools.flat_map(tool => if tool == replaced { names } else { [tool] })
      } else {
        item.tools + names
      }

      item.tools = Set.of(entered).keys()
    })
  }

  fn enter_typed() { enter(names_in(@text)) }

  fn leave() {
    if @is_searching { clear() } else { enter_typed() }
  }

  fn correct(take tool: Name) {
    leave()
    (@text, @corrected) = (tool, tool)
    Window.place_caret("tools", tool)
  }

  fn remove(tool: Name) {
    change_item(item => item.tools.retain(other => other != tool))
    Window.focus("tools")
  }

  // The field would make one line of a pasted list.
  fn paste(event: TextEvent) {
    if not event.text.has('\n') and not event.text.has('\t') { return }
    event.prevent_default()
    (from, to) = event.selection else (@text.size, @text.size)
    enter(names_in("{@text[..from]}{event.text}{@text[to..]}"))
  }

  // These are the keys that the list of options hasn't used.
  fn press(key: KeyEvent) {
    if not key.in_text_field { return }
    match key.key {
      "Enter" => enter_typed()
      "Escape" if @corrected is not none => clear()
      "Backspace" if @text.is_empty() and @corrected is none and not key.repeat => {
        key.prevent_default()
        correct(@chips.last() else return)
      }
      else => {}
    }
  }

  <div class="picker">
    <span aria-hidden="true">"Tools"</span>
    <div class="multi-select" on.keydown={press(event)}>
      for tool in @chips {
        <span class="chip" on.mousedown.prevent={}>
          <button class="plain" aria-label="Correct: {tool}" on.click={correct(tool)}>
            {tool}
          </button>
          <button class="plain chip-remove" aria-label="Remove: {tool}" on.click={remove(tool)}>
            " ×"
          </button>
        </span>
      }
      <Combobox
        id="tools"
        aria-label="Tools"
        mode={:auto_highlight}
        no_options=""
        text={@text}
        options={offered()}
        on.input={(@text, @is_searching) = (value, false)}
        on.keydown={if event.key is "ArrowDown" | "ArrowUp" { @is_searching = true }}
        on.pick={enter([value])}
        on.blur={leave()}
        on.paste={paste(event)}
      >
        view row(tool) { {tool} }
      </Combobox>
    </div>
  </div>
}

// Only a line break or a tab ends a name, as in a list that's pasted.
fn names_in(text: Str) -> List<Name> {
  text.replace("\t", "\n").lines().filter_map(line => Name.of(line.trim()))
}
