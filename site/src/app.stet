import browser
import extra/panes { Pane, Panes }
import widgets/dialog
import widgets/toasts
import widgets/tooltips
import ./panels/details { Details }
import ./panels/outline { Outline }
import ./panels/printout { Printout }
import ./panels/top_bar { TopBar }
import ./stage/painter { BrowserGraphics, Graphics }
import ./stage/stage { Stage }
import ./state/keys
import ./state/printing
import ./state/typing { finish_typing }
import ./state/walk
import ./state/workshop

with Graphics = BrowserGraphics {}

const columns = [
  Pane { label: "List of parts", size: 250, least: 170, collapses: true },
  Pane { label: "Picture", least: 340 },
  Pane { label: "Details", size: 410, least: 340 },
]

fn has_room_for_columns() -> Bool { Window.size().0 >= 1020 }

var is_wide = has_room_for_columns()

task follow_window {
  loop {
    await Window.wait_for(["resize"])
    if @is_wide == has_room_for_columns() { continue }
    finish_typing()
    await next_draw()
    @is_wide = has_room_for_columns()
  }
}

// On a phone the list is under the picture, so following it would scroll the picture away.
task reveal_step {
  restart on walk.number

  at = walk.number else return
  Window.scroll_into_view(if @is_wide { "step-{at}" } else { "picture" })
}

view Page() {
  <title>"{workshop.target.name()} · Take It Apart"</title>
  <div
    class="app"
    class.in-columns={@is_wide}
    on.mount={
      window.on_beforeunload(_ => finish_typing())
      printing.follow_browser()
    }
    on.keydown={keys.press(event)}
  >
    <TopBar/>
    if printing.is_printing and details.prints_job { <Printout/> }
    <main>
      if @is_wide {
        <Panes panes={columns}>
          view pane(index) {
            match index {
              0 => <Outline/>
              1 => <Stage/>
              else => <Details/>
            }
          }
        </Panes>
      } else {
        <div id="picture" class="stacked-stage"><Stage/></div>
        <details class="stacked-outline">
          <summary>"Choose from the list of parts"</summary><div><Outline/></div>
        </details>
        <Details/>
      }
    </main>
    <dialog.ConfirmDialog/>
    <toasts.ToastList/>
    <tooltips.Tooltips/>
  </div>
}
