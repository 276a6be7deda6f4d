// Whether the page is being printed. The printed job is only drawn then, since it's a second
// picture and a second copy of the lists.
import browser
import ../editor/typing { finish_typing }

pub var is_printing = false

fn set_printing(is_on: Bool) {
  if is_on { finish_typing() }
  @is_printing = is_on
}

// A preview of the print styles has no events of its own, so their media query is followed too.
pub fn follow_browser() {
  window.on_beforeprint(_ => set_printing(true))
  window.on_afterprint(_ => set_printing(false))
  paper = window.match_media("print")
  paper.on_change(_ => set_printing(paper.matches))
}

// The page can't be redrawn from inside its own call to print, so that has to come first.
pub action print() {
  skip if running

  set_printing(true)
  await next_draw()
  _ = await Window.next_frame()
  Window.print()
}
