// Whether the page is being printed. The printed job is only drawn then, since it's a second
// picture and a second copy of the lists.
import browser
import ./typing { finish_typing }

var is_asked_to_print = false
var has_print_styles = false
pub live is_printing = @is_asked_to_print or @has_print_styles

fn begin() {
  finish_typing()
  @is_asked_to_print = true
}

// The print styles can be previewed with no event, and they come and go during a print dialog.
pub fn follow_browser() {
  window.on_beforeprint(_ => begin())
  window.on_afterprint(_ => @is_asked_to_print = false)
  paper = window.match_media("print")
  paper.on_change(_ => @has_print_styles = paper.matches)
}

// The page can't be redrawn from inside its own call to print, so that has to come first.
pub action print() {
  skip if running

  begin()
  await next_draw()
  _ = await Window.next_frame()
  Window.print()
}
