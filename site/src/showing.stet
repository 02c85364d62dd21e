// Scrolls what Polly has just said into sight. The views take the ids that it scrolls to from here.
import ./puzzle
import ./reading
import ./redrawing

pub const hint_id: HtmlName = "hint"
pub const verdict_id: HtmlName = "verdict"

// The link that leads from a win to the ending.
pub const way_on_id: HtmlName = "to-the-ending"

// Another night's tray is taller, and on a phone that puts the hint below the window.
pub fn show_hint() {
  if puzzle.crowd_index is not none { Window.scroll_into_view(hint_id) }
}

// Where there isn't room for both, the verdict matters more than the way on.
pub fn show_verdict() {
  if redrawing.is_won { Window.scroll_into_view(way_on_id) }
  Window.scroll_into_view(verdict_id)
}

// Another night's tray may scroll, so its foot may be below the window. A reader who has left the
// tray while the chalk was moving isn't fetched back.
task show_win {
  run while puzzle.crowd_index is not none and redrawing.is_won
  restart on puzzle.turned

  if reading.beat == :coin { show_verdict() }
}
