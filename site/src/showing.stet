// Scrolls what Polly has just said into sight. The views take the ids that it scrolls to from here.
import ./night { Age }
import ./piles { Measure }
import ./puzzle
import ./reading
import ./redrawing
import ./script { Bookmark }

// What Polly says of the open night, or of her own, beside a chart of piles.
pub fn report_id(age: Age, measure: Measure) -> HtmlName { "report-{age.name}-{measure.name}" }

// The button under a report among the stars, which offers that night as a puzzle.
pub fn offer_id(measure: Measure) -> HtmlName { "offer-{measure.name}" }

pub const hint_id: HtmlName = "hint"
pub const verdict_id: HtmlName = "verdict"

// The link that leads from a win to the ending.
pub const way_on_id: HtmlName = "to-the-ending"

// Scrolls no further than it takes to show a chart at rest, with Polly's report beside it.
pub fn show_report(age: Age, measure: Measure) {
  if reading.find_bookmark().piled_by(age) != measure {
    reading.go_to(Bookmark.at_piles(age, measure))
  }

  Window.scroll_into_view(report_id(age, measure))
}

// Another night's tray is taller, and on a phone that puts the hint below the window.
pub fn show_hint() {
  if puzzle.crowd_index is not none { Window.scroll_into_view(hint_id) }
}

// Where there isn't room for both, the verdict matters more than the way on.
pub fn show_verdict() {
  if redrawing.is_won { Window.scroll_into_view(way_on_id) }
  Window.scroll_into_view(verdict_id)
}

// Another night's tray may scroll, so its foot may be below the window. A reader who has left the
// tray while the chalk was moving isn't fetched back.
task show_win {
  run while puzzle.crowd_index is not none and redrawing.is_won
  restart on puzzle.turned

  if reading.beat == :coin { show_verdict() }
}
