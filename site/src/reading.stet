// Where the reader is in the story.
import page
import ./chalk { Point, point }
import ./focus
import ./heaps { Measure }
import ./night { Age }
import ./script { Beat, Bookmark, beats, offer_id, report_id }
import ./telling

pub var bookmark = Bookmark {}
pub live beat = @bookmark.beat

// Takes the reader and the focus to the start of a passage.
pub fn lead_to(passage: Beat) {
  Window.focus(passage.id())
  Window.scroll_to(passage.id())
}

// This doesn't wait to hear of the scroll, so that a second press goes on from the first.
pub fn go_to(place: Bookmark) {
  @bookmark = place
  passage = box_of("#{place.beat.id()}")
  bring_to_line(passage.y + passage.height * place.progress)
}

// Scrolls no further than it takes to show a chart at rest, with Polly's report beside it.
pub fn show_report(age: Age, measure: Measure) {
  if find_bookmark().chart(age) != measure { go_to(Bookmark.at_chart(age, measure)) }
  Window.scroll_into_view(report_id(age, measure))
}

// The browser only brings a control into the window. There it may be behind the slate, or beside
// another passage's picture.
pub fn show_focus(passage: Beat) {
  control = page.rect(":focus") else return
  here = find_bookmark()
  if passage is :chapter(age, :walk) {
    // A walk's buttons are pinned, and are in sight for as long as it's being read.
    if here.beat != passage { go_to(Bookmark.at(age, here.time(age))) }
  } else if passage.chart() is some((age, measure)) {
    show_report(age, measure)
    if page.rect("#{offer_id(measure)}:focus") is not none {
      Window.scroll_into_view(offer_id(measure))
    }
  } else if control.overlaps(box_of(".easel")) or here.beat != passage {
    bring_to_line(control.y + control.height / 2.0)
  }
}

task follow_scrolling {
  restart on telling.seed

  await next_draw()
  loop {
    @bookmark = find_bookmark()
    focus.drop_if_out_of_sight()
    (before, has_scrolled) = (passage_size(), box_of("html").y < 0.0)
    await Window.wait_for(["scroll", "resize"])

    // In another window, the same scroll in pixels is somewhere else in the story.
    change = passage_size() - before
    if has_scrolled and max(change.x.abs(), change.y.abs()) > 0.5 {
      go_to(@bookmark)
      await next_draw()
    }
  }
}

// A walk's passage follows the window's size, but not a phone's address bar as it comes and goes.
fn passage_size() -> Point {
  box = box_of("#{Beat.chapter(:lane, :walk).id()}")
  point(box.width, box.height)
}

// The style sheet places the reading line, since it knows how much of the window the slate covers.
fn find_bookmark() -> Bookmark {
  line = box_of("#reading-line")
  for candidate in reverse beats {
    box = box_of("#{candidate.id()}")
    if box.y <= line.y and box.height > 0.0 {
      return Bookmark { beat: candidate, progress: min((line.y - box.y) / box.height, 1.0) }
    }
  }

  Bookmark {}
}

// Scrolls until what's now this far down the window is on the reading line.
fn bring_to_line(y: F64) {
  top = y - box_of("html").y - box_of("#reading-line").y
  Window.scroll("html", 0, top.round().to_int() else panic("a page isn't that long"))
}

fn box_of(selector: Str) -> page.Rect {
  page.rect(selector) else panic("that is always on the page")
}
