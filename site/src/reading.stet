// Where the reader is in the story.
import page
import ./chalk { Point, point }
import ./script { Beat, Bookmark, beats }
import ./telling

pub var bookmark = Bookmark {}
pub live beat = @bookmark.beat

// This goes up whenever the bookmark has caught up with a scroll or a change of window.
pub var scrolls = 0

// Takes the reader and the focus to the start of a passage.
pub fn lead_to(passage: Beat) {
  Window.focus(passage.id())
  Window.scroll_to(passage.id())
}

// This doesn't wait to hear of the scroll, so that a second press goes on from the first.
pub fn go_to(place: Bookmark) {
  @bookmark = place
  passage = box_of("#{place.beat.id()}")
  bring_to_line(passage.y + passage.height * place.progress)
}

task follow_scrolling {
  restart on telling.seed

  await next_draw()
  loop {
    @bookmark = find_bookmark()
    @scrolls += 1
    (before, has_scrolled) = (passage_size(), box_of("html").y < 0.0)
    await Window.wait_for(["scroll", "resize"])

    // In another window, the same scroll in pixels is somewhere else in the story.
    change = passage_size() - before
    if has_scrolled and max(change.x.abs(), change.y.abs()) > 0.5 {
      go_to(@bookmark)
      await next_draw()
    }
  }
}

// A walk's passage follows the window's size, but not a phone's address bar as it comes and goes.
fn passage_size() -> Point {
  box = box_of("#{Beat.chapter(:lane, :walk).id()}")
  point(box.width, box.height)
}

// Where the reader is now, even if the page hasn't yet heard of the scroll. The style sheet places
// the reading line, since it knows how much of the window the slate covers.
pub fn find_bookmark() -> Bookmark {
  line = box_of("#reading-line")
  for candidate in reverse beats {
    box = box_of("#{candidate.id()}")
    if box.y <= line.y and box.height > 0.0 {
      return Bookmark { beat: candidate, progress: min((line.y - box.y) / box.height, 1.0) }
    }
  }

  Bookmark {}
}

// Scrolls until what's now this far down the window is on the reading line.
pub fn bring_to_line(y: F64) {
  top = y - box_of("html").y - box_of("#reading-line").y
  Window.scroll("html", 0, top.round().to_int() else panic("a page isn't that long"))
}

pub fn box_of(selector: Str) -> page.Rect {
  page.rect(selector) else panic("that is always on the page")
}
