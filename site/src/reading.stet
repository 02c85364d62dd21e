// Which story is being read, and where the reader is in it.
import page
import router
import ./script { Beat, Bookmark, beats }
import ./story { Story }

// This one was chosen by eye, for three nights that are easy to follow on the slate.
const first_seed = 1864

pub live seed = router.query("seed")?.to_int() else first_seed
pub live tale = Story(@seed)

pub var bookmark = Bookmark {}
pub live beat = @bookmark.beat

pub fn retell(new_seed: Int) {
  router.push("?seed={new_seed}")
  Window.scroll_to(Beat.cover.id())
}

task follow_scrolling {
  restart on @seed

  await next_draw()
  loop {
    @bookmark = find_bookmark()
    await Window.wait_for(["scroll", "resize"])
  }
}

// The style sheet places the reading line, since it knows how much of the window the slate covers.
fn find_bookmark() -> Bookmark {
  line = page.rect("#reading-line") else return Bookmark {}
  for candidate in reverse beats {
    if page.rect("#{candidate.id()}") is some(box) and box.y <= line.y and box.height > 0.0 {
      return Bookmark { beat: candidate, progress: min((line.y - box.y) / box.height, 1.0) }
    }
  }

  Bookmark {}
}
