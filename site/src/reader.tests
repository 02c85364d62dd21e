// What the page tests do as a reader would.
import test_tabs { BrowserTab, css, wait }

// Scrolls until a beat's drawing is this far along.
pub fn scroll_to(tab: BrowserTab, name: Str, share: F64 = 0.5) {
  section = tab.bounding_box(css("#the-{name}"))
  line = tab.bounding_box(css("#reading-line"))
  tab.scroll_by(css(".slate"), 0.0, section.y + section.height * (0.1 + 0.75 * share) - line.y)
  wait(100ms)
}

pub fn words(tab: BrowserTab, name: Str) -> Text { tab.texts(css("#the-{name}")).join("") }
