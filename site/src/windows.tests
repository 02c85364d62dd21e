// The page in windows of all shapes.
import test_tabs { css, open_tab }
import ./reader { scroll_to }

with test_tabs

test "on a small phone that's held sideways, the quarrel can be read as they walk" {
  set_time_limit(120s)
  tab = open_tab("/")
  tab.resize(640, 360)
  scroll_to(tab, "lane-walk")
  quarrel = tab.bounding_box(css("#the-lane-walk blockquote"))
  expect quarrel.y + quarrel.height <= 360.0
}
