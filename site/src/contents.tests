import test_tabs { css, open_tab }
import ./page_helpers { scroll_to }

test "no chapter is marked at the cover, and a passage after the chapters goes with the one before it"
    with test_tabs {
  set_time_limit(120s)
  tab = open_tab("/?seed=1864")
  expect tab.count(css("[aria-current]")) == 0
  for (passage, link) in [("ages", "The stars"), ("ending", "One coin"), ("colophon", "One coin")] {
    scroll_to(tab, passage)
    expect tab.count(css("#the-{passage}.current")) == 1
      and tab.texts(css("[aria-current]")) == [link]
  }
}
