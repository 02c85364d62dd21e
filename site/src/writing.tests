import test_tabs { css, open_tab }
import ./reader { scroll_to }

with test_tabs

// The digits of a 12px font are about 9 pixels high.
test "on a phone, the numbers on the last chart's scale are large enough to read" {
  set_time_limit(120s)
  tab = open_tab("/")
  tab.resize(390, 760)
  scroll_to(tab, "coin", share: 0.3)
  expect tab.bounding_box(css("[data-writing='10']")).height >= 9.0
}
