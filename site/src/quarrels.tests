import test_tabs { css, open_tab }
import ./page_helpers { scroll_to, words }

test "with seed 25, the lane's goodnights 19 to 22 differ from each other and from the door's"
    with test_tabs {
  set_time_limit(120s)
  tab = open_tab("/?seed=25")
  var heard = Set.of([tab.texts(css("#the-lane-walk blockquote p"))])
  for step in 53..=56 {
    scroll_to(tab, "lane-walk", share: F64(step) / 100.0)
    expect words(tab, "lane-walk")
      .starts_with("Step {step} Bump! That makes {step - 34} goodnights")
    _ = heard.add(tab.texts(css("#the-lane-walk blockquote p")))
  }

  expect heard.size == 5
}
