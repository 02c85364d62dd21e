import test_tabs { css, open_tab }
import ./page_helpers { scroll_to, words }

test "with seed 25, the lane's goodnights 19 to 22 differ from each other and from the door's"
    with test_tabs {
  set_time_limit(120s)
  tab = open_tab("/?seed=25")
  var heard = Set.of([tab.texts(css("#the-lane-walk blockquote p"))])
  for step in 53..=56 {
    scroll_to(tab, "lane-walk", share: F64(step) / 100.0)
    expect words(tab, "lane-walk")
      .starts_with("Step {step} Bump! That makes {step - 34} goodnights")
    _ = heard.add(tab.texts(css("#the-lane-walk blockquote p")))
  }

  expect heard.size == 5
}

test "after 15 steps alone they think to themselves, and have a new thought every 15 more"
    with test_tabs {
  set_time_limit(120s)
  tab = open_tab("/?seed=1864")
  for (passage, step, caption, line) in [
    ("stars-walk", 14, "Their latest words", "Otto “Goodnight, Ivo.” Ivo “Goodnight, Otto.”"),
    ("stars-walk", 15, "Each to himself", "Otto He’ll be along in a minute."),
    ("stars-walk", 89, "Each to himself", "Ivo I only kept it so that he’d ask."),
    ("stars-walk", 90, "Each to himself", "Otto Ivo? Ivo Otto?"),
    ("stars-walk", 100, "Each to himself", "Otto Ivo? Ivo Otto?"),
    ("lane-walk", 90, "Their latest words", "Ivo “So had I. Goodnight.”"),
    ("lane-walk", 91, "Each to himself", "Ivo Peace at last."),
  ] {
    scroll_to(tab, passage, share: F64(step) / 100.0)
    expect tab.texts(css(".current h3")) == ["Step {step}"]
    expect tab.texts(css(".current .caption")) == [caption]
    expect tab.texts(css(".current blockquote p")).join(" ").contains(line)
  }
}
