import test_tabs { css, open_tab }
import ./page_helpers { scroll_to }
import ./slate_helpers { writing }

test "each age's legend has one more coin, and says which way it goes" with test_tabs {
  set_time_limit(120s)
  tab = open_tab("/")
  for age in Age.all {
    scroll_to(tab, "{age.name}-setting")
    expect tab.count(css(".legend")) == Int(age) + 1
  }

  for (metal, up, down) in [
    ("copper", "north", "south"), ("silver", "east", "west"), ("gold", "up", "down"),
  ] {
    expect writing(tab, ".legend.{metal} :has([data-writing=H]) + *") == up
    expect writing(tab, ".legend.{metal} :has([data-writing=T]) + *") == down
  }
}
