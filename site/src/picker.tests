import test_tabs { BrowserTab, css, open_tab, wait }
import ./night { Uncle }
import ./page_helpers {
  click_pile, night_button, open_story, pile_list, report, scroll_to, scrolled, words,
}
import ./slate_helpers { points, writing }

with test_tabs

fn press(tab: BrowserTab, label: Str) {
  tab.click(night_button(label))
  wait(50ms)
}

test "the place, the list and the buttons follow an open night from one chart to the other" {
  set_time_limit(120s)
  tab = open_tab("/?seed=1864")
  scroll_to(tab, "lane-piles")
  click_pile(tab, "30+")
  expect report(tab)
    == "Here’s night 57, 1 of 20 on pile 30+. It has 44 goodnights, and its longest gap is 12 steps, from step 67 to step 79."
  expect tab.is_disabled(night_button("Previous night"))
  press(tab, "Next night")
  expect report(tab).starts_with("Here’s night 579, 2 of 20 on pile 30+. It has 43 goodnights,")

  scroll_to(tab, "lane-gaps")
  expect report(tab).starts_with("Here’s night 579, 5 of 35 on pile 11-20.")
  expect tab.value(pile_list()) == "1"
  press(tab, "Next night")
  expect report(tab).starts_with("Here’s night 665, 6 of 35")
  press(tab, "Previous night")
  expect report(tab).starts_with("Here’s night 579, 5 of 35")
  press(tab, "Next night")

  scroll_to(tab, "lane-piles")
  expect report(tab).starts_with("Here’s night 665, 10 of 20 on pile 30+. It has 33 goodnights,")
  scroll_to(tab, "lane-walk", share: 1.0)
  expect tab.count(css(".meeting")) == 16 and words(tab, "lane-walk").contains("16 goodnights")

  scroll_to(tab, "lane-piles")
  press(tab, "Close this night")
  expect report(tab).starts_with("My own night") and tab.count(css(".meeting")) == 16
  expect tab.is_focused(night_button("Close this night")) and tab.value(pile_list()) == ""
  expect tab.count(css(".current [aria-disabled=true]")) == 3
}

test "the list gives the count of a pile that has none on the slate" {
  set_time_limit(120s)
  tab = open_tab("/?seed=1864")
  scroll_to(tab, "lane-piles")
  tab.type(pile_list(), "16 (30 nights)")
  expect report(tab).contains(", 1 of 30 on pile 16. It has 16 goodnights,")
}

fn press_keys(tab: BrowserTab, keys: Str) {
  for key in keys.words() {
    tab.press(key)
    wait(50ms)
  }
}

test "the keyboard alone goes through a pile, and on to an empty one" {
  set_time_limit(300s)
  tab = open_tab("/?seed=1864")
  tab.focus(css("#the-lane-gaps select"))
  press_keys(tab, "down down")
  left_open = report(tab)
  expect left_open.contains(", 1 of 35 on pile 11-20.")

  while not tab.is_focused(css("#the-streets-gaps select")) { press_keys(tab, "tab") }
  press_keys(tab, "down down down tab tab")
  expect report(tab).starts_with("Here’s night 358, 1 of 3 on pile 21-30.")
    and report(tab).contains(" 28 steps,")
  press_keys(tab, "enter")
  expect report(tab).starts_with("Here’s night 822,")
    and report(tab).ends_with(" 28 steps, from step 72 to dawn.")
  for _ in 0..2 {
    press_keys(tab, "enter")
    expect report(tab).starts_with("Here’s night 43, 3 of 3") and report(tab).contains(" 27 steps,")
    expect tab.is_disabled(night_button("Next night"))
      and tab.is_focused(night_button("Next night"))
  }

  press_keys(tab, "shift+tab shift+tab up")
  expect report(tab).starts_with("Pile 11-20 is empty. My own night")
  expect tab.count(css(".meeting")) == 4 and writing(tab, ".counter") == "1,000 nights"
  expect words(tab, "lane-gaps").ends_with(left_open)
    and not words(tab, "streets-piles").contains("empty")

  // These presses don't wait for the page, and each counts.
  press_keys(tab, "end tab tab")
  for _ in 1..212 { tab.press("enter") }
  expect report(tab)
    == "Here’s night 590, 212 of 678 on pile 91-100. It has 1 goodnight, and its longest gap is 100 steps, from the door to dawn."
  expect tab.count(css(".open-dot.goodnight")) == 1
}

test "a finger that scrolls from a pile opens nothing, and a tap leads to a night that strays far" {
  set_time_limit(180s)
  tab = open_story(window: (390, 760), frame_rate: 60, has_touch: true)
  chart = css(".pile-columns")
  scroll_to(tab, "stars-piles", share: 0.3)
  (x, top) = (tab.bounding_box(chart).width * 0.61, scrolled(tab))
  tab.finger_down(chart, x, 70.0)
  tab.finger_move(chart, x, 20.0)
  tab.finger_up()
  expect scrolled(tab) > top and report(tab).starts_with("My own night")

  tab.finger_down(chart, x, 70.0)
  tab.finger_up()
  place = tab.bounding_box(night_button("Next night"))
  for _ in 1..55 {
    tab.tap(night_button("Next night"))
    expect tab.bounding_box(night_button("Next night")) == place
  }

  expect report(tab).starts_with("Here’s night 953, 55 of 56 on pile 2. It has 2 goodnights,")
  expect report(tab).ends_with("from step 2 to dawn. From here, one star may hide another.")
    and tab.count(css(".report button")) == 0
  for uncle in Uncle.all {
    trail = points(tab, ".trail.{uncle.name}")
    expect trail.size == 101 and trail.all(at => 70.0 < at.x < 750.0 and 170.0 < at.y < 515.0)
  }

  compass = tab.bounding_box(css(".compass"))
  expect tab.bounding_boxes(css(".figure")).all(box => box.y > compass.y + compass.height)
  expect tab.bounding_boxes(css(".current .picker > *"))
    .all(box => min(box.width, box.height) >= 44.0)
}

test "Choose a pile closes an age's night at both of its charts, and leaves another age's open" {
  set_time_limit(120s)
  tab = open_tab("/?seed=1864")
  for (passage, pile) in [("lane-piles", "5"), ("streets-piles", "2")] {
    scroll_to(tab, passage)
    click_pile(tab, pile)
  }

  scroll_to(tab, "lane-gaps")
  expect report(tab).starts_with("Here’s night 21, 193 of 207 on pile 91-100.")
  tab.type(pile_list(), "Choose a pile")
  for (passage, said) in [
    ("lane-gaps", "My own night"),
    ("lane-piles", "My own night"),
    ("streets-piles", "Here’s night 27, 1 of 156 on pile 2."),
    ("streets-gaps", "Here’s night 27, 37 of 101 on pile 81-90."),
  ] {
    scroll_to(tab, passage)
    expect report(tab).starts_with(said)
  }
}
