// Keys, once the reader has scrolled away from the control that they last used.
import test_tabs { BrowserTab, css, open_tab, wait }
import ./night { Coin }
import ./reader {
  next_button, night_button, pile_list, previous_button, report, scroll_to, turn_coin, words,
}

with test_tabs

fn open_story(width: Int = 1280, height: Int = 800) -> BrowserTab {
  tab = open_tab("/?seed=1864")
  tab.resize(width, height)
  tab.set_reduced_motion(true)
  tab
}

// How far down the page a key scrolls.
fn scrolled_by(tab: BrowserTab, key: Str) -> F64 {
  top = tab.bounding_box(css("main")).y
  tab.press(key)
  wait(500ms)
  top - tab.bounding_box(css("main")).y
}

fn open_pile_5() -> BrowserTab {
  tab = open_story()
  scroll_to(tab, "lane-piles")
  tab.type(pile_list(), "5 (54 nights)")
  wait(100ms)
  expect tab.is_focused(pile_list())
  tab
}

test "after Next night, Enter does nothing in the streets, and Space reads on" {
  set_time_limit(120s)
  tab = open_pile_5()
  tab.click(night_button("Next night"))
  expect report(tab).starts_with("Here’s night 34, 2 of 54 ")
  scroll_to(tab, "streets-setting")
  expect scrolled_by(tab, "enter") == 0.0
  expect 600.0 < scrolled_by(tab, "space") <= 800.0
  scroll_to(tab, "lane-piles")
  expect report(tab).starts_with("Here’s night 34, 2 of 54 ")
}

test "after the list of piles, Down and Page Down read on in the streets" {
  set_time_limit(120s)
  tab = open_pile_5()
  scroll_to(tab, "streets-setting")
  expect 0.0 < scrolled_by(tab, "down") < 100.0
  expect 600.0 < scrolled_by(tab, "pagedown") <= 800.0
  scroll_to(tab, "lane-piles")
  expect report(tab).starts_with("Here’s night 21, 1 of 54 ")
}

test "after a button in the lane's walk, Space reads on in the streets" {
  set_time_limit(120s)
  tab = open_story()
  scroll_to(tab, "lane-walk")
  tab.click(each(previous_button(:lane), next_button(:lane)))
  scroll_to(tab, "streets-setting")
  expect 600.0 < scrolled_by(tab, "space") <= 800.0
}

test "with no scrolling by hand, Space goes on working Next goodnight" {
  set_time_limit(120s)
  tab = open_story()
  scroll_to(tab, "lane-walk", share: 0.0)
  tab.focus(next_button(:lane))
  for step in [5, 12, 13] {
    tab.press("space")
    wait(100ms)
    expect tab.texts(css(".current h3")) == ["Step {step}"] and tab.is_focused(next_button(:lane))
  }
}

test "at the ending, keys leave the coin, the slider and the hint alone" {
  set_time_limit(180s)
  (width, height) = each((1280, 800), (390, 760))
  tab = open_story(width: width, height: height)
  scroll_to(tab, "coin", share: 0.4)
  tab.click("Ask for a hint")
  hint = tab.texts(css(".hint"))
  scroll_to(tab, "ending", share: 0.7)
  expect scrolled_by(tab, "space") > 100.0 and tab.texts(css(".hint")) == hint

  scroll_to(tab, "coin", share: 0.4)
  tab.type("Go back to step", "40")
  expect tab.is_focused("Go back to step")
  scroll_to(tab, "ending", share: 0.7)
  expect scrolled_by(tab, "down") > 0.0 and tab.value("Go back to step") == "40"

  scroll_to(tab, "coin", share: 0.4)
  turn_coin(tab, Coin { step: 5, uncle: :otto, metal: :copper })
  expect tab.has_text(css(".verdict"), "And at step 53, bump!")
  ending = words(tab, "ending")
  scroll_to(tab, "ending", share: 0.7)
  expect scrolled_by(tab, "space") > 100.0
  expect words(tab, "ending") == ending and ending.contains("step 53")
  expect tab.address() == "/?seed=1864&coin=5-otto-copper"
}
