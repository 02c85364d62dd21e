// Keys, once the reader has scrolled away from the control that they last used. That Tab brings a
// control into sight is in windows.tests.
import random
import test_tabs { BrowserTab, css, wait }
import ./night { Age, Coin, Metal, Uncle }
import ./page_helpers {
  click_pile, coin_button, next_button, night_button, open_parted, open_story, pile_list,
  previous_button, report, scroll_to, scrolled, turn_coin, verdict, visibility_of, words,
}

with test_tabs

// How far down the page a key scrolls.
fn scrolled_by(tab: BrowserTab, key: Str) -> F64 {
  top = scrolled(tab)
  tab.press(key)
  wait(500ms)
  scrolled(tab) - top
}

fn open_pile_5() -> BrowserTab {
  tab = open_story(frame_rate: 60, reduces_motion: true)
  scroll_to(tab, "lane-piles")
  tab.type(pile_list(), "5 (54 nights)")
  wait(100ms)
  expect tab.is_focused(pile_list())
  tab
}

test "after Next night, Enter does nothing in the streets, and Space reads on" {
  set_time_limit(120s)
  tab = open_pile_5()
  tab.click(night_button("Next night"))
  expect report(tab).starts_with("Here’s night 34, 2 of 54 ")
  scroll_to(tab, "streets-setting")
  expect scrolled_by(tab, "enter") == 0.0
  expect 600.0 < scrolled_by(tab, "space") <= 800.0
  scroll_to(tab, "lane-piles")
  expect report(tab).starts_with("Here’s night 34, 2 of 54 ")
}

test "scrolling back to a control doesn't give it the keys again, but a click does" {
  set_time_limit(120s)
  tab = open_pile_5()
  tab.click(night_button("Next night"))
  for passage in ["streets-setting", "lane-piles"] { scroll_to(tab, passage) }
  tab.press("enter")
  expect report(tab).starts_with("Here’s night 34, 2 of 54 ")
  tab.click(night_button("Next night"))
  tab.press("enter")
  expect report(tab).starts_with("Here’s night 84, 4 of 54 ")
}

test "after the list of piles, Down and Page Down read on in the streets" {
  set_time_limit(120s)
  tab = open_pile_5()
  scroll_to(tab, "streets-setting")
  expect 0.0 < scrolled_by(tab, "down") < 100.0
  expect 600.0 < scrolled_by(tab, "pagedown") <= 800.0
  scroll_to(tab, "lane-piles")
  expect report(tab).starts_with("Here’s night 21, 1 of 54 ")
}

test "after a button in the lane's walk, Space reads on in the streets" {
  set_time_limit(120s)
  tab = open_story(frame_rate: 60, reduces_motion: true)
  scroll_to(tab, "lane-walk")
  tab.click(each(previous_button(:lane), next_button(:lane)))
  scroll_to(tab, "streets-setting")
  expect 600.0 < scrolled_by(tab, "space") <= 800.0
}

test "with no scrolling by hand, Space goes on working Next goodnight" {
  set_time_limit(120s)
  tab = open_story(frame_rate: 60, reduces_motion: true)
  scroll_to(tab, "lane-walk", share: 0.0)
  tab.focus(next_button(:lane))
  for step in [5, 12, 13] {
    tab.press("space")
    wait(100ms)
    expect tab.texts(css(".current h3")) == ["Step {step}"] and tab.is_focused(next_button(:lane))
  }
}

test "a control keeps the focus while the Tab that reached it is still held, though it's hidden" {
  set_time_limit(120s)
  tab = open_story(window: (390, 760), frame_rate: 60, reduces_motion: true)
  scroll_to(tab, "colophon")
  tab.focus("Seed")
  tab.key_down("shift")
  tab.key_down("tab")
  wait(300ms)
  expect visibility_of(tab, "Back to the coins", 760).seen <= 0.0
  tab.key_up("tab")
  wait(100ms)
  expect tab.is_focused("Back to the coins") and visibility_of(tab, css(":focus"), 760).seen > 8.0
}

test "at the ending, keys leave the coin, the slider and the hint alone" {
  set_time_limit(180s)
  (width, height) = each((1280, 800), (390, 760))
  tab = open_story(window: (width, height), frame_rate: 60, reduces_motion: true)
  scroll_to(tab, "coin", share: 0.4)
  tab.click("Ask for a hint")
  hint = tab.texts(css(".hint"))
  scroll_to(tab, "ending", share: 0.7)
  expect scrolled_by(tab, "space") > 100.0 and tab.texts(css(".hint")) == hint

  scroll_to(tab, "coin", share: 0.4)
  tab.type("Go back to step", "40")
  expect tab.is_focused("Go back to step")
  scroll_to(tab, "ending", share: 0.7)
  expect scrolled_by(tab, "down") > 0.0 and tab.value("Go back to step") == "40"

  scroll_to(tab, "coin", share: 0.4)
  turn_coin(tab, Coin { step: 5, uncle: :otto, metal: :copper })
  expect verdict(tab).contains("And at step 53, bump!")
  ending = words(tab, "ending")
  scroll_to(tab, "ending", share: 0.7)
  expect scrolled_by(tab, "space") > 100.0
  expect words(tab, "ending") == ending and ending.contains("step 53")
  expect tab.address() == "/?seed=1864&coin=5-otto-copper"
}

// With a night open among the stars that's offered, and another on the tray that's still unmended.
fn every_control() -> List<Text> {
  var controls = List<Text>()
  for age in [Age.lane, Age.streets] { controls.extend([previous_button(age), next_button(age)]) }
  for age in Age.all {
    for part in ["piles", "gaps"] {
      for place in 1..=4 {
        controls.push(css("#the-{age.name}-{part} .picker > :nth-child({place})"))
      }
    }
  }

  for uncle in Uncle.all {
    for metal in Metal.all { controls.push(coin_button(uncle, metal)) }
  }

  controls + [
    css("#offer-goodnights"), css("#offer-longest_gap"), "Back to Polly’s night", "Go back to step",
    "Ask for a hint", "Put it back", "Back to the coins", "Seed", "Tell this one", "Toss new coins",
  ]
}

// All that a control can change, except for a walk's step, which follows the scrolling.
fn choices(tab: BrowserTab) -> List<Text> {
  [tab.address(), words(tab, "coin"), tab.value("Seed")] + tab.texts(css(".report"))
}

test "however far any control is scrolled, it has the focus while it's seen, and no key once it's not" {
  set_time_limit(900s)
  (width, height) = each((1280, 800), (390, 760))
  var rng = random.new(width)
  tab = open_story(window: (width, height), frame_rate: 60, reduces_motion: true)
  tab.visit("/?seed=1864&night=6&coin=100-otto-copper")
  wait(100ms)
  for (passage, pile) in [("lane-piles", "11"), ("streets-piles", "3")] {
    scroll_to(tab, passage)
    click_pile(tab, pile)
  }

  open_parted(tab, 2)
  (controls, chosen) = (every_control(), choices(tab))
  expect controls.size == tab.count(css("article :is(a, button, input, select)"))
  for control in controls {
    tab.focus(control)
    for key in ["shift+tab", "tab"] { tab.press(key) }
    wait(100ms)
    is_pinned = tab.count(css(".pinned-bar :focus")) == 1
    pinned_in = if is_pinned { tab.attribute(css("section:has(:focus)"), "id") } else { none }

    // The last passages are too near the end to be scrolled off the top.
    is_near_end = tab.count(css(":is(#the-ending, #the-colophon) :focus")) == 1
    way = if is_near_end or rng.below(2) == 0 { -1.0 } else { 1.0 }
    var stride = F64(rng.between(20, 120))
    loop {
      // A pinned control isn't scrolled away, but fades with its passage.
      if pinned_in is some(id) {
        if tab.count(css("#{id}.current")) == 0 { break }
        expect tab.is_focused(control)
      } else {
        seen = visibility_of(tab, control, height).seen
        if seen <= 0.0 { break }
        expect seen < 8.0 or tab.is_focused(control)
      }

      tab.scroll_by(css(".slate"), 0.0, way * stride)
      wait(50ms)
      stride *= 1.5
    }

    expect scrolled_by(tab, "enter") == 0.0
    (key, way_on) = [("space", 1.0), ("down", 1.0), ("up", -1.0), ("pageup", -1.0)][rng.below(4)]
    expect 0.0 < scrolled_by(tab, key) * way_on <= F64(height)
    expect choices(tab) == chosen
  }
}
