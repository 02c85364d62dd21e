// The page in windows of all shapes.
import random
import test_tabs { css, open_tab, wait }
import ./night { Age, Coin }
import ./page_helpers {
  click_pile, coin_button, is_in_sight, mends_night_6, next_button, night_button, open_parted,
  open_story, pile_list, previous_button, scroll_to, scrolled, try_a_coin, turn_coin, verdict,
  visibility_of,
}
import ./script { beats }
import ./slate_helpers { pile_labels }

with test_tabs

// Some real windows, and then others that are drawn. The first is a laptop that's zoomed to 400%.
fn windows(drawn: Size) -> List<(Int, Int)> {
  var rng = random.new(1)
  [
    (320, 256), (320, 454), (390, 760), (490, 320), (568, 270), (568, 320), (640, 480), (740, 740),
    (844, 390), (1280, 800),
  ] + List.filled_by(drawn, _ => (rng.between(320, 1000), rng.between(256, 1000)))
}

test "on a small phone that's held sideways, the quarrel can be read as they walk" {
  set_time_limit(120s)
  tab = open_tab("/")
  tab.resize(640, 360)
  scroll_to(tab, "lane-walk")
  expect visibility_of(tab, css("#the-lane-walk blockquote"), 360).hidden_below == 0.0
}

test "in any window, words that stay put can be read to their end" {
  set_time_limit(300s)
  tab = open_tab("/")
  tab.set_reduced_motion(true)

  // A miss and the second hint make the tray its tallest.
  scroll_to(tab, "coin", share: 0.3)
  tab.click(coin_button(:ivo, :copper))
  for _ in 0..2 { tab.click("Ask for a hint") }

  var cut_off = List<Text>()
  for (width, height) in windows(24) {
    tab.resize(width, height)
    expect not tab.overflows_horizontally(css("html"))
    for (passage, end) in [
      ("lane-walk", ".ivo"), ("streets-walk", ".ivo"), ("stars-walk", ".aside"),
      ("lane-crowd", ".score"), ("coin", ".hint"),
    ] {
      words = css("#the-{passage} .words")
      scroll_to(tab, passage, share: if passage == "stars-walk" { 0.76 } else { 0.3 })
      top = tab.bounding_box(words).y
      tab.scroll_by(css(".slate"), 0.0, 10.0)
      if (tab.bounding_box(words).y - top).abs() > 5.0 { continue }

      if not is_in_sight(tab, "#the-{passage} {end}", height) { tab.scroll_by(words, 0.0, 300.0) }
      if not is_in_sight(tab, "#the-{passage} {end}", height) {
        cut_off.push("{passage} at {width} by {height}")
      }
    }
  }

  expect cut_off == []
}

test "in any window, a walk's buttons stay put and in sight, from its first line to its last" {
  set_time_limit(300s)
  tab = open_tab("/")
  for i, (width, height) in windows(12) {
    age = Age.all[i % 2]
    (passage, buttons) = ("{age.name}-walk", css("#the-{age.name}-walk button"))
    tab.resize(width, height)
    scroll_to(tab, passage)
    places = tab.bounding_boxes(buttons)
    said = tab.bounding_box(css(".current .words"))
    expect is_in_sight(tab, ".current .stops", height) and not places.any(box => box.overlaps(said))
    expect not tab.overflows_horizontally(css(".current .stops"))
    for (share, button) in [(-0.13, next_button(age)), (1.19, previous_button(age))] {
      scroll_to(tab, passage, share: share)
      expect tab.bounding_boxes(buttons) == places
      tab.click(button)
      wait(50ms)
      expect tab.bounding_boxes(buttons) == places and tab.has_text(css(".current"), "Bump!")
    }
  }
}

test "in any window, a chart's controls stay put, and a choice brings Polly's words into sight" {
  set_time_limit(400s)
  tab = open_tab("/")
  controls = css(".current .picker > *")
  for i, (width, height) in windows(8) {
    passage = "{Age.all[i / 6].name}-{["piles", "gaps"][i % 2]}"
    tab.resize(width, height)
    scroll_to(tab, passage)
    (places, length) = (tab.bounding_boxes(controls), tab.bounding_box(css("main")).height)
    expect is_in_sight(tab, ".current .picker", height)
    expect not tab.overflows_horizontally(css(".current .picker"))
    click_pile(tab, pile_labels(passage).last() else panic("a chart has piles"))
    for (share, label) in [
      (-0.12, "Next night"), (1.19, "Previous night"), (0.0, "Close this night"),
    ] {
      scroll_to(tab, passage, share: share)
      expect tab.bounding_boxes(controls) == places
      tab.click(night_button(label))
      wait(50ms)
      expect tab.bounding_boxes(controls) == places and tab.is_focused(night_button(label))
      expect tab.count(css("#the-{passage}.current, .pile-columns")) == 2
      expect tab.bounding_box(css("main")).height == length

      // In the smallest windows, the words fill what room there is.
      said = css(".current .report")
      visibility = visibility_of(tab, said, height)
      expect visibility.seen >= min(tab.bounding_box(said).height, visibility.room - 8.0) - 1.0
    }
  }
}

test "in any window, a night's offer can be reached, and its tray can be read to the end" {
  set_time_limit(600s)
  tab = open_tab("/?seed=1864")
  tab.set_reduced_motion(true)
  open_parted(tab, 5)
  var cut_off = List<Text>()

  // The last few are just tall enough for this tray to stay put.
  for (width, height) in windows(4)
      + [(320, 1060), (1000, 1060), (612, 610), (642, 514), (1400, 514)] {
    tab.resize(width, height)
    scroll_to(tab, "stars-piles")
    tab.press_in(pile_list(), "shift+tab")
    wait(50ms)
    expect tab.is_focused(night_button("Try a coin on this night"))
      and is_in_sight(tab, ":focus", height)
    tab.press("enter")
    wait(50ms)
    expect tab.count(css("#the-coin.current:focus")) == 1 and is_in_sight(tab, ".whose", height)
    expect not tab.overflows_horizontally(css("html"))

    // A miss and the second hint make the tray its tallest.
    turn_coin(tab, Coin { step: 100, uncle: :otto, metal: :copper })
    for _ in 0..2 { tab.press_in("Ask for a hint", "enter") }
    scroll_to(tab, "coin", share: 0.3)
    top = tab.bounding_box(css(".whose")).y
    tab.scroll_by(css(".slate"), 0.0, 10.0)
    stays_put = (tab.bounding_box(css(".whose")).y - top).abs() <= 5.0
    if stays_put and not is_in_sight(tab, ".hint", height) { cut_off.push("{width} by {height}") }

    tab.press_in("Back to Polly’s night", "enter")
    wait(50ms)
    expect tab.count(css("#the-coin.current:focus")) == 1 and is_in_sight(tab, ".when", height)
  }

  expect cut_off == []
}

test "on a phone, winning another night shows the verdict and the way on, and so does its address" {
  set_time_limit(180s)
  tab = open_story(window: (390, 760))
  open_parted(tab, 5)
  try_a_coin(tab)
  place = scrolled(tab)
  turn_coin(tab, mends_night_6)
  wait(2s)
  expect scrolled(tab) == place
  for _ in 0..2 {
    expect verdict(tab).contains("bump!")
    for part in [".whose", ".verdict", "[href='#the-ending']"] {
      expect is_in_sight(tab, part, 760)
    }

    tab.visit("/?seed=1864&night=6&coin=4-ivo-silver")
    wait(200ms)
  }
}

test "a win scrolls the foot of another night's tray into sight, unless the reader has left" {
  set_time_limit(180s)
  tab = open_story("/?seed=1864&night=6", window: (390, 760))
  wait(200ms)
  scroll_to(tab, "coin", share: 0.15)
  turn_coin(tab, mends_night_6)
  expect not is_in_sight(tab, "#the-coin .row", 760)
  wait(2s)
  expect is_in_sight(tab, ".verdict", 760) and is_in_sight(tab, "[href='#the-ending']", 760)
  expect tab.is_focused(css("[aria-pressed=true]"))

  tab.click("Put it back")
  turn_coin(tab, mends_night_6)
  tab.click(css("nav a", text: "The lane"))
  wait(2s)
  expect verdict(tab).contains("bump!") and tab.count(css("#the-lane-setting.current")) == 1
}

test "in any window, an address opens with Polly's verdict or her remark in sight" {
  set_time_limit(400s)
  tab = open_tab("/")
  var cut_off = List<Text>()
  for (width, height) in windows(0) {
    tab.resize(width, height)
    for parts in ["night=6&coin=4-ivo-silver", "night=0"] {
      tab.visit("/?seed=1864&{parts}")
      wait(100ms)
      if not is_in_sight(tab, ".verdict", height) or tab.count(css("#the-coin.current")) == 0 {
        cut_off.push("{parts} at {width} by {height}")
      }
    }
  }

  expect cut_off == []
}

test "in an upright window, Shift+Tab from the seed doesn't go behind the slate" {
  set_time_limit(120s)
  tab = open_tab("/")
  tab.resize(390, 760)
  scroll_to(tab, "colophon")
  tab.press_in("Seed", "shift+tab")
  expect tab.is_focused("Back to the coins") and is_in_sight(tab, ":focus", 760)
}

test "after the story starts again, the keyboard is at its top too" {
  set_time_limit(120s)
  tab = open_tab("/")
  tab.press_in(each("Seed", "Tell this one", "Toss new coins"), "enter")
  wait(200ms)
  expect tab.count(css("#the-colophon :focus")) == 0
  tab.press("shift+tab")
  expect tab.is_focused(css("nav a", text: "One coin"))
  expect tab.count(css("#the-cover.current")) == 1
}

test "in any window, each control that Tab reaches is in sight, beside its own picture" {
  set_time_limit(1200s)
  tab = open_tab("/")
  var lost = List<Text>()
  for (width, height) in windows(6) {
    tab.resize(width, height)
    scroll_to(tab, "colophon")
    tab.focus("Toss new coins")
    for (key, last) in [("shift+tab", previous_button(:lane)), ("tab", "Toss new coins")] {
      while not tab.is_focused(last) {
        tab.press(key)
        wait(50ms)
        if not is_in_sight(tab, ":focus", height)
            or tab.count(css(":is(.long, .piled):not(.current) :focus")) > 0 {
          lost.push("{tab.name_of(css(":focus"))} at {width} by {height}")
        }
      }
    }
  }

  expect lost == []
}

test "turning a phone sideways leaves the reader at the coins" {
  set_time_limit(120s)
  tab = open_tab("/")
  tab.resize(390, 760)
  scroll_to(tab, "coin", share: 0.3)
  tab.resize(760, 390)
  wait(100ms)
  expect tab.attribute(css(".current"), "id") == "the-coin"
}

test "wherever the reader is, another window shows the same passage and the same step" {
  set_time_limit(300s)
  var rng = random.new(2)
  sizes = windows(beats.size)
  tab = open_tab("/")
  for i, beat in beats {
    scroll_to(tab, "{beat.id()}".replace("the-", ""), share: F64(rng.below(50)) / 100.0)
    heading = tab.texts(css("[id$=walk].current h3"))
    tab.resize(sizes[i].0, sizes[i].1)
    wait(100ms)
    expect tab.attribute(css(".current"), "id") == "{beat.id()}"
    expect tab.texts(css("[id$=walk].current h3")) == heading
  }
}

test "a reader who hasn't scrolled stays at the top in any window" {
  set_time_limit(120s)
  tab = open_tab("/")
  for (width, height) in windows(0) {
    tab.resize(width, height)
    wait(100ms)
    expect scrolled(tab) == 0.0
  }
}
