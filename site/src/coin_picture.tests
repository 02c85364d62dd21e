// A finger on the last chart, and on the tray beside it.
import random
import test_tabs { css, wait }
import ./page_helpers { coin_button, open_story, scroll_to, scrolled, turn_coin, verdict, words }
import ./slate_helpers { pixels_to_step }

with test_tabs

test "a finger that scrolls from the chart leaves the tray and the wipe alone, and a tap doesn't" {
  set_time_limit(120s)
  (tab, chart) = (open_story(window: (390, 760), has_touch: true), css(".scrubber"))
  scroll_to(tab, "coin", share: 0.3)
  turn_coin(tab, Coin { step: 27, uncle: :ivo, metal: :copper })
  wait(300ms)
  top = scrolled(tab)
  tab.finger_down(chart, pixels_to_step(tab, 75), 60.0)
  tab.finger_move(chart, pixels_to_step(tab, 75), 10.0)
  tab.finger_up()
  expect scrolled(tab) > top
  expect tab.value("Go back to step") == "27" and tab.count(css(".sleeve")) == 1
  wait(5s)
  expect verdict(tab).contains("And at step 53, bump!")

  tab.finger_down(chart, pixels_to_step(tab, 75), 60.0)
  tab.finger_up()
  expect tab.value("Go back to step") == "75"
  expect verdict(tab).contains("Ivo’s copper at step 27 now says")
}

type Gesture = scroll | interrupted | tap | drag

test "wherever it lands and however it wavers, a finger picks a step only by a tap or a drag" {
  set_time_limit(180s)
  var rng = random.new(1), step = 30
  (tab, chart) = (open_story(window: (390, 760), has_touch: true), css(".scrubber"))
  for turn in 0..32 {
    scroll_to(tab, "coin", share: 0.3)
    from = rng.between(1, 100)
    (x, y) = (pixels_to_step(tab, from), F64(rng.between(20, 70)))
    tab.finger_down(chart, x + F64(rng.between(-7, 7)), y + F64(rng.between(-3, 3)))
    tab.finger_move(chart, x, y)
    expect tab.value("Go back to step") == "{step}"

    match Gesture.all[turn % 4] {
      :scroll => {
        top = scrolled(tab)
        tab.finger_move(chart, x + F64(rng.between(-15, 15)), y + [-70.0, 70.0][rng.below(2)])
        tab.finger_up()
        expect scrolled(tab) != top
      }
      :interrupted => tab.cancel_touch()
      :tap => {
        step = from
        tab.finger_up()
      }
      :drag => {
        step = (from + rng.between(20, 80)) % 100 + 1
        tab.finger_move(chart, pixels_to_step(tab, step), y + F64(rng.between(-15, 15)))
        expect tab.value("Go back to step") == "{step}"
        tab.finger_up()
      }
    }

    expect tab.value("Go back to step") == "{step}"
  }
}

test "a finger that scrolls from one of the tray's controls only scrolls" {
  set_time_limit(120s)
  tab = open_story(window: (390, 760), has_touch: true)
  scroll_to(tab, "coin", share: 0.3)
  for control in ["Go back to step", coin_button(:ivo, :gold), "Ask for a hint"] {
    (top, tray) = (scrolled(tab), words(tab, "coin"))
    tab.finger_down(control, 20.0, 15.0)
    tab.finger_move(control, 20.0, -35.0)
    tab.finger_up()
    expect scrolled(tab) > top and words(tab, "coin") == tray
    expect tab.value("Go back to step") == "30"
  }
}

test "a tap or a drag on the slider still picks a step" {
  set_time_limit(120s)
  (tab, slider) = (open_story(window: (390, 760), has_touch: true), "Go back to step")
  scroll_to(tab, "coin", share: 0.3)
  end = tab.bounding_box(slider).width - 2.0
  tab.finger_down(slider, end, 15.0)
  tab.finger_up()
  expect words(tab, "coin").starts_with("Step 100 ")
  tab.finger_down(slider, end / 2.0, 15.0)
  tab.finger_move(slider, 2.0, 15.0)
  expect words(tab, "coin").starts_with("Step 1 ")
  tab.finger_up()
  expect words(tab, "coin").starts_with("Step 1 ")
}

test "two fingers that move up the chart together pick no step" {
  set_time_limit(120s)
  (tab, chart) = (open_story(window: (390, 760), has_touch: true), css(".scrubber"))
  scroll_to(tab, "coin", share: 0.3)
  for finger in 1..=2 {
    tab.finger_down(chart, pixels_to_step(tab, 40 * finger), 60.0, finger: finger)
  }

  for finger in 1..=2 {
    tab.finger_move(chart, pixels_to_step(tab, 40 * finger), 10.0, finger: finger)
  }

  for finger in 1..=2 { tab.finger_up(finger: finger) }
  expect tab.value("Go back to step") == "30"
}
