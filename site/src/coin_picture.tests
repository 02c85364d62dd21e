// A finger on the last chart.
import test_tabs { BrowserTab, css, open_blank_tab, wait }
import ./reader { scroll_to, turn_coin }

with test_tabs

fn open_on_phone() -> BrowserTab {
  tab = open_blank_tab()
  tab.add_touch_screen()
  tab.resize(390, 760)
  tab.visit("/?seed=1864")
  tab.set_frame_rate(10)
  scroll_to(tab, "coin", share: 0.3)
  tab
}

// How far across the chart a step is, in pixels.
fn across(tab: BrowserTab, step: Int) -> F64 {
  (80.0 + 6.6 * F64(step)) * tab.bounding_box(css(".scrubber")).width / 800.0
}

test "a finger that scrolls from the chart leaves the tray and the wipe alone, and a tap doesn't" {
  set_time_limit(120s)
  (tab, chart) = (open_on_phone(), css(".scrubber"))
  turn_coin(tab, Coin { step: 27, uncle: :ivo, metal: :copper })
  wait(300ms)
  top = tab.bounding_box(css("main")).y
  tab.finger_down(chart, across(tab, 75), 60.0)
  tab.finger_move(chart, across(tab, 75), 10.0)
  tab.finger_up()
  expect tab.bounding_box(css("main")).y < top
  expect tab.value("Go back to step") == "27" and tab.count(css(".sleeve")) == 1
  wait(5s)
  expect tab.has_text(css(".verdict"), "And at step 53, bump!")

  tab.finger_down(chart, across(tab, 75), 60.0)
  tab.finger_up()
  expect tab.value("Go back to step") == "75"
  expect tab.has_text(css(".verdict"), "Ivo’s copper at step 27 now says")
}
