// The buttons that lead from one goodnight to the next.
import test_tabs { BrowserTab, css, open_tab, wait }
import ./by_hand { meetings }
import ./page_helpers { next_button, previous_button, scroll_to, scrolled, words }
import ./slate_helpers { writing }
import ./story { Story }

with test_tabs

fn expect_step(tab: BrowserTab, age: Age, step: Int) {
  expect tab.texts(css("#the-{age.name}-walk.current h3"))
    == [if step == 0 { "Ready" } else { "Step {step}" }]
  expect writing(tab, ".counter") == "step {step}"
}

// The wait lets the page hear of the scroll, and read the step back from where that ended.
fn expect_press(tab: BrowserTab, age: Age, button: Str, step: Int) {
  tab.click(button)
  wait(50ms)
  expect_step(tab, age, step)
}

type Input = mouse | finger | key

test "Next shows the whole quarrel in the lane, and stays under the mouse, the finger or the focus" {
  set_time_limit(180s)
  (width, height, input) =
    each((1280, 800, Input.mouse), (390, 760, Input.finger), (640, 360, Input.key))
  (tab, next) = (open_tab("/?seed=1864"), next_button(:lane))
  tab.resize(width, height)
  scroll_to(tab, "lane-walk", share: 0.0)
  place = tab.bounding_box(next)
  if input == :key { tab.focus(next) }
  for step in [5, 12, 13, 19, 24, 27, 30, 41, 42, 43, 51, 52, 67, 68, 74, 76, 100, 100] {
    match input {
      :mouse => {
        tab.point_at(next, 10.0, 10.0)
        tab.pointer_down()
        tab.pointer_up()
      }
      :finger => {
        tab.finger_down(next, 10.0, 10.0)
        tab.finger_up()
      }
      :key => tab.press("enter")
    }

    wait(50ms)
    expect_step(tab, :lane, step)
    expect words(tab, "lane-walk").contains("Bump!") == (step < 100)
    expect words(tab, "lane-walk").contains("Is that my umbrella?") == (step == 12)
    expect tab.is_focused(next) and tab.bounding_box(next) == place
  }
}

test "the buttons go on from where the reader scrolled, and scrolling from where they led" {
  set_time_limit(120s)
  tab = open_tab("/?seed=1864")
  scroll_to(tab, "streets-walk", share: 0.3)
  for (step, count) in [(57, 2), (58, 3)] {
    expect_press(tab, :streets, next_button(:streets), step)
    expect words(tab, "streets-walk").contains("That makes {count} goodnights")
  }

  tab.scroll_by(css(".slate"), 0.0, 40.0)
  wait(100ms)
  expect_step(tab, :streets, 60)
  for step in [58, 57, 1, 0] { expect_press(tab, :streets, previous_button(:streets), step) }
}

test "a goodnight at dawn is shown once" {
  set_time_limit(120s)
  tab = open_tab("/?seed=25")
  scroll_to(tab, "lane-walk", share: 0.96)
  expect tab.is_enabled(next_button(:lane))
  expect_press(tab, :lane, next_button(:lane), 100)
  expect words(tab, "lane-walk").contains("Bump! That makes 33 goodnights")
  expect tab.is_disabled(next_button(:lane))
  expect_press(tab, :lane, previous_button(:lane), 96)
}

test "Previous at the door and Next at dawn are unavailable, and don't even scroll" {
  set_time_limit(120s)
  tab = open_tab("/")
  for (share, button) in [(-0.05, previous_button(:lane)), (1.05, next_button(:lane))] {
    scroll_to(tab, "lane-walk", share: share)
    top = scrolled(tab)
    expect tab.is_disabled(button) and tab.count(css(".current [aria-disabled=true]")) == 1
    tab.focus(button)
    tab.press("enter")
    wait(50ms)
    expect scrolled(tab) == top
  }
}

test "quick presses each count" {
  set_time_limit(120s)
  tab = open_tab("/?seed=1864")
  scroll_to(tab, "lane-walk", share: 0.0)
  tab.set_frame_rate(1)
  tab.double_click(next_button(:lane))
  for key in ["enter", "enter", "space", "space"] { tab.press(key) }
  expect_step(tab, :lane, 27)
  wait(2s)
  expect_step(tab, :lane, 27)
}

fn all_shown(tab: BrowserTab, age: Age) -> List<Text?> {
  [
    words(tab, "{age.name}-walk"),
    tab.attribute(css(".trail.ivo"), "d"),
    tab.attribute(css(".trail.otto"), "d"),
  ]
}

test "on the busiest nights, both buttons show every goodnight, just as scrolling does" {
  set_time_limit(300s)
  (seed, age) = each((1498, Age.lane), (5803, Age.streets))
  met = meetings(Story(seed).chapter(age).told.night).filter(step => step < 100)
  tab = open_tab("/?seed={seed}")
  tab.resize(320, 256)
  scrolled = met.map(step => {
    scroll_to(tab, "{age.name}-walk", share: F64(step) / 100.0)
    all_shown(tab, age)
  })

  scroll_to(tab, "{age.name}-walk", share: 0.0)
  for i, step in met {
    expect_press(tab, age, next_button(age), step)
    expect all_shown(tab, age) == scrolled[i]
  }

  expect_press(tab, age, next_button(age), 100)
  for i, step in reverse met {
    expect_press(tab, age, previous_button(age), step)
    expect all_shown(tab, age) == scrolled[i]
  }
}
