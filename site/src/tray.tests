import test_tabs { BrowserTab, css, wait }
import ./by_hand { meetings }
import ./chalk { Point }
import ./page_helpers { open_story, scroll_to, turn_coin, verdict }
import ./slate_helpers { pixels_to_step, points, slate_unit, step_x, writing }
import ./story { Story }

with test_tabs

// With seed 1931, Ivo passes Otto one silver coin away at step 63.
const lucky = Coin { step: 33, uncle: :ivo, metal: :silver }
const unlucky = Coin { step: 20, uncle: :otto, metal: :gold }

fn trails(tab: BrowserTab) -> List<List<Point>> {
  [points(tab, ".trail.ivo"), points(tab, ".trail.otto")]
}

test "the tray has the coins of the chosen step, and only the one that's pressed turns" {
  set_time_limit(120s)
  night = Story(1931).parting.night
  tab = open_story("/?seed=1931")
  scroll_to(tab, "coin", share: 0.4)
  turn_coin(tab, unlucky)
  for step in [1, 19, 20, 21, 100] {
    tab.type("Go back to step", "{step}")
    coins = Uncle.all.flat_map(uncle => Metal.all.map(metal => Coin { step, uncle, metal }))
    expect tab.texts(css(".disc")).map(letter => letter == "H")
      == coins.map(coin => (night.face(coin) == :heads) != (coin == unlucky))
  }
}

test "the right coin buys a goodnight, and the umbrella changes hands" {
  set_time_limit(120s)
  expect meetings(Story(1931).parting.night.turned(lucky)) == [63]
  tab = open_story("/?seed=1931")
  scroll_to(tab, "coin", share: 0.4)
  turn_coin(tab, lucky)
  wait(5s)
  expect verdict(tab).ends_with("And at step 63, bump! You’ve bought them another goodnight.")
  expect writing(tab, ".counter") == "step 63" and writing(tab, ".greeting") == "goodnight again!"
  expect tab.count(css(".meeting")) == 1 and tab.count(css(".otto .umbrella")) == 1
  expect points(tab, ".distance")[63].y == points(tab, ".rule-0")[0].y
  tab.type("Go back to step", "62")
  expect tab.count(css(".ivo .umbrella")) == 1
}

test "a coin moves its owner's path from that step on, all in one piece, and nothing else" {
  set_time_limit(120s)
  tab = open_story("/?seed=1931")
  scroll_to(tab, "coin", share: 0.4)
  before = trails(tab)
  turn_coin(tab, unlucky)
  wait(5s)
  after = trails(tab)
  expect verdict(tab).contains("No goodnight.") and tab.count(css(".meeting")) == 0
  expect after[0] == before[0] and after[1][..20] == before[1][..20]
  rise = after[1][20].y - before[1][20].y
  expect rise.abs() > 5.0
  for step in 20..=100 {
    expect after[1][step].x == before[1][step].x
    expect (after[1][step].y - before[1][step].y).is_near(rise, 0.2)
  }
}

test "turning a second coin puts the first back" {
  set_time_limit(120s)
  tab = open_story("/?seed=1931")
  scroll_to(tab, "coin", share: 0.4)
  before = trails(tab)
  turn_coin(tab, lucky)
  turn_coin(tab, unlucky)
  wait(5s)
  expect verdict(tab).starts_with("Otto’s gold at step 20") and trails(tab)[0] == before[0]
}

test "a coin goes back if it's pressed again, or by the button" {
  set_time_limit(120s)
  tab = open_story("/?seed=1931")
  scroll_to(tab, "coin", share: 0.4)
  before = trails(tab)
  turn_coin(tab, lucky)
  if each(true, false) { turn_coin(tab, lucky) } else { tab.click("Put it back") }
  wait(5s)
  expect trails(tab) == before and tab.is_disabled("Put it back")
  expect verdict(tab).starts_with("Slide to a step")
}

test "dragging on the chart picks a step, until the drag ends or is interrupted" {
  set_time_limit(120s)
  tab = open_story("/?seed=1931")
  scroll_to(tab, "coin", share: 0.4)
  chart = css(".scrubber")
  tab.point_at(chart, pixels_to_step(tab, 50), 40.0)
  tab.pointer_down()
  expect tab.value("Go back to step") == "50" and points(tab, ".cursor")[0].x == step_x(50)
  tab.point_at(chart, 5.0, 40.0)
  tab.pointer_up()
  tab.point_at(chart, pixels_to_step(tab, 50), 40.0)
  expect tab.value("Go back to step") == "1"
  tab.finger_down(chart, pixels_to_step(tab, 50), 40.0)
  tab.finger_move(chart, 790.0 * slate_unit(tab), 40.0)
  tab.cancel_touch()
  tab.point_at(chart, 200.0, 40.0)
  expect tab.value("Go back to step") == "100"
}

test "the old path smears under the sleeve, and the verdict waits for the new one" {
  set_time_limit(120s)
  tab = open_story("/?seed=1931")
  scroll_to(tab, "coin", share: 0.4)
  before = trails(tab)
  turn_coin(tab, lucky)
  wait(700ms)
  expect tab.count(css(".sleeve")) == 1 and verdict(tab).ends_with("Mind my sleeve…")
  expect trails(tab)[0] == before[0][..33] and trails(tab)[1] == before[1]
  expect tab.count(css(".meeting")) == 0
  wait(5s)
  expect tab.count(css(".sleeve")) == 0 and tab.count(css(".unwiped")) == 0
  expect points(tab, ".smear .old-trail") == before[0][32..]
  tab.click("Put it back")
  expect tab.count(css(".smear")) == 0
}

test "moving the slider in the middle of a wipe finishes the drawing" {
  set_time_limit(120s)
  tab = open_story("/?seed=1931")
  scroll_to(tab, "coin", share: 0.4)
  turn_coin(tab, lucky)
  wait(500ms)
  tab.type("Go back to step", "10")
  expect trails(tab)[0].size == 101 and tab.count(css(".sleeve")) == 0
  wait(2s)
  expect writing(tab, ".counter") == "step 10" and verdict(tab).contains("bump!")
}

test "the first and the last coin can be turned" {
  set_time_limit(120s)
  tab = open_story("/?seed=1931")
  scroll_to(tab, "coin", share: 0.4)
  for step in [1, 100] {
    turn_coin(tab, Coin { ..unlucky, step })
    wait(6s)
    expect trails(tab)[1].size == 101 and verdict(tab).starts_with("Otto’s gold at step {step} now")
  }
}

test "a reader who has asked for less motion gets the answer at once" {
  set_time_limit(120s)
  tab = open_story("/?seed=1931")
  scroll_to(tab, "coin", share: 0.4)
  tab.set_reduced_motion(true)
  turn_coin(tab, lucky)
  expect verdict(tab).contains("bump!") and tab.count(css(".smear")) == 1
}
