// Other nights on the tray. With seed 1864, the white pile begins with nights 1, 3, 4, 5, 6 and 7.
import test_tabs { BrowserTab, css, wait }
import ./by_hand { apart_all_night }
import ./night { Night }
import ./page_helpers {
  click_pile, is_in_sight, mends_night_6, night_button, open_parted, open_story, report, scroll_to,
  try_a_coin, turn_coin, verdict, visibility_of, words,
}
import ./slate_helpers { charted_distances, expect_true_to_strokes, points, step_x, writing }
import ./story { Story }

with test_tabs

// The reader is at the tray, and this night is whole on the slate, with nothing done to it.
fn expect_afresh(tab: BrowserTab, night: Night) {
  expect tab.count(css("#the-coin.current")) == 1 and tab.value("Go back to step") == "30"
  expect writing(tab, ".counter") == "step 30" and verdict(tab).contains("Slide to a step")
  expect tab.count(css(".smear, .sleeve, .ring, .meeting")) == 0
  expect tab.texts(css(".hint")).join("") == ""
  expect charted_distances(tab) == apart_all_night(night)
  expect_true_to_strokes(tab, night, 100)
}

test "only a night that one coin mends is offered, even if that's at step 1" {
  set_time_limit(180s)
  tab = open_story()
  open_parted(tab, 1)
  expect words(tab, "stars-piles").contains("could reunite 459 of the pairs on the white pile")
  expect report(tab).starts_with("Here’s night 1, 1 of 736 ")
    and tab.count(css(".report button")) == 0
  expect report(tab).ends_with("No single coin reunites them. It would take 2 coins, at step 1.")
  for number in [3, 4] {
    tab.click(night_button("Next night"))
    expect report(tab).starts_with("Here’s night {number},")
    expect tab.texts(css(".current .report button")) == ["Try a coin on this night"]
  }

  // It's offered at the other chart too.
  scroll_to(tab, "stars-gaps", share: 0.7)
  try_a_coin(tab)
  expect tab.name_of(css(":focus")) == "The coins of night 4"
  expect tab.address() == "/?seed=1864&night=4"
  expect words(tab, "coin").starts_with("This is night 4.")
    and words(tab, "offer").contains("Here is night 4 again.")
  for _ in 0..4 {
    tab.click("Ask for a hint")
    expect tab.texts(css(".hint"))[0].replace(".", " ").contains(" step 1 ")
  }

  expect words(tab, "ending").contains("Of the 600 coins in night 4, 2 would bring")
  turn_coin(tab, Coin { step: 1, uncle: :ivo, metal: :copper })
  wait(2s)
  expect verdict(tab).contains("now says south. And at step 1, bump!")
}

test "another night takes over the whole puzzle, and its coin changes nothing on the piles" {
  set_time_limit(180s)
  tab = open_story()
  scroll_to(tab, "coin", share: 0.4)
  tab.click("Ask for a hint")
  turn_coin(tab, Coin { step: 27, uncle: :ivo, metal: :copper })
  open_parted(tab, 5)
  as_it_was = report(tab)
  expect as_it_was.starts_with("Here’s night 6, 5 of 736 on pile 0. It has no goodnight,")
  try_a_coin(tab)
  expect_afresh(tab, Story(1864).stars.crowd[5].night)
  apart = charted_distances(tab)
  expect List.filled_by(101, time => time).filter(time => apart[time] == 1) == [6, 7, 41]

  tab.click("Ask for a hint")
  expect tab.has_text(css(".hint"), "one coin apart at step 41.")
  expect tab.attribute(css(".ring"), "cx")?.to_float()?.round() == step_x(41).round()
  turn_coin(tab, mends_night_6)
  wait(2s)
  expect verdict(tab)
    .contains("now says west. And at step 6, bump! You’ve bought them 2 goodnights.")
  expect words(tab, "ending").contains("Of the 600 coins in night 6, 50 would have done it.")

  scroll_to(tab, "stars-piles")
  expect points(tab, ".unmet").size == 736 and writing(tab, ".pile-0 .size") == "736"
  expect report(tab) == as_it_was and tab.count(css(".meeting")) == 0
}

test "opening a night leaves the puzzle alone, and trying one or going back begins afresh" {
  set_time_limit(180s)
  (story, tab) = (Story(1864), open_story())
  open_parted(tab, 5)
  try_a_coin(tab)
  turn_coin(tab, mends_night_6)
  wait(6s)
  tray = words(tab, "coin")
  open_parted(tab, 6)
  expect report(tab).starts_with("Here’s night 7,")
  tab.click(night_button("Close this night"))
  expect words(tab, "coin") == tray and tray.contains("night 6.") and tray.contains("bump!")

  open_parted(tab, 5)
  try_a_coin(tab)
  expect_afresh(tab, story.stars.crowd[5].night)

  tab.click("Ask for a hint")
  turn_coin(tab, mends_night_6)
  wait(500ms)
  expect tab.count(css(".sleeve")) == 1
  tab.click("Back to Polly’s night")
  wait(300ms)
  expect_afresh(tab, story.parting.night)
  expect tab.name_of(css(":focus")) == "The coins of Polly’s night"
  tab.click("Ask for a hint")
  expect tab.has_text(css(".hint"), "one coin apart at step 53.")
  expect words(tab, "ending").contains("Of the 600 coins in that night, 54 would")
}

test "every telling closes all nights, and puts Polly's back on the tray" {
  set_time_limit(180s)
  retold = each(1864, 12)
  tab = open_story()
  for (passage, pile) in [("lane-piles", "15"), ("streets-gaps", "51-60")] {
    scroll_to(tab, passage)
    click_pile(tab, pile)
    expect report(tab).starts_with("Here’s night ")
  }

  open_parted(tab, 5)
  try_a_coin(tab)
  turn_coin(tab, mends_night_6)
  tab.type("Seed", "{retold}")
  tab.click("Tell this one")
  wait(100ms)
  expect tab.texts(css(".report")).count(said => said.starts_with("My own night")) == 6
  scroll_to(tab, "coin", share: 0.4)
  expect_afresh(tab, Story(retold).parting.night)
  expect words(tab, "coin").starts_with("Step 30")
}

test "a reload closes all nights and forgets the hints, but keeps the night on the tray" {
  set_time_limit(180s)
  tab = open_story()
  for (passage, pile) in [("lane-piles", "15"), ("streets-gaps", "51-60")] {
    scroll_to(tab, passage)
    click_pile(tab, pile)
    expect report(tab).starts_with("Here’s night ")
  }

  open_parted(tab, 3)
  try_a_coin(tab)
  tab.click("Ask for a hint")
  tab.type("Go back to step", "77")
  expect tab.address() == "/?seed=1864&night=4"
  tab.reload()
  wait(100ms)
  expect tab.texts(css(".report")).count(said => said.starts_with("My own night")) == 6
  expect_afresh(tab, Story(1864).stars.crowd[3].night)
  expect words(tab, "coin").starts_with("This is night 4.")
  tab.click("Ask for a hint")
  expect tab.has_text(css(".hint"), "one coin apart at step 1.")
}

test "on a phone, another night's hints come into sight, with its coins" {
  set_time_limit(120s)
  tab = open_story(window: (390, 760))
  open_parted(tab, 5)
  try_a_coin(tab)
  for _ in 0..4 {
    tab.click("Ask for a hint")
    expect is_in_sight(tab, ".current .hint", 760)
    expect visibility_of(tab, css(".hands"), 760).hidden_above == 0.0
  }
}
