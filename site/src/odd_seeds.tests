// Stories at the edges of what seeds toss, read back against the slow walk.
import test_tabs { BrowserTab, css, open_tab }
import ./by_hand { apart_all_night, coins_between, every_coin, gap_ends, gap_in_words, meetings }
import ./night { Age, Coin, Night }
import ./page_helpers { scroll_to, turn_coin, verdict, words }
import ./slate_helpers { charted_distances, points, step_x, writing }
import ./story { Story }

with test_tabs

fn expect_score(tab: BrowserTab, night: Night, time: Int) {
  passage = "{night.age.name}-walk"
  scroll_to(tab, passage, share: F64(time) / 100.0)
  met = meetings(night).filter(step => step <= time)
  score = "That makes {met.size.with_noun("goodnight", "goodnights")} since the door."
  expect tab.texts(css("#the-{passage} .score"))[0] == match met.last() {
    none => "They haven’t met since the door, {time.with_noun("step", "steps")} ago."
    some(last) if last == time => "Bump! {score}"
    some(last) => "They last met {(time - last).with_noun("step", "steps")} ago. {score}"
  }

  for mark in [".tally", ".said", ".meeting"] { expect tab.count(css(mark)) == met.size }
  if met.is_empty() { return }

  // A long tally mustn't run into the coins beside it.
  hands = tab.bounding_boxes(css(".hand"))
  for stroke in tab.bounding_boxes(css(".tally")) {
    expect not hands.any(hand => hand.overlaps(stroke))
  }
}

fn expect_reckoning(tab: BrowserTab, night: Night) {
  passage = "{night.age.name}-dawn"
  scroll_to(tab, passage)
  met = meetings(night)
  if met.is_empty() {
    expect charted_distances(tab) == apart_all_night(night)
    expect words(tab, passage).ends_with("the night {coins_between(night, 100)} coins apart.")
    return
  }

  (from, to) = gap_ends(met)
  length = to - from
  said = words(tab, passage)
  expect said.starts_with("By dawn they’ve said {met.size} goodnights,")
  expect said.contains(" is {gap_in_words(met)}.")
  expect said.contains("hardly get rid of each other") == (length <= 25)
  expect writing(tab, ".longest") == "longest gap: {length} steps"
  expect points(tab, ".brace").map(corner => corner.x.to_fixed(1))
    == [from, from, to, to].map(time => step_x(time).to_fixed(1))
}

fn expect_told(tab: BrowserTab, night: Night) {
  for time in [1, 37, 57, 58, 99, 100] { expect_score(tab, night, time) }
  expect_reckoning(tab, night)
}

test "when no night suits and the busiest is told, the words and the slate follow it" {
  set_time_limit(180s)
  (seed, age, count, last_words) = each(
    (1498, Age.lane, 56, "“Mother would know. Goodnight.”"),
    (5803, Age.streets, 13, "“Still me. Goodnight.”"),
  )
  night = Story(seed).chapter(age).told.night
  expect meetings(night).size == count
  tab = open_tab("/?seed={seed}")
  expect_told(tab, night)

  // By their last meeting, the weary lines have come round again.
  scroll_to(tab, "{age.name}-walk", share: F64(meetings(night)[count - 1]) / 100.0)
  expect words(tab, "{age.name}-walk").ends_with(last_words)
}

test "the chart has room for uncles who get 45 coins apart, and for a coin that makes it worse" {
  set_time_limit(180s)
  night = Story(3882).parting.night
  furthest = apart_all_night(night).find(45) else panic("they're never 45 coins apart")
  tab = open_tab("/?seed=3882")
  tab.set_reduced_motion(true)
  expect_told(tab, night)

  coin = every_coin().last_where(one => coins_between(night.turned(one), furthest) == 46)
    else panic("no coin makes it worse")
  worse = apart_all_night(night.turned(coin))
  scroll_to(tab, "coin", share: 0.4)
  turn_coin(tab, coin)
  expect charted_distances(tab) == worse
  expect points(tab, ".distance").all(at => at.y >= points(tab, ".cursor")[0].y)

  nearest = worse[coin.step..].min() else 0
  step = coin.step + (worse[coin.step..].find(nearest) else 0)
  expect verdict(tab).contains("the nearest they come is {nearest} coins apart, at step {step}.")
}

test "the last hint's coin reunites them, and the ending counts the others that would" {
  set_time_limit(180s)
  seed = each(1498, 20, 3882)
  parting = Story(seed).parting
  lucky = every_coin().count(coin => meetings(parting.night.turned(coin)).size > 0)
  reunion = meetings(parting.night.turned(parting.lucky_coin))[0]
  tab = open_tab("/?seed={seed}")
  tab.set_reduced_motion(true)
  scroll_to(tab, "coin", share: 0.4)
  for _ in 0..4 { tab.click("Ask for a hint") }
  tab.click(css(".pointed-at"))
  expect verdict(tab).contains("And at step {reunion}, bump!")
  expect words(tab, "ending").starts_with("“This is yours,” says Ivo, at step {reunion}.")
  expect words(tab, "ending").contains("that night, {lucky} would have done it.")
}

// These are too large for JavaScript's plain numbers, which would round them to another seed.
test "a seed of 18 digits tosses the same coins in the browser" {
  set_time_limit(180s)
  seed = each(999_999_999_999_999_999, -999_999_999_999_999_999)
  story = Story(seed)
  tab = open_tab("/?seed={seed}")
  for age in Age.all {
    chapter = story.chapter(age)
    expect_reckoning(tab, chapter.told.night)
    said = chapter.crowd.sum(walk => meetings(walk.night).size)
    expect words(tab, "{age.name}-piles").contains("come to {said.with_commas()} goodnights")
  }
}
