import test_tabs { css, open_tab }
import ./by_hand { apart_all_night, meetings }
import ./night { Age }
import ./page_helpers { scroll_to, words }
import ./slate_helpers { charted_distances, points, step_x, writing, writing_start }
import ./story { Story }

with test_tabs

test "the scoreboard has the latest step's coins and the goodnights so far" {
  set_time_limit(120s)
  story = Story(12)
  tab = open_tab("/?seed=12")
  for age in Age.all {
    night = story.chapter(age).told.night
    for step in [1, 60, 100] {
      scroll_to(tab, "{age.name}-walk", share: F64(step) / 100.0)
      said = meetings(night).count(meeting => meeting <= step)
      expect tab.count(css(".tally")) == said and tab.count(css(".said")) == said
      expect tab.count(css(".hand .face")) == 2 * (Int(age) + 1)
      for uncle in Uncle.all {
        for metal in age.metals() {
          is_heads = night.face(Coin { step, uncle, metal }) == :heads
          expect writing(tab, ".hand.{uncle.name} .{metal.name} .face")
            == (if is_heads { "H" } else { "T" })
        }
      }
    }
  }
}

test "the brace spans the longest gap" {
  set_time_limit(120s)
  tab = open_tab("/?seed=1937")
  scroll_to(tab, "streets-dawn")
  expect writing(tab, ".longest") == "longest gap: 52 steps"

  // The gap is from step 4 to step 56.
  expect points(tab, ".brace").map(corner => corner.x.to_fixed(1))
    == [4, 4, 56, 56].map(step => step_x(step).to_fixed(1))
}

test "the distance chart, read against its own scale, has the coins between them" {
  set_time_limit(120s)
  night = Story(1937).parting.night
  tab = open_tab("/?seed=1937")
  scroll_to(tab, "stars-dawn")
  apart = apart_all_night(night)
  expect charted_distances(tab) == apart
  expect words(tab, "stars-dawn").ends_with("They end the night {apart[100]} coins apart.")
}

test "each number on the distance chart's scale is beside the line for that distance" {
  set_time_limit(120s)
  tab = open_tab("/?seed=3882")
  scroll_to(tab, "stars-dawn")
  (zero, one) = (points(tab, ".rule-0")[0].y, points(tab, ".rule-1")[0].y)
  for distance in [0, 1, 5, 10, 20, 40] {
    y = points(tab, ".rule-{distance}")[0].y
    expect ((y - zero) / (one - zero)).powi(2).round() == F64(distance)
    expect writing_start(tab, "[data-writing='{distance}']").y.is_near(y + 10.0, 0.1)
  }
}

test "at the door, no coin has been tossed and no goodnight counted" {
  set_time_limit(120s)
  tab = open_tab("/?seed=1498")
  scroll_to(tab, "lane-walk", share: 0.0)
  expect words(tab, "lane-walk").starts_with("Ready They’re at the door")
  expect writing(tab, ".counter") == "step 0" and writing(tab, ".greeting") == "goodnight!"
  expect tab.count(css(".hand .face, .tally, .said, .meeting")) == 0
}
