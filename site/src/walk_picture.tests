import test_tabs { css, open_tab }
import ./by_hand { heads, meetings }
import ./night { Age, Coin }
import ./reader { points, scroll_to, writing }
import ./story { Story }

with test_tabs

test "each stroke in the village goes the way that its coins say" {
  set_time_limit(120s)
  story = Story(12)
  tab = open_tab("/?seed=12")
  for age in [Age.lane, Age.streets] {
    night = story.chapter(age).told.night
    scroll_to(tab, "{age.name}-walk", share: 0.61)
    expect writing(tab, ".counter") == "step 61"
    expect tab.count(css(".meeting")) == meetings(night).count(step => step <= 61)
    for uncle in Uncle.all {
      trail = points(tab, ".trail.{uncle.name}")
      expect trail.size == 62
      expect (points(tab, ".spot.{uncle.name}")[0].y - trail[61].y).abs() < 4.0
      for step in 1..=61 {
        stroke = trail[step] - trail[step - 1]
        expect (stroke.y < 0.0) == (night.face(Coin { step, uncle, metal: :copper }) == :heads)
        expect (stroke.x > 0.0)
          == (age == :lane or night.face(Coin { step, uncle, metal: :silver }) == :heads)
      }
    }
  }
}

test "they lift their hats only while they're together" {
  tab = open_tab("/?seed=1937")
  scroll_to(tab, "streets-walk", share: 0.56)
  expect writing(tab, ".greeting") == "goodnight again!"
  expect points(tab, ".spot.ivo") == points(tab, ".spot.otto")
  scroll_to(tab, "streets-walk", share: 0.57)
  expect tab.count(css(".greeting")) == 0
}

test "among the stars, each uncle's height is his gold heads less his gold tails" {
  set_time_limit(120s)
  night = Story(1937).parting.night
  tab = open_tab("/?seed=1937")
  scroll_to(tab, "stars-dawn")
  drawn = Uncle.all.map(uncle => {
    plumb = points(tab, ".plumb.{uncle.name} path")
    plumb[1].y - plumb[0].y
  })

  tossed = Uncle.all.map(uncle => F64(2 * heads(night, uncle, :gold, 100) - 100))
  expect drawn[0] / tossed[0] > 1.0 and (drawn[0] / tossed[0] * tossed[1]).is_near(drawn[1], 1.0)
  expect tab.count(css(".meeting")) == 0
}
