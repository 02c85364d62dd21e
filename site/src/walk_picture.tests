import test_tabs { css, open_tab }
import ./by_hand { heads, meetings }
import ./night { Age, Coin }
import ./page_helpers { scroll_to }
import ./slate_helpers { points, writing }
import ./story { Story }

with test_tabs

test "each stroke in the village goes the way that its coins say" {
  set_time_limit(120s)
  story = Story(12)
  tab = open_tab("/?seed=12")
  for age in [Age.lane, Age.streets] {
    night = story.chapter(age).told.night
    scroll_to(tab, "{age.name}-walk", share: 0.61)
    expect writing(tab, ".counter") == "step 61"
    expect tab.count(css(".meeting")) == meetings(night).count(step => step <= 61)
    for uncle in Uncle.all {
      trail = points(tab, ".trail.{uncle.name}")
      expect trail.size == 62
      expect (points(tab, ".spot.{uncle.name}")[0].y - trail[61].y).abs() < 4.0
      for step in 1..=61 {
        stroke = trail[step] - trail[step - 1]
        expect (stroke.y < 0.0) == (night.face(Coin { step, uncle, metal: :copper }) == :heads)
        expect (stroke.x > 0.0)
          == (age == :lane or night.face(Coin { step, uncle, metal: :silver }) == :heads)
      }
    }
  }
}

test "they lift their hats only while they're together" {
  set_time_limit(120s)
  tab = open_tab("/?seed=1937")
  scroll_to(tab, "streets-walk", share: 0.56)
  expect writing(tab, ".greeting") == "goodnight again!"
  expect points(tab, ".spot.ivo") == points(tab, ".spot.otto")
  scroll_to(tab, "streets-walk", share: 0.57)
  expect tab.count(css(".greeting")) == 0
}

test "among the stars, each uncle's height is his gold heads less his gold tails" {
  set_time_limit(120s)
  night = Story(1937).parting.night
  tab = open_tab("/?seed=1937")
  scroll_to(tab, "stars-dawn")
  drawn = Uncle.all.map(uncle => {
    plumb = points(tab, ".plumb.{uncle.name} path")
    plumb[1].y - plumb[0].y
  })

  tossed = Uncle.all.map(uncle => F64(2 * heads(night, uncle, :gold, 100) - 100))
  expect drawn[0] / tossed[0] > 1.0 and (drawn[0] / tossed[0] * tossed[1]).is_near(drawn[1], 1.0)
  expect tab.count(css(".meeting")) == 0
}

// At dawn's angle, a pace north never outweighs a pace east or a pace up.
test "among the stars, silver sends a stroke left or right, and gold up or down" {
  set_time_limit(120s)
  night = Story(1864).parting.night
  tab = open_tab("/")
  scroll_to(tab, "stars-dawn")
  for uncle in Uncle.all {
    trail = points(tab, ".trail.{uncle.name}")
    for step in 1..=100 {
      stroke = trail[step] - trail[step - 1]
      expect (stroke.x > 0.0) == (night.face(Coin { step, uncle, metal: :silver }) == :heads)
      expect (stroke.y < 0.0) == (night.face(Coin { step, uncle, metal: :gold }) == :heads)
    }
  }
}

test "a goodnight's sparks are where and when it was said" {
  set_time_limit(120s)
  tab = open_tab("/?seed=1937")
  scroll_to(tab, "streets-walk", share: 0.04)
  place = points(tab, ".spot.otto")[0]
  scroll_to(tab, "streets-walk", share: 0.3)
  expect tab.attribute(css(".meeting"), "transform") == "translate({place.svg()}) scale(1.2)"
  expect tab.attribute(css(".said"), "transform") == "translate(106.4 688) scale(1)"
}
