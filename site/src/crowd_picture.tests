import test_tabs { css, open_tab }
import ./by_hand { meetings }
import ./night { Coin }
import ./page_helpers { scroll_to, words }
import ./slate_helpers { points, writing }
import ./story { Story }

with test_tabs

test "the nights that are counted are the nights that are drawn, forward and back" {
  set_time_limit(120s)
  crowd = Story(12).lane.crowd
  tab = open_tab("/?seed=12")
  for (share, least, most) in [(0.0, 0, 0), (1.05, 1000, 1000), (0.55, 249, 251)] {
    scroll_to(tab, "lane-crowd", share: share)
    drawn = tab.count(css(".other-night"))
    said = crowd[..drawn].sum(walk => meetings(walk.night).size)
    expect least <= drawn <= most
    expect writing(tab, ".counter") == "{drawn.with_commas()} nights"
    expect words(tab, "lane-crowd").ends_with(
      " {drawn.with_commas()} nights They’ve said {said.with_commas()} goodnights so far."
    )
  }
}

test "each other night is drawn from its own coins, with a speck where they meet" {
  set_time_limit(120s)
  crowd = Story(12).lane.crowd
  tab = open_tab("/?seed=12")
  scroll_to(tab, "lane-crowd", share: 0.55)
  var specks = List<Point>()
  for index in 200..210 {
    night = crowd[index].night
    drawn = points(tab, "[data-index='{index}'] .otto")
    for step in 1..=100 {
      is_heads = night.face(Coin { step, uncle: :otto, metal: :copper }) == :heads
      expect (drawn[step].y < drawn[step - 1].y) == is_heads
    }

    specks.append(meetings(night).map(step => drawn[step]))
  }

  expect points(tab, ".specks-200")[..specks.size] == specks
  expect points(tab, ".specks-100").size == crowd[100..200].sum(walk => meetings(walk.night).size)
}
