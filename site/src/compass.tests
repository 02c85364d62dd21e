import test_tabs { css, open_tab }
import ./night { Age }
import ./page_helpers { scroll_to }
import ./slate_helpers { arrow, expect_true_to_strokes, points }
import ./story { Story }

with test_tabs

test "each age's compass is true to its paths, however far the view has circled or drawn back" {
  set_time_limit(180s)
  seed = each(1864, 3882)
  (story, tab) = (Story(seed), open_tab("/?seed={seed}"))
  for age in Age.all {
    night = story.chapter(age).told.night
    for time in [30, 45, 100] {
      scroll_to(tab, "{age.name}-walk", share: F64(time) / 100.0)
      expect_true_to_strokes(tab, night, time)
    }

    scroll_to(tab, "{age.name}-crowd", share: 0.1)
    expect_true_to_strokes(tab, night, 100)
  }

  scroll_to(tab, "coin")
  expect_true_to_strokes(tab, story.parting.night, 100)
}

test "with seed 1864, Otto's step 30 is one pace along each of the three arrows" {
  set_time_limit(120s)
  tab = open_tab("/?seed=1864")
  scroll_to(tab, "coin")
  expect tab.texts(css("[data-owner=otto] small")) == ["north", "east", "up"]
  trail = points(tab, ".trail.otto")
  stroke = trail[30] - trail[29]
  sum = arrow(tab, :copper) + arrow(tab, :silver) + arrow(tab, :gold)
  expect stroke.y.atan2(stroke.x).is_near(sum.y.atan2(sum.x), 0.2)
}

test "as the view circles, the compass keeps clear of the uncles, and its names of each other" {
  set_time_limit(180s)
  tab = open_tab("/?seed=1864")
  for time in 0..=100 {
    scroll_to(tab, "stars-walk", share: F64(time) / 100.0)
    compass = tab.bounding_box(css(".compass"))
    expect tab.bounding_boxes(css(".figure, .greeting"))
      .all(box => box.y > compass.y + compass.height)
    names = tab.bounding_boxes(css(".compass [data-writing]"))
    for i, name in names { expect not names[..i].any(other => other.overlaps(name)) }
  }
}
