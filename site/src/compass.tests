import test_tabs { BrowserTab, css, open_tab }
import ./night { Age, Coin, Night, Uncle }
import ./reader { points, scroll_to, writing }
import ./story { Story }

with test_tabs

fn arrow(tab: BrowserTab, metal: Metal) -> Point {
  shaft = points(tab, ".compass .{metal.name} .shaft")
  shaft[1] - shaft[0]
}

// Every stroke so far is its coins' arrows added up, all to one scale. Polly's hand may be out by
// 0.11 of a pace at each end.
fn expect_true_to_strokes(tab: BrowserTab, night: Night, time: Int) {
  metals = night.age.metals()
  expect tab.count(css(".compass .shaft")) == metals.size
  for metal in metals {
    expect writing(tab, ".compass .{metal.name} g") == ["north", "east", "up"][Int(metal)]
  }

  arrows = metals.map(metal => arrow(tab, metal))
  for uncle in Uncle.all {
    trail = points(tab, ".trail.{uncle.name}")
    strokes = List.filled_by(time, i => trail[i + 1] - trail[i])
    sums = List.filled_by(time, i => {
      var sum = Point {}
      for metal in metals {
        is_heads = night.face(Coin { step: i + 1, uncle, metal }) == :heads
        sum += arrows[Int(metal)] * (if is_heads { 1.0 } else { -1.0 })
      }

      sum
    })

    // This is the scale that fits best, by least squares.
    scale = List.filled_by(time, i => strokes[i].x * sums[i].x + strokes[i].y * sums[i].y).sum()
      / sums.sum(sum => sum.x * sum.x + sum.y * sum.y)
    slip = scale * 22.0
    for i, stroke in strokes {
      expect stroke.y.is_near(sums[i].y * scale, slip)

      // In the lane, it's time that runs to the right.
      expect night.age == :lane or stroke.x.is_near(sums[i].x * scale, slip)
    }
  }
}

test "each age's compass is true to its paths, however far the view has circled or drawn back" {
  set_time_limit(180s)
  seed = each(1864, 3882)
  (story, tab) = (Story(seed), open_tab("/?seed={seed}"))
  for age in Age.all {
    night = story.chapter(age).told.night
    for time in [30, 45, 100] {
      scroll_to(tab, "{age.name}-walk", share: F64(time) / 100.0)
      expect_true_to_strokes(tab, night, time)
    }

    scroll_to(tab, "{age.name}-crowd", share: 0.1)
    expect_true_to_strokes(tab, night, 100)
  }

  scroll_to(tab, "coin")
  expect_true_to_strokes(tab, story.parting.night, 100)
}

test "with seed 1864, Otto's step 30 is one pace along each of the three arrows" {
  set_time_limit(120s)
  tab = open_tab("/?seed=1864")
  scroll_to(tab, "coin")
  expect tab.texts(css("[data-owner=otto] small")) == ["north", "east", "up"]
  trail = points(tab, ".trail.otto")
  stroke = trail[30] - trail[29]
  sum = arrow(tab, :copper) + arrow(tab, :silver) + arrow(tab, :gold)
  expect stroke.y.atan2(stroke.x).is_near(sum.y.atan2(sum.x), 0.2)
}

test "as the view circles, the compass keeps clear of the uncles, and its names of each other" {
  set_time_limit(180s)
  tab = open_tab("/?seed=1864")
  for time in 0..=100 {
    scroll_to(tab, "stars-walk", share: F64(time) / 100.0)
    compass = tab.bounding_box(css(".compass"))
    expect tab.bounding_boxes(css(".figure, .greeting"))
      .all(box => box.y > compass.y + compass.height)
    names = tab.bounding_boxes(css(".compass [data-writing]"))
    for i, name in names { expect not names[..i].any(other => other.overlaps(name)) }
  }
}
