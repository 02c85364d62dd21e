// Helpers for page tests, which read back what's chalked on the slate.
import test_tabs { BrowserTab, css }
import ./chalk { Point }
import ./night { Coin, Metal, Night, Uncle }

// The slate is 800 by 760, whatever the window. This is how many pixels one of its units takes.
pub fn slate_unit(tab: BrowserTab) -> F64 { tab.bounding_box(css(".slate")).width / 800.0 }

// Where a step is across the slate, on a timeline or a chart of distances.
pub fn step_x(step: Int) -> F64 { 80.0 + 6.6 * F64(step) }

// The same, in pixels.
pub fn pixels_to_step(tab: BrowserTab, step: Int) -> F64 { step_x(step) * slate_unit(tab) }

// The labels of the piles beside a passage, such as "lane-gaps", from left to right.
pub fn pile_labels(passage: Str) -> List<Text> {
  if passage.ends_with("-gaps") { return List.filled_by(10, i => "{10 * i + 1}-{10 * i + 10}") }
  last = match passage {
    "lane-piles" => 30
    "streets-piles" => 8
    "stars-piles" => 3
    else => panic("that passage has no piles")
  }

  List.filled_by(last + 1, i => if i == last { "{i}+" } else { "{i}" })
}

// A point of the slate as a count of columns from the left of a chart of piles, and the reverse.
pub fn columns_to(x: F64, pile_count: Int) -> F64 { (x - 35.0) / 730.0 * F64(pile_count) }

pub fn column_x(columns: F64, pile_count: Int) -> F64 { 35.0 + 730.0 * columns / F64(pile_count) }

// What some chalk writing says.
pub fn writing(tab: BrowserTab, selector: Str) -> Text {
  tab.attribute(css(selector), "data-writing") else panic("that isn't writing")
}

// The left end of some chalk writing's baseline.
pub fn writing_start(tab: BrowserTab, selector: Str) -> Point {
  transform = tab.attribute(css(selector), "transform") else panic("that isn't writing")
  numbers =
    transform.replace("(", " ").replace(")", " ").words().list().filter_map(word => word.to_float())
  Point { x: numbers[0], y: numbers[1] }
}

// The points of a path that's made of lines or dots.
pub fn points(tab: BrowserTab, selector: Str) -> List<Point> {
  path = tab.attribute(css(selector), "d") else panic("that isn't a path")
  spaced = path.replace("h0", "").replace("M", " ").replace("L", " ")
  numbers = spaced.words().list().map(word => word.to_float() else panic("that isn't a number"))
  List.filled_by(numbers.size / 2, i => Point { x: numbers[2 * i], y: numbers[2 * i + 1] })
}

// Reads the chart of how many coins apart they are, against its own scale.
pub fn charted_distances(tab: BrowserTab) -> List<Int> {
  (zero, one) = (points(tab, ".rule-0")[0].y, points(tab, ".rule-1")[0].y)
  points(tab, ".distance").map(
    at => ((at.y - zero) / (one - zero)).powi(2).round().to_int() else panic("that's off the chart")
  )
}

pub fn arrow(tab: BrowserTab, metal: Metal) -> Point {
  shaft = points(tab, ".compass .{metal.name} .shaft")
  shaft[1] - shaft[0]
}

// Every stroke so far is its coins' arrows added up, all to one scale. Polly's hand may be out by
// 0.11 of a pace at each end.
pub fn expect_true_to_strokes(tab: BrowserTab, night: Night, time: Int) {
  metals = night.age.metals()
  expect tab.count(css(".compass .shaft")) == metals.size
  for metal in metals {
    expect writing(tab, ".compass .{metal.name} g") == ["north", "east", "up"][Int(metal)]
  }

  arrows = metals.map(metal => arrow(tab, metal))
  for uncle in Uncle.all {
    trail = points(tab, ".trail.{uncle.name}")
    strokes = List.filled_by(time, i => trail[i + 1] - trail[i])
    sums = List.filled_by(time, i => {
      var sum = Point {}
      for metal in metals {
        is_heads = night.face(Coin { step: i + 1, uncle, metal }) == :heads
        sum += arrows[Int(metal)] * (if is_heads { 1.0 } else { -1.0 })
      }

      sum
    })

    // This is the scale that fits best, by least squares.
    scale = List.filled_by(time, i => strokes[i].x * sums[i].x + strokes[i].y * sums[i].y).sum()
      / sums.sum(sum => sum.x * sum.x + sum.y * sum.y)
    slip = scale * 22.0
    for i, stroke in strokes {
      expect stroke.y.is_near(sums[i].y * scale, slip)

      // In the lane, it's time that runs to the right.
      expect night.age == :lane or stroke.x.is_near(sums[i].x * scale, slip)
    }
  }
}
