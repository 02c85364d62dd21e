// What the page tests do as a reader would.
import test_tabs { BrowserTab, css, wait }
import ./chalk { Point }
import ./night { Age, Coin, Metal, Night, Uncle }

// Scrolls until a beat's drawing is this far along.
pub fn scroll_to(tab: BrowserTab, name: Str, share: F64 = 0.5) {
  section = tab.bounding_box(css("#the-{name}"))
  line = tab.bounding_box(css("#reading-line"))
  tab.scroll_by(css(".slate"), 0.0, section.y + section.height * (0.1 + 0.75 * share) - line.y)
  wait(100ms)
}

pub fn words(tab: BrowserTab, name: Str) -> Text { tab.texts(css("#the-{name} .words")).join("") }

pub fn previous_button(age: Age) -> Text {
  css("#the-{age.name}-walk button", text: "Previous goodnight")
}

pub fn next_button(age: Age) -> Text { css("#the-{age.name}-walk button", text: "Next goodnight") }

// One of the controls beside the chart of piles that's on the slate.
pub fn night_button(label: Str) -> Text { css(".current button", text: label) }

pub fn pile_list() -> Text { css(".current select") }

// What Polly says of one night, beside the chart of piles that's on the slate.
pub fn report(tab: BrowserTab) -> Text { tab.texts(css(".current .report [role=status]")).join("") }

// Clicks a chart of piles at a point of the slate, which is 800 by 760.
pub fn click_chart(tab: BrowserTab, x: F64, y: F64 = 680.0) {
  unit = tab.bounding_box(css(".slate")).width / 800.0
  tab.point_at(css(".slate"), x * unit, y * unit)
  tab.pointer_down()
  tab.pointer_up()
  wait(50ms)
}

// Opens the night that has this place on the white pile among the stars.
pub fn open_parted(tab: BrowserTab, place: Int) {
  scroll_to(tab, "stars-piles")
  click_chart(tab, 120.0)
  for _ in 1..place { tab.click(night_button("Next night")) }
}

pub fn try_a_coin(tab: BrowserTab) {
  tab.click(night_button("Try a coin on this night"))
  wait(100ms)
}

// What some chalk writing says.
pub fn writing(tab: BrowserTab, selector: Str) -> Text {
  tab.attribute(css(selector), "data-writing") else panic("that isn't writing")
}

// The left end of some chalk writing's baseline.
pub fn writing_start(tab: BrowserTab, selector: Str) -> Point {
  transform = tab.attribute(css(selector), "transform") else panic("that isn't writing")
  numbers =
    transform.replace("(", " ").replace(")", " ").words().list().filter_map(word => word.to_float())
  Point { x: numbers[0], y: numbers[1] }
}

// The points of a path that's made of lines or dots.
pub fn points(tab: BrowserTab, selector: Str) -> List<Point> {
  path = tab.attribute(css(selector), "d") else panic("that isn't a path")
  spaced = path.replace("h0", "").replace("M", " ").replace("L", " ")
  numbers = spaced.words().list().map(word => word.to_float() else panic("that isn't a number"))
  List.filled_by(numbers.size / 2, i => Point { x: numbers[2 * i], y: numbers[2 * i + 1] })
}

pub fn turn_coin(tab: BrowserTab, coin: Coin) {
  tab.type("Go back to step", "{coin.step}")
  tab.click(css(".coin.{coin.metal.name}[data-owner={coin.uncle.name}]"))
}

// Reads the chart of how many coins apart they are, against its own scale.
pub fn charted_distances(tab: BrowserTab) -> List<Int> {
  (zero, one) = (points(tab, ".rule-0")[0].y, points(tab, ".rule-1")[0].y)
  points(tab, ".distance").map(
    at => ((at.y - zero) / (one - zero)).powi(2).round().to_int() else panic("that's off the chart")
  )
}

pub fn arrow(tab: BrowserTab, metal: Metal) -> Point {
  shaft = points(tab, ".compass .{metal.name} .shaft")
  shaft[1] - shaft[0]
}

// Every stroke so far is its coins' arrows added up, all to one scale. Polly's hand may be out by
// 0.11 of a pace at each end.
pub fn expect_true_to_strokes(tab: BrowserTab, night: Night, time: Int) {
  metals = night.age.metals()
  expect tab.count(css(".compass .shaft")) == metals.size
  for metal in metals {
    expect writing(tab, ".compass .{metal.name} g") == ["north", "east", "up"][Int(metal)]
  }

  arrows = metals.map(metal => arrow(tab, metal))
  for uncle in Uncle.all {
    trail = points(tab, ".trail.{uncle.name}")
    strokes = List.filled_by(time, i => trail[i + 1] - trail[i])
    sums = List.filled_by(time, i => {
      var sum = Point {}
      for metal in metals {
        is_heads = night.face(Coin { step: i + 1, uncle, metal }) == :heads
        sum += arrows[Int(metal)] * (if is_heads { 1.0 } else { -1.0 })
      }

      sum
    })

    // This is the scale that fits best, by least squares.
    scale = List.filled_by(time, i => strokes[i].x * sums[i].x + strokes[i].y * sums[i].y).sum()
      / sums.sum(sum => sum.x * sum.x + sum.y * sum.y)
    slip = scale * 22.0
    for i, stroke in strokes {
      expect stroke.y.is_near(sums[i].y * scale, slip)

      // In the lane, it's time that runs to the right.
      expect night.age == :lane or stroke.x.is_near(sums[i].x * scale, slip)
    }
  }
}
