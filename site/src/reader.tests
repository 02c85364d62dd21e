// What the page tests do as a reader would.
import test_tabs { BrowserTab, css, wait }
import ./chalk { Point }
import ./night { Age, Coin }

// Scrolls until a beat's drawing is this far along.
pub fn scroll_to(tab: BrowserTab, name: Str, share: F64 = 0.5) {
  section = tab.bounding_box(css("#the-{name}"))
  line = tab.bounding_box(css("#reading-line"))
  tab.scroll_by(css(".slate"), 0.0, section.y + section.height * (0.1 + 0.75 * share) - line.y)
  wait(100ms)
}

pub fn words(tab: BrowserTab, name: Str) -> Text { tab.texts(css("#the-{name} .words")).join("") }

pub fn previous_button(age: Age) -> Text {
  css("#the-{age.name}-walk button", text: "Previous goodnight")
}

pub fn next_button(age: Age) -> Text { css("#the-{age.name}-walk button", text: "Next goodnight") }

// What some chalk writing says.
pub fn writing(tab: BrowserTab, selector: Str) -> Text {
  tab.attribute(css(selector), "data-writing") else panic("that isn't writing")
}

// The left end of some chalk writing's baseline.
pub fn writing_start(tab: BrowserTab, selector: Str) -> Point {
  transform = tab.attribute(css(selector), "transform") else panic("that isn't writing")
  numbers =
    transform.replace("(", " ").replace(")", " ").words().list().filter_map(word => word.to_float())
  Point { x: numbers[0], y: numbers[1] }
}

// The points of a path that's made of lines or dots.
pub fn points(tab: BrowserTab, selector: Str) -> List<Point> {
  path = tab.attribute(css(selector), "d") else panic("that isn't a path")
  spaced = path.replace("h0", "").replace("M", " ").replace("L", " ")
  numbers = spaced.words().list().map(word => word.to_float() else panic("that isn't a number"))
  List.filled_by(numbers.size / 2, i => Point { x: numbers[2 * i], y: numbers[2 * i + 1] })
}

pub fn turn_coin(tab: BrowserTab, coin: Coin) {
  tab.type("Go back to step", "{coin.step}")
  tab.click(css(".coin.{coin.metal.name}[data-owner={coin.uncle.name}]"))
}

// Reads the chart of how many coins apart they are, against its own scale.
pub fn charted_distances(tab: BrowserTab) -> List<Int> {
  (zero, one) = (points(tab, ".rule-0")[0].y, points(tab, ".rule-1")[0].y)
  points(tab, ".distance").map(
    at => ((at.y - zero) / (one - zero)).powi(2).round().to_int() else panic("that's off the chart")
  )
}
