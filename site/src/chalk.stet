// Points on the slate, and the SVG paths that join them.

pub const slate_width = 800.0
pub const slate_height = 760.0
pub const slate_box = "0 0 800 760"

pub data Point { x: F64 = 0.0, y: F64 = 0.0 }
pub Point is vector

pub fn point(x: F64, y: F64) -> Point { Point { x, y } }

pub fn Point.svg(self) -> Text { "{(@x * 10.0).round() / 10.0} {(@y * 10.0).round() / 10.0}" }

pub fn line(points: [Point]) -> Text {
  var path = ""
  for i, next in points { path.add("{if i == 0 { "M" } else { "L" }}{next.svg()}") }
  path
}

// With round caps, a line of no length is a dot, so one path can hold a thousand.
pub fn dots(points: [Point]) -> Text { points.map(dot => "M{dot.svg()}h0").join("") }

// The unsteadiness of a hand, from -1 to 1. A mark always gets the same, so that it doesn't shiver
// when it's drawn again.
pub fn wobble(mark: Int) -> F64 {
  spun = (F64(mark) * 0.7548776662).floor_mod(1.0)
  (spun * (spun + 3.3) * 917.13).floor_mod(1.0) * 2.0 - 1.0
}

pub fn Point.nudged(self, mark: Int, reach: F64) -> Point {
  self + point(wobble(2 * mark + 1), wobble(2 * mark + 2)) * reach
}

// A straight line, drawn without a ruler.
pub fn freehand(from: Point, to: Point, mark: Int) -> Text {
  line(List.filled_by(9, i => (from + (to - from) * (F64(i) / 8.0)).nudged(mark * 9 + i, 0.9)))
}

pub fn blend(from: F64, to: F64, share: F64) -> F64 { from + (to - from) * share }

// Rises smoothly from 0 to 1, and stays there outside that range.
pub fn ease(share: F64) -> F64 {
  within = share.clamp(0.0, 1.0)
  within * within * (3.0 - 2.0 * within)
}

expect line([point(1.0, 2.26), point(-3.5, 4.0)]) == "M1 2.3L-3.5 4"
expect dots([point(1.0, 2.0), point(3.0, 4.0)]) == "M1 2h0M3 4h0"
expect line([]) == ""
