// Where a place in the uncles' world falls on the slate.
import ./chalk { Point, blend, point }
import ./night { Age, Night, Place, Step, Uncle, dawn }

// The part of the slate that walks are drawn in. There's room above it for an uncle's hat, and
// above that for the compass.
pub const field_left = 80.0
pub const field_right = 740.0
pub const field_top = 180.0
const field_bottom = 505.0

// Without a limit, a walk that stayed near the door would be drawn absurdly large.
const largest_pace = 34.0

// The angle that the stars are seen from, once the view has stopped circling.
pub const resting_turn = 0.6

pub data Camera { age: Age, turn: F64, middle: Point, scale: Point }

// Lays the world flat, in paces. North is up, and in the lane, time runs to the right.
fn flatten(age: Age, turn: F64, place: Place, time: Int) -> Point {
  (north, east, up) = (F64(place.copper), F64(place.silver), F64(place.gold))
  match age {
    :lane => point(F64(time), -north)
    :streets => point(east, -0.62 * north)
    :stars => {
      (sin, cos) = (turn.sin(), turn.cos())
      point(east * cos + north * sin, -0.7 * up - 0.35 * (north * cos - east * sin))
    }
  }
}

pub fn Camera.see(self, place: Place, time: Int = 0) -> Point {
  offset = flatten(@age, @turn, place, time) - @middle
  point(
    (field_left + field_right) / 2.0 + offset.x * @scale.x,
    (field_top + field_bottom) / 2.0 + offset.y * @scale.y,
  )
}

pub fn Camera.trail(self, night: Night, uncle: Uncle) -> List<Point> {
  path = night.path(uncle)
  List.filled_by(path.size, time => @see(path[time], time: time))
}

// Fills the field with one night.
pub fn close_up(night: Night, turn: F64 = resting_turn) -> Camera {
  fitted(night.age, turn, footprints(night, turn))
}

// Leaves room for any one coin to be turned, which moves an uncle two paces.
pub fn puzzle_shot(night: Night) -> Camera {
  room = point(2.0, flatten(:stars, resting_turn, Place { gold: 2 }, 0).y)
  fitted(night.age, resting_turn, footprints(night, resting_turn)
    .flat_map(at => [at - room, at + room]))
}

// Stands back far enough for nearly every other night, and for all of this one.
pub fn wide_shot(night: Night) -> Camera {
  reach = if night.age == :lane { point(0.0, 21.0) } else { point(16.0, 12.0) }
  fitted(night.age, resting_turn, footprints(night, resting_turn) + [reach, reach * -1.0])
}

// Every place moves across the slate in a straight line, so one that both views have in the field
// stays in it.
pub fn Camera.toward(self, other: Camera, share: F64) -> Camera {
  scale = @scale + (other.scale - @scale) * share
  shift = (other.middle - @middle) * share
  middle = @middle + point(shift.x * other.scale.x / scale.x, shift.y * other.scale.y / scale.y)
  Camera { ..self, middle, scale }
}

fn footprints(night: Night, turn: F64) -> List<Point> {
  Uncle.all.flat_map(uncle => {
    path = night.path(uncle)
    List.filled_by(dawn + 1, time => flatten(night.age, turn, path[time], time))
  })
}

fn fitted(age: Age, turn: F64, points: [Point]) -> Camera {
  var low = Point {}, high = Point {}
  for next in points {
    low = point(min(low.x, next.x), min(low.y, next.y))
    high = point(max(high.x, next.x), max(high.y, next.y))
  }

  across = min((field_right - field_left) / (high.x - low.x), largest_pace)
  down = min((field_bottom - field_top) / (high.y - low.y), largest_pace)
  scale = if age == :lane { point(across, down) } else { point(1.0, 1.0) * min(across, down) }
  Camera { age, turn, middle: (low + high) / 2.0, scale }
}

// Where a time falls on a chart, which lines up with the lane above it.
pub fn time_x(time: Int) -> F64 { blend(field_left, field_right, F64(time) / F64(dawn)) }

pub fn step_at(x: F64) -> Step {
  ((x - field_left) / (field_right - field_left) * F64(dawn)).round().to_int_clamped(1, dawn)
}
