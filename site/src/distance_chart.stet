// How many coins apart the uncles are, through one night.
import ./camera { time_x }
import ./chalk { line, point }
import ./figures { Spark }
import ./night { Night, Time, dawn }
import ./tally { Walk }
import ./time_axis { TimeAxis }
import ./writing { Writing }

pub const chart_top = 576.0
pub const chart_bottom = 704.0

// The top of the scale for a night. It leaves room for the one coin that the reader may turn.
pub fn ceiling_for(night: Night) -> Int {
  claim every time in 0..=dawn { night.distances()[time] < result }
  claim night.distances().has(result - 1)

  (night.distances().max() else panic("a night has steps")) + 1
}

// The scale is stretched near the bottom, where the difference between 1 and 0 is the whole story.
pub fn distance_y(distance: Int, ceiling: Int) -> F64 {
  chart_bottom - (chart_bottom - chart_top) * (F64(distance) / F64(ceiling)).sqrt()
}

pub fn distance_curve(night: Night, ceiling: Int, from: Time, to: Time) -> Text {
  distances = night.distances()
  line(
    List.filled_by(
      to - from + 1,
      i => point(time_x(from + i), distance_y(distances[from + i], ceiling)),
    )
  )
}

data Mark { key distance: Int, y: F64, is_on_left: Bool }

const number_height = 26.0

// A number with no room over the last one goes at the other end of its line.
fn scale(ceiling: Int) -> List<Mark> {
  var marks = List<Mark>()
  for distance in [0, 1, 5, 10, 20, 40].filter(distance => distance <= ceiling) {
    y = distance_y(distance, ceiling)
    is_crowded = marks.any(below => below.is_on_left and below.y - y < number_height)
    marks.push(Mark { distance, y, is_on_left: not is_crowded })
  }

  marks
}

test "the scale's numbers have room, even if the uncles get a hundred coins apart" {
  marks = scale(each(1..=101))
  for i, mark in marks {
    expect marks[..i].all(
      below => below.is_on_left != mark.is_on_left or below.y - mark.y >= number_height
    )
  }
}

pub view DistanceChart(walk: Walk, ceiling: Int, time: Time) {
  <Writing text="how many coins apart" x={time_x(0)} y={550.0}/>
  <TimeAxis y={chart_bottom}/>
  for mark in scale(ceiling) {
    (distance, y) = (mark.distance, mark.y)
    <path
      class="rule-{distance} faint"
      stroke-dasharray="3 7"
      d={line([point(time_x(0), y), point(time_x(dawn), y)])}
    />
    <Writing
      text="{distance}"
      x={if mark.is_on_left { time_x(0) - 14.0 } else { time_x(dawn) + 16.0 }}
      y={y + 10.0}
      align={if mark.is_on_left { :right } else { :left }}
    />
  }
  <path class="distance" stroke-width="2.6" d={distance_curve(walk.night, ceiling, 0, time)}/>
  for step in walk.goodnights if step <= time {
    <Spark class="said goodnight" at={point(time_x(step), chart_bottom)} size={13.0}/>
  }
}
