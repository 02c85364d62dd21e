// How many coins apart the uncles are, through one night.
import ./camera { time_x }
import ./chalk { line, point }
import ./figures { Spark }
import ./night { Night, Time, dawn }
import ./scoreboard { TimeAxis }
import ./tally { Walk }
import ./writing { Writing }

pub const chart_top = 584.0
pub const chart_bottom = 708.0

// The top of the scale for a night. It leaves room for the one coin that the reader may turn.
pub fn ceiling_for(night: Night) -> Int {
  claim every time in 0..=dawn { night.distances()[time] < result }
  claim night.distances().has(result - 1)

  (night.distances().max() else panic("a night has steps")) + 1
}

// The scale is stretched near the bottom, where the difference between 1 and 0 is the whole story.
pub fn distance_y(distance: Int, ceiling: Int) -> F64 {
  chart_bottom - (chart_bottom - chart_top) * (F64(distance) / F64(ceiling)).sqrt()
}

pub fn distance_curve(night: Night, ceiling: Int, from: Time, to: Time) -> Text {
  distances = night.distances()
  line(
    List.filled_by(
      to - from + 1,
      i => point(time_x(from + i), distance_y(distances[from + i], ceiling)),
    )
  )
}

pub view DistanceChart(walk: Walk, ceiling: Int, time: Time) {
  <Writing text="how many coins apart" x={time_x(0)} y={566.0} size={22.0}/>
  <TimeAxis y={chart_bottom}/>
  for distance in [0, 1, 5, 10, 20, 40] if distance <= ceiling {
    y = distance_y(distance, ceiling)
    <path
      class="rule-{distance} faint"
      stroke-dasharray="3 7"
      d={line([point(time_x(0), y), point(time_x(dawn), y)])}
    />
    <Writing
      class="soft"
      text="{distance}"
      x={time_x(0) - 14.0}
      y={y + 6.0}
      size={18.0}
      align={:right}
    />
  }
  <path class="distance" stroke-width="2.6" d={distance_curve(walk.night, ceiling, 0, time)}/>
  for step in walk.goodnights if step <= time {
    <Spark class="said goodnight" at={point(time_x(step), chart_bottom)} size={13.0}/>
  }
}
