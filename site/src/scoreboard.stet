// What Polly writes under one night's walk.
import ./camera { time_x }
import ./chalk { line, point }
import ./figures { ChalkCoin, Spark }
import ./night { Coin, Night, Time, Uncle }
import ./prose
import ./tally { Gap, Walk }
import ./time_axis { TimeAxis }
import ./writing { Writing }

// The coins of the latest step, with the tally between them.
pub view Scoreboard(walk: Walk, time: Time) {
  <Hand night={walk.night} uncle={:ivo} time={time} x={160.0}/>
  <Hand night={walk.night} uncle={:otto} time={time} x={650.0}/>
  <Writing class="goodnight" text="goodnights" x={405.0} y={572.0} align={:center}/>
  <TallyMarks count={walk.said_by(time)}/>
}

view Hand(night: Night, uncle: Uncle, time: Time, x: F64) {
  metals = night.age.metals()

  <g class="hand {uncle.name}">
    <Writing text="{uncle.label} tosses" x={x} y={572.0} align={:center}/>
    for i, metal in metals key i {
      <ChalkCoin
        at={point(x + 58.0 * (F64(i) - F64(metals.size - 1) / 2.0), 614.0)}
        metal={metal}
        face={if time > 0 { night.face(Coin { step: time, uncle, metal }) } else { none }}
      />
    }
  </g>
}

// Four strokes and a fifth across them. A long tally is squeezed to fit.
view TallyMarks(count: Int) {
  if count == 0 {
    <Writing text="none yet" x={405.0} y={622.0} align={:center}/>
  }

  pitch = min(10.0, 230.0 / F64(max(count, 1)))

  for mark in 0..count {
    x = 405.0 + pitch * (F64(mark + mark / 5) - F64(count - 1 + (count - 1) / 5) / 2.0)
    ends = if mark % 5 == 4 {
      [point(x - pitch * 4.6, 627.0), point(x - pitch * 0.4, 601.0)]
    } else {
      [point(x, 595.0), point(x, 633.0)]
    }
    <path
      class="tally goodnight"
      stroke-width="3"
      d={line([ends[0].nudged(mark, 1.5), ends[1].nudged(mark + 50, 1.5)])}
    />
  }
}

const timeline_y = 706.0

// The night from the door to dawn, with a spark for each goodnight so far.
pub view Timeline(walk: Walk, time: Time) {
  <TimeAxis y={timeline_y}/>
  <path stroke-width="4" d={line([point(time_x(0), timeline_y), point(time_x(time), timeline_y)])}/>
  for step in walk.goodnights if step <= time {
    <Spark class="said goodnight" at={point(time_x(step), timeline_y - 18.0)} size={10.0}/>
  }
}

// A brace over part of the timeline.
pub view LongestGap(gap: Gap) {
  (from, to) = (time_x(gap.from), time_x(gap.to))

  <path
    class="brace"
    d={line([point(from, 668.0), point(from, 654.0), point(to, 653.0), point(to, 668.0)])}
  />
  <Writing
    class="longest"
    text="longest gap: {prose.steps(gap.length())}"
    x={((from + to) / 2.0).clamp(190.0, 610.0)}
    y={630.0}
    align={:center}
  />
}
