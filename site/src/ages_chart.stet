// All three ages on one chart: how many pairs still haven't met again, as the night goes on.
import ./camera { time_x }
import ./chalk { blend, line, point }
import ./heading { Heading }
import ./night { Age, dawn }
import ./prose
import ./story { crowd_size }
import ./tally
import ./telling
import ./time_axis { TimeAxis }
import ./writing { Writing }

fn count_y(pairs: Int) -> F64 { blend(700.0, 100.0, F64(pairs) / F64(crowd_size)) }

pub view AgesChart() {
  <Heading title="pairs who have not met again" count=""/>
  <TimeAxis y={count_y(0)}/>
  for pairs in 0..=crowd_size by 250 {
    y = count_y(pairs)
    <path
      class="faint"
      stroke-dasharray="3 7"
      d={line([point(time_x(0), y), point(time_x(dawn), y)])}
    />
    <Writing text={pairs.with_commas()} x={time_x(0) - 7.0} y={y + 10.0} align={:right}/>
  }
  for age in Age.all { <Curve age={age}/> }
}

// Each age has the color of the coin that it brings.
view Curve(age: Age) {
  unmet = List.filled_by(dawn + 1, time => tally.unmet(telling.tale.chapter(age).crowd, time))

  <g class="{age.metals()[Int(age)].name} curve-{age.name}">
    <path
      class="curve"
      pathLength="1"
      d={line(List.filled_by(dawn + 1, time => point(time_x(time), count_y(unmet[time]))))}
    />
    <Writing
      class="label"
      text="{prose.title(age).lower_ascii()}: {unmet[dawn].with_commas()}"
      x={time_x(dawn)}
      y={count_y(unmet[dawn * 2 / 3]) - 18.0}
      size={32.0}
      align={:right}
    />
  </g>
}
