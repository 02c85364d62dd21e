// A dot for each night, piled by its goodnights, and then swept into new piles by its longest gap.
import ./chalk { Point, blend, dots, ease, freehand, point, wobble }
import ./heaps { Heaps, chart_left, chart_width, floor_y }
import ./night { Age }
import ./reading
import ./writing { Writing }

// `swept` runs from 0, in the first piles, to 1, in the second.
pub view PileChart(age: Age, count: Int, swept: F64) {
  live first = Heaps(:goodnights, age, reading.tale.chapter(age).crowd)
  live second = Heaps(:longest_gap, age, reading.tale.chapter(age).crowd)

  title = if swept == 0.0 {
    "nights, by how many goodnights"
  } else {
    "nights, by their longest gap, in steps"
  }

  <Writing class="chart-title" text={title} x={400.0} y={562.0} size={22.0} align={:center}/>
  <path
    class="soft"
    d={freehand(point(chart_left, floor_y), point(chart_left + chart_width, floor_y), 5)}
  />
  <g stroke-width={0.9 * blend(@first.spacing, @second.spacing, swept)}>
    <path class="met goodnight" d={dots(in_flight(@first, @second, count, swept, true))}/>
    <path class="unmet" d={dots(in_flight(@first, @second, count, swept, false))}/>
  </g>

  // While the dots are in the air, no label would be true.
  if swept == 0.0 { <Labels heaps={@first} count={count}/> }
  if swept == 1.0 { <Labels heaps={@second} count={count}/> }
}

fn in_flight(from: Heaps, to: Heaps, count: Int, swept: F64, has_met: Bool) -> List<Point> {
  var points = List<Point>()
  for i, dot in from.dots[..count] {
    if dot.has_met != has_met { continue }
    share = ease(swept * 1.6 - 0.3 * (wobble(i) + 1.0))
    hop = point(0.0, -120.0 * share * (1.0 - share))
    points.push(dot.at + (to.dots[i].at - dot.at) * share + hop)
  }

  points
}

view Labels(heaps: Heaps, count: Int) {
  stride = if heaps.columns.size > 10 { 5 } else { 1 }

  for pile, column in heaps.columns if pile % stride == 0 key pile {
    piled = heaps.dots[..count].filter(dot => dot.pile == pile)
    <g class="pile-{pile}">
      <Writing
        class="label soft"
        text={column.label}
        x={column.x}
        y={floor_y + 27.0}
        size={if column.label.size > 3 { 19.0 } else { 22.0 }}
        align={:center}
      />
      if piled.last() is some(top) {
        <Writing
          class="size"
          text="{piled.size}"
          x={column.x}
          y={top.at.y - 10.0}
          size={20.0}
          align={:center}
        />
      }
    </g>
  }
}
