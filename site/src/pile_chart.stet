// A dot for each night, piled by its goodnights, and then swept into new piles by its longest gap.
import ./chalk { Point, blend, dots, ease, freehand, line, point, slate_width, wobble }
import ./night { Age }
import ./opening
import ./pile_layout { PileLayout, chart_left, chart_width, floor_y, pile_at }
import ./piles { Measure, pile_for }
import ./reading
import ./telling
import ./writing { Writing }

// `swept` runs from 0, in the first piles, to 1, in the second.
pub view PileChart(age: Age, count: Int, swept: F64, open: Int?) {
  live first = PileLayout(:goodnights, age, telling.tale.chapter(age).crowd)
  live second = PileLayout(:longest_gap, age, telling.tale.chapter(age).crowd)
  live piled_by = reading.bookmark.piled_by(age)

  title = if swept == 0.0 {
    "nights, by how many goodnights"
  } else {
    "nights, by their longest gap, in steps"
  }

  <Writing class="chart-title" text={title} x={400.0} y={544.0} align={:center}/>
  <path
    class="soft"
    d={freehand(point(chart_left, floor_y), point(chart_left + chart_width, floor_y), 5)}
  />
  <g stroke-width={0.9 * blend(@first.spacing, @second.spacing, swept)}>
    <path class="met goodnight" d={dots(in_flight(@first, @second, count, swept, true))}/>
    <path class="unmet" d={dots(in_flight(@first, @second, count, swept, false))}/>
  </g>
  if open is none and @piled_by is some(measure) {
    <OwnPile
      layout={if measure == :goodnights { @first } else { @second }}
      pile={pile_for(measure, telling.tale.chapter(age).told)}
    />
  }

  // While the dots are in the air, no label would be true.
  if swept == 0.0 { <Labels layout={@first} count={count}/> }
  if swept == 1.0 { <Labels layout={@second} count={count}/> <Key/> }
  if open is some(index) {
    <RingedDot at={flown(@first, @second, index, swept)} has_met={@first.dots[index].has_met}/>
  }
}

// The dots of a large pile are tiny, so this one is gone over again.
view RingedDot(at: Point, has_met: Bool) {
  <circle
    class="open-ring pointer solid"
    cx={at.x}
    cy={at.y}
    r="9.5"
    fill-opacity="0.7"
    stroke-width="3.5"
  />
  <path class="open-dot" class.goodnight={has_met} stroke-width="7" d={dots([at])}/>
}

// A browser sends a click for a tap, and none for a finger that scrolls.
pub view Columns(age: Age, measure: Measure) {
  <div
    class="pile-columns"
    role="presentation"
    on.click={opening.choose_pile(
      age,
      measure,
      pile_at(measure, age, event.x * slate_width / event.width),
    )}
  ></div>
}

// Few nights have only short gaps, so there's room over the first piles.
view Key() {
  <g class="key" stroke-width="12">
    <g>
      <path d={dots([point(26.0, 574.0)])}/>
      <Writing text="never met" x={40.0} y={581.0}/>
    </g>
    <g class="goodnight">
      <path d={dots([point(26.0, 603.0)])}/>
      <Writing text="met again" x={40.0} y={610.0}/>
    </g>
  </g>
}

// A box round the pile where Polly's own night would fall.
view OwnPile(layout: PileLayout, pile: Int) {
  (x, reach) = (layout.columns[pile].x, chart_width / F64(layout.columns.size) / 2.0)
  highest = layout.dots.last_where(dot => dot.pile == pile)?.at.y else floor_y
  (top, bottom) = (highest - 6.0, floor_y + 4.0)
  corners = [
    point(x - reach, bottom),
    point(x - reach, top),
    point(x + reach, top),
    point(x + reach, bottom),
  ]

  <path class="own-pile pointer" stroke-width="3.5" d={line(corners + [corners[0]])}/>
}

fn in_flight(
  from: PileLayout,
  to: PileLayout,
  count: Int,
  swept: F64,
  has_met: Bool,
) -> List<Point> {
  var points = List<Point>()
  for i, dot in from.dots[..count] {
    if dot.has_met == has_met { points.push(flown(from, to, i, swept)) }
  }

  points
}

fn flown(from: PileLayout, to: PileLayout, index: Int, swept: F64) -> Point {
  (start, end) = (from.dots[index].at, to.dots[index].at)
  share = ease(swept * 1.6 - 0.3 * (wobble(index) + 1.0))
  hop = point(0.0, -120.0 * share * (1.0 - share))
  start + (end - start) * share + hop
}

view Labels(layout: PileLayout, count: Int) {
  stride = if layout.columns.size > 10 { 5 } else { 1 }

  // Ranges are too wide to stand side by side, so they take turns on two rows.
  rows = if layout.columns.any(column => column.label.size > 3) { 2 } else { 1 }

  for pile, column in layout.columns if pile % stride == 0 key pile {
    drop = 26.0 * F64(pile % rows)
    <g class="pile-{pile}">
      if drop > 0.0 { <path class="soft" d="M{column.x} {floor_y}v{drop}"/> }
      <Writing
        class="label"
        text={column.label}
        x={column.x}
        y={floor_y + 30.0 + drop}
        align={:center}
      />
      <PileSize layout={layout} count={count} pile={pile}/>
    </g>
  }
}

// Half the width of a number of three digits, and a little more.
const number_reach = 28.0

// The number is written clear of any taller neighbor, with a line down to its own pile.
view PileSize(layout: PileLayout, count: Int, pile: Int) {
  x = layout.columns[pile].x
  piled = layout.dots[..count].filter(dot => dot.pile == pile)
  top = piled.last() else return
  under =
    layout.dots[..count].filter(dot => dot.pile == pile or (dot.at.x - x).abs() < number_reach)
  highest = under.map(dot => dot.at.y).min() else panic("its own pile is under it")

  if highest < top.at.y - 2.0 {
    <path class="soft" d="M{x} {top.at.y - 6.0}V{highest - 5.0}"/>
  }
  <Writing class="size" text="{piled.size}" x={x} y={highest - 10.0} align={:center}/>
}
