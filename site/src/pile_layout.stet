// Where the piles stand on the slate, and where each night's dot goes in its pile.
import ./chalk { Point, point }
import ./night { Age, dawn, times_met }
import ./piles { Measure, belongs_on, label, pile_count, pile_for, pile_up }
import ./tally { Walk }

pub const floor_y = 692.0
pub const chart_left = 35.0
pub const chart_width = 730.0
const tallest_pile = 98.0
const widest_spacing = 7.0

pub data Dot { pile: Int, at: Point, has_met: Bool }
pub data Column { label: Text, x: F64 }
pub data PileLayout { dots: List<Dot>, columns: List<Column>, spacing: F64 }

pub fn PileLayout.new(measure: Measure, age: Age, walks: [Walk]) -> PileLayout {
  spec last = result.columns.size - 1
  claim result.dots.size == walks.size
  claim every i, dot in result.dots { dot.pile == pile_for(measure, walks[i]) }
  claim every i, dot in result.dots { dot.has_met == (times_met(walks[i].night, dawn) > 0) }
  claim every i, dot in result.dots {
    if walks[i].night.age == age { belongs_on(dot.pile, last, measure, walks[i]) }
  }

  count = pile_count(measure, age)
  choices = walks.map(walk => pile_for(measure, walk))
  piled = pile_up(choices, count)
  slot = chart_width / F64(count)
  columns = List.filled_by(count, pile => Column {
    label: label(measure, age, pile),
    x: chart_left + slot * (F64(pile) + 0.5),
  })

  across = dots_across(slot * 0.85, piled.sizes.max() else panic("a chart has piles"))
  spacing = slot * 0.85 / F64(across)
  dots = List.filled_by(walks.size, i => {
    (row, place) = (piled.levels[i] / across, piled.levels[i] % across)
    x = columns[choices[i]].x + spacing * (F64(place) - F64(across - 1) / 2.0)
    y = floor_y - spacing * (F64(row) + 1.0)
    Dot {
      pile: choices[i],
      at: point(x, y).nudged(i, 0.4),
      has_met: not walks[i].goodnights.is_empty(),
    }
  })

  PileLayout { dots, columns, spacing }
}

// The pile whose column this is. The first and the last have the slate's margins too.
pub fn pile_at(measure: Measure, age: Age, x: F64) -> Int {
  count = pile_count(measure, age)
  ((x - chart_left) / chart_width * F64(count)).floor().to_int_clamped(0, count - 1)
}

// The fewest dots to a row that keep the largest pile inside the chart.
fn dots_across(width: F64, largest: Int) -> Int {
  var across = (width / widest_spacing).ceil().to_int_clamped(1, 1000)
  while F64(largest.ceil_div(across)) * width / F64(across) > tallest_pile { across += 1 }
  across
}
