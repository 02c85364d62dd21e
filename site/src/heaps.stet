// Where each night's dot goes, in a chart that's made by piling them up.
import ./chalk { Point, point }
import ./night { Age, dawn, times_met }
import ./tally { Walk, pile_up }

pub const floor_y = 692.0
pub const chart_left = 35.0
pub const chart_width = 730.0
const tallest_pile = 98.0
const widest_spacing = 7.0

pub type Measure = goodnights | longest_gap

// The last pile of goodnights takes every night that has that many or more.
pub table pile_count(measure: Measure, age: Age) -> Size {
  :goodnights  | :lane    => 31
  :goodnights  | :streets => 9
  :goodnights  | :stars   => 4
  :longest_gap | _        => 10
}

pub fn pile_for(measure: Measure, walk: Walk) -> Int {
  claim belongs_on(result, pile_count(measure, walk.night.age) - 1, measure, walk)

  match measure {
    :goodnights => min(walk.goodnights.size, pile_count(measure, walk.night.age) - 1)
    :longest_gap => (walk.longest_gap().length() - 1) / 10
  }
}

pub fn label(measure: Measure, age: Age, pile: Int) -> Text {
  match measure {
    :goodnights => if pile == pile_count(measure, age) - 1 { "{pile}+" } else { "{pile}" }
    :longest_gap => "{pile * 10 + 1}-{pile * 10 + 10}"
  }
}

// What the labels say of the nights on a pile.
spec fn belongs_on(pile: Int, last: Int, measure: Measure, walk: Walk) -> Bool {
  met = times_met(walk.night, dawn)
  0 <= pile <= last and match measure {
    :goodnights => if pile == last { met >= pile } else { met == pile }
    :longest_gap => pile * 10 + 1 <= walk.longest_gap().length() <= pile * 10 + 10
  }
}

pub fn pile_sizes(measure: Measure, age: Age, walks: [Walk]) -> List<Int> {
  claim result.size == pile_count(measure, age)
  claim every pile, size in result { size == walks.count(walk => pile_for(measure, walk) == pile) }

  pile_up(walks.map(walk => pile_for(measure, walk)), pile_count(measure, age)).sizes
}

pub data Dot { pile: Int, at: Point, has_met: Bool }
pub data Column { label: Text, x: F64 }
pub data Heaps { dots: List<Dot>, columns: List<Column>, spacing: F64 }

pub fn Heaps.new(measure: Measure, age: Age, walks: [Walk]) -> Heaps {
  spec last = result.columns.size - 1
  claim result.dots.size == walks.size
  claim every i, dot in result.dots { dot.pile == pile_for(measure, walks[i]) }
  claim every i, dot in result.dots { dot.has_met == (times_met(walks[i].night, dawn) > 0) }
  claim every i, dot in result.dots {
    if walks[i].night.age == age { belongs_on(dot.pile, last, measure, walks[i]) }
  }

  count = pile_count(measure, age)
  choices = walks.map(walk => pile_for(measure, walk))
  piles = pile_up(choices, count)
  slot = chart_width / F64(count)
  columns = List.filled_by(count, pile => Column {
    label: label(measure, age, pile),
    x: chart_left + slot * (F64(pile) + 0.5),
  })

  across = dots_across(slot * 0.85, piles.sizes.max() else panic("a chart has piles"))
  spacing = slot * 0.85 / F64(across)
  dots = List.filled_by(walks.size, i => {
    (row, place) = (piles.levels[i] / across, piles.levels[i] % across)
    x = columns[choices[i]].x + spacing * (F64(place) - F64(across - 1) / 2.0)
    y = floor_y - spacing * (F64(row) + 1.0)
    Dot {
      pile: choices[i],
      at: point(x, y).nudged(i, 0.4),
      has_met: not walks[i].goodnights.is_empty(),
    }
  })

  Heaps { dots, columns, spacing }
}

// The pile whose column this is. The first and the last have the slate's margins too.
pub fn pile_at(measure: Measure, age: Age, x: F64) -> Int {
  count = pile_count(measure, age)
  ((x - chart_left) / chart_width * F64(count)).floor().to_int_clamped(0, count - 1)
}

// The fewest dots to a row that keep the largest pile inside the chart.
fn dots_across(width: F64, largest: Int) -> Int {
  var across = (width / widest_spacing).ceil().to_int_clamped(1, 1000)
  while F64(largest.ceil_div(across)) * width / F64(across) > tallest_pile { across += 1 }
  across
}
