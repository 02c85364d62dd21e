import ./by_hand { written }

// These stay together for `steps`, and then part for good.
fn parting_after(steps: Int) -> Walk { Walk(written(:streets, "H/H ".repeat(steps) + "H/T")) }

fn labels(measure: Measure, walks: [Walk]) -> List<Text> {
  layout = PileLayout(measure, :streets, walks)
  layout.dots.map(dot => layout.columns[dot.pile].label)
}

test "a night at the edge of a pile goes on the one whose label covers it" {
  walks = [0, 7, 8, 9, 10, 90].map(steps => parting_after(steps))
  expect labels(:goodnights, walks) == ["0", "7", "8+", "8+", "8+", "8+"]
  expect labels(:longest_gap, walks) == ["91-100", "91-100", "91-100", "91-100", "81-90", "1-10"]
}

test "in every age, each pile's label covers the nights on it" {
  (age, last) = each((Age.lane, 30), (Age.streets, 8), (Age.stars, 3))
  walks = List.filled_by(100, count => Walk(written(age, "H/H ".repeat(count) + "H/T")))
  (by_count, by_gap) = (PileLayout(:goodnights, age, walks), PileLayout(:longest_gap, age, walks))
  for count in 0..100 {
    expect by_count.columns[by_count.dots[count].pile].label
      == (if count < last { "{count}" } else { "{last}+" })
    top = (100 - count).ceil_div(10) * 10
    expect by_gap.columns[by_gap.dots[count].pile].label == "{top - 9}-{top}"
  }
}

test "even if every night is on one pile, it fits the chart" {
  layout = PileLayout(:goodnights, :streets, List.filled(1000, parting_after(0)))
  expect layout.dots.all(dot => floor_y - tallest_pile - 1.0 < dot.at.y < floor_y)
}

type Goodnights = Int where 0 <= it < 100

test "a pile is drawn as tall as its count, and no dot hides another" (
  age: Age,
  measure: Measure,
  counts: [Goodnights; 5],
) {
  set_time_limit(120s)
  var walks = List<Walk>()
  for i, count in counts {
    walks += List.filled(1 + 23 * i, Walk(written(age, "H/H ".repeat(count) + "H/T")))
  }

  layout = PileLayout(measure, age, walks)
  across = (0.85 * 730.0 / F64(layout.columns.size) / layout.spacing).round()
  for pile in Set.of(layout.dots.map(dot => dot.pile)) {
    drawn = layout.dots.filter(dot => dot.pile == pile).map(dot => dot.at)
    expect drawn.map(at => ((floor_y - at.y) / layout.spacing).round()).max()
      == (F64(drawn.size) / across).ceil()
    for i, at in drawn {
      expect drawn[..i].all(
        other => max((other.x - at.x).abs(), (other.y - at.y).abs()) > layout.spacing / 2.0
      )
    }
  }
}
