import ./by_hand { best_first, longest_gap, meetings, written }
import ./night { Age }
import ./story { Story }

// Each has this many goodnights, and then parts for good.
fn crowd(counts: [Int]) -> List<Walk> {
  counts.map(count => Walk(written(:stars, "H/H ".repeat(count) + "H/T")))
}

test "a pile runs from most to least, and a tie goes to the night that was chalked first" {
  walks = crowd([3, 5, 0, 3, 9, 5])
  expect nights_on(:goodnights, walks, 3) == [4, 1, 5, 0, 3]
  expect nights_on(:longest_gap, walks, 9) == [2, 0, 3, 1, 5, 4]
  expect nights_on(:goodnights, walks, 1) == [] and nights_on(:goodnights, [], 0) == []
}

test "a night that's alone on its pile has no neighbors" {
  expect rank(:goodnights, crowd([3, 1, 0]), 1)
    == Rank { pile: 1, place: 1, out_of: 1, previous: none, next: none }
}

test "a night that only ties doesn't outdo another" {
  walks = crowd([3, 5, 0, 3, 9, 5])
  expect Measure.all.map(measure => outdoing(measure, walks, walks[0])) == [3, 1]
}

test "going through all of a chart's piles opens each of its thousand nights once, in order" {
  set_time_limit(180s)
  (age, measure) = (Age.all[each(0..3)], Measure.all[each(0..2)])
  walks = Story(1864).chapter(age).crowd
  var opened = List<Int>()
  for pile in reverse 0..pile_count(measure, age) {
    var open = nights_on(measure, walks, pile).first()
    while open is some(index) {
      opened.push(index + 1)
      open = rank(measure, walks, index).next
    }
  }

  met = walks.map(walk => meetings(walk.night))
  scores =
    met.map(steps => if measure == :goodnights { Int(steps.size) } else { longest_gap(steps) })
  expect opened.size == 1000 and opened == best_first(scores)
}
