import ./by_hand { meetings, written }
import ./night { Coin }

// These meet at steps 1, 2 and 6; never; and at every step.
fn three_walks() -> List<Walk> {
  ["H/H T/T H/T H/H H/H T/H H/T", "H/T", ""].map(steps => Walk(written(:lane, steps)))
}

test "a goodnight counts from the step that it's said at" {
  walk = three_walks()[0]
  expect [walk.said_by(0), walk.said_by(1), walk.said_by(5), walk.said_by(6)] == [0, 1, 2, 3]
}

test "the longest gap may begin at the door or end at dawn, and a tie goes to the first" {
  expect three_walks().map(walk => walk.longest_gap())
    == [Gap { from: 6, to: 100 }, Gap { from: 0, to: 100 }, Gap { from: 0, to: 1 }]
}

test "a few nights are added up" {
  walks = three_walks()
  expect (total(walks), most(walks), average_gap(walks)) == (103, 100, 65)
  expect (unmet(walks, 0), unmet(walks, 1), unmet(walks, 100)) == (3, 1, 1)
}

test "averages go to the nearest step" {
  walks = three_walks()
  expect average_gap(walks[1..]) == 51
  expect steps_per_goodnight(walks[..2]) == 67
  expect steps_per_goodnight(walks[1..2]) is none
}

expect (total([]), most([]), unmet([], 100)) == (0, 0, 0)

test "any night's score and longest gap are those of the slow walk" (
  coins: List<Coin>,
  time: Time,
) {
  var night = written(:lane, "")
  for coin in coins { night = night.turned(Coin { ..coin, metal: :copper }) }
  walk = Walk(night)
  met = meetings(night)
  so_far = met.filter(step => step <= time)
  expect walk.said_by(time) == so_far.size
  expect walk.last_met(time).map(step => Int(step)) == so_far.last()
  expect walk.longest_gap().length() == by_hand.longest_gap(met)
}
