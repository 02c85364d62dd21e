import ./by_hand { written }

test "a stop is the nearest goodnight that way, or else the door or dawn" {
  // These meet at steps 1, 2 and 6.
  walk = Walk(written(:lane, "H/H T/T H/T H/H H/H T/H H/T"))
  times: List<Time> = [0, 1, 2, 4, 6, 7, 100]
  expect times.map(time => next_stop(walk, time)) == [1, 2, 6, 6, 100, 100, 100]
  expect times.map(time => previous_stop(walk, time)) == [0, 0, 1, 2, 2, 6, 6]
}
