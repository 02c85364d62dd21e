import ./by_hand { written }
import ./parting { choose }

test "the commentary knows only what has happened so far" {
  walk = Walk(written(:lane, "H/T T/H H/H H/T"))
  expect so_far(walk, 1) == "They haven’t met since the door, 1 step ago."
  expect so_far(walk, 2) == "Bump! That makes *1 goodnight* since the door."
  expect so_far(walk, 7) == "They last met 4 steps ago. That makes *2 goodnights* since the door."
}

test "the words at dawn follow the walk, and not what its age would lead you to expect" {
  expect at_dawn(Walk(written(:lane, "H/T")))[0].contains("Not once")
  expect at_dawn(Walk(written(:lane, "H/T")))[1].ends_with("*1 coin apart*.")
  expect at_dawn(Walk(written(:lane, "H/H H/T")))[1]
    .starts_with("The longest gap is *99 steps*, from step 1 to dawn.")
  expect at_dawn(Walk(written(:stars, ""))) == [
    "By dawn they’ve said *100 goodnights*, not counting the one at the door.",
    "They can hardly get rid of each other. The longest peace that they get is *1 step*, from the door to step 1.",
  ]
}

// No known seed tells the spare night, so no page test can read its sentence.
test "Polly owns up to the spare night" {
  expect provenance(7, choose([])).starts_with(
    "Every coin here was tossed from the seed 7, except in the night that I told among the stars."
  )
}
