import ./by_hand { coins_between, meeting_places, meetings, written }
import ./crowd_prose { within_reach }
import ./story { Story }
import ./tally { Walk }

test "Polly counts the parted pairs that one coin reunites, and says what the others would take" {
  set_time_limit(180s)
  stars = Story(1864).stars
  var near = 0
  for index, walk in stars.crowd {
    apart = List.filled_by(100, i => coins_between(walk.night, i + 1))
    fewest = apart.min() else panic("a night has steps")
    step = 1 + (apart.find(fewest) else panic("that's one of them"))
    said = opened(:goodnights, stars, index)
    near += Int(fewest == 1)
    expect said.contains("No single coin reunites them.") == (fewest > 1)
    if fewest > 1 {
      expect said.ends_with("It would take *{fewest} coins*, at step {step}.")
    }
  }

  expect near == 459 and within_reach(stars.crowd).contains(" *459* of the pairs")
}

test "she gives the places of just those nights whose goodnights share a star" {
  set_time_limit(180s)
  story = Story(1864)
  for age in Age.all {
    chapter = story.chapter(age)
    for index, walk in chapter.crowd {
      places = meeting_places(walk.night)
      is_shared = age != :lane and places < meetings(walk.night).size
      said = opened(:longest_gap, chapter, index)
      expect said.contains(" place") == is_shared
      expect said.contains(" in *{places.with_noun("place", "places")}*, ") == is_shared
    }
  }
}

test "she speaks of coins only among the stars" {
  age = Age.all[each(0..3)]
  walk = Walk(written(age, "HH/TT"))
  expect opened(:longest_gap, Chapter { told: walk, crowd: [walk] }, 0).contains("coin")
    == (age == :stars)
}
