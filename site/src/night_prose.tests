import ./by_hand { coins_between, meeting_places, meetings, written }
import ./camera { close_up }
import ./crowd_prose { within_reach }
import ./night { Night }
import ./story { Story }
import ./tally { Walk }

test "Polly counts the parted pairs that one coin reunites, and says what the others would take" {
  set_time_limit(180s)
  stars = Story(1864).stars
  var near = 0
  for index, walk in stars.crowd {
    apart = List.filled_by(100, i => coins_between(walk.night, i + 1))
    fewest = apart.min() else panic("a night has steps")
    step = 1 + (apart.find(fewest) else panic("that's one of them"))
    said = opened(:goodnights, stars, index)
    near += Int(fewest == 1)
    expect said.contains("No single coin reunites them.") == (fewest > 1)
    if fewest > 1 {
      expect said.ends_with("It would take *{fewest} coins*, at step {step}.")
    }
  }

  expect near == 459 and within_reach(stars.crowd).contains(" *459* of the pairs")
}

test "she gives the places of just those nights whose goodnights share a star" {
  set_time_limit(180s)
  story = Story(1864)
  for age in Age.all {
    chapter = story.chapter(age)
    for index, walk in chapter.crowd {
      places = meeting_places(walk.night)
      is_shared = age != :lane and places < meetings(walk.night).size
      said = opened(:longest_gap, chapter, index)
      expect said.contains(" place") == is_shared
      expect said.contains(" in *{places.with_noun("place", "places")}*, ") == is_shared
    }
  }
}

test "she speaks of coins only among the stars" {
  age = Age.all[each(0..3)]
  walk = Walk(written(age, "HH/TT"))
  expect opened(:longest_gap, Chapter { told: walk, crowd: [walk] }, 0).contains("coin")
    == (age == :stars)
}

// A star is 24 across on the slate, and two look like one if they're less than a quarter of that
// apart.
fn stars_to_be_seen(night: Night) -> Int {
  trail = close_up(night).trail(night, :ivo)
  stars = meetings(night).map(step => trail[step])
  var count = 0
  for i, star in stars {
    count += Int(
      stars[..i].all(other => max((star.x - other.x).abs(), (star.y - other.y).abs()) >= 6.0)
    )
  }

  count
}

test "a reader who counts a night's stars gets Polly's number, or has been told why not" {
  set_time_limit(300s)
  story = Story(each(1864, 25))
  for age in Age.all {
    chapter = story.chapter(age)
    for index, walk in chapter.crowd {
      said = opened(:goodnights, chapter, index)
      count = if said.contains(" place") {
        meeting_places(walk.night)
      } else {
        meetings(walk.night).size
      }

      expect stars_to_be_seen(walk.night) == count or said.contains("one star may hide another")
    }
  }
}

test "she says that a star may be hidden just where they meet in two places or more, among the stars" {
  set_time_limit(180s)
  story = Story(1864)
  for age in Age.all {
    chapter = story.chapter(age)
    for index, walk in chapter.crowd {
      expect opened(Measure.all[index % 2], chapter, index).contains("may hide")
        == (age == :stars and meeting_places(walk.night) >= 2)
    }
  }
}
