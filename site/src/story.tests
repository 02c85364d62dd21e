import ./by_hand { every_coin, longest_gap, meetings }
import ./prose { at_dawn }
import ./tally { total, unmet }

test "a seed always tells the same story, and another seed a different one" {
  set_time_limit(120s)
  story = Story(7)
  expect story == Story(7)
  expect story.parting.night != Story(8).parting.night
}

test "each chapter has a thousand different nights of its own age" {
  set_time_limit(120s)
  story = Story(1921)
  for age in Age.all {
    chapter = story.chapter(age)
    expect chapter.age() == age and chapter.crowd.all(walk => walk.night.age == age)
    expect Set.of((chapter.crowd + [chapter.told]).map(walk => walk.night.faces)).size == 1001
    for walk in chapter.crowd[..20] {
      expect walk.goodnights.map(step => Int(step)) == meetings(walk.night)
    }
  }
}

// With one metal, the chance of being together at step n is C(2n, n) / 4^n.
fn expected_goodnights(metal_count: Int) -> F64 {
  var chance = 1.0, sum = 0.0
  for step in 1..=100 {
    chance *= F64(2 * step - 1) / F64(2 * step)
    sum += chance.powi(metal_count)
  }

  sum * 1000.0
}

test "the coins are fair enough to agree with the theory" {
  set_time_limit(120s)
  story = Story(each(0, 1921, -5))
  for age in Age.all {
    expected = expected_goodnights(age.metals().size)

    // This is three standard deviations for the stars, whose total varies the most.
    expect F64(total(story.chapter(age).crowd)).is_near(expected, expected * 0.18)
  }

  expect unmet(story.stars.crowd, 100) > 500
}

// Over 3,000 nights, 150 is more than five standard deviations.
test "each of the 600 coins is fair, and none copies a coin that's near it" {
  set_time_limit(120s)
  story = Story(1921)
  nights = Age.all.flat_map(age => story.chapter(age).crowd.map(walk => walk.night.faces))
  for at in 0..600 {
    expect 1350 < nights.count(faces => faces[at] == :heads) < 1650
    for earlier in max(at - 16, 0)..at {
      expect 1350 < nights.count(faces => faces[at] == faces[earlier]) < 1650
    }
  }
}

test "any seed's pool has a real night that the slow walk agrees can be mended" (seed: Int) {
  set_time_limit(120s)
  var rng = random.new(seed)
  pool = toss_nights(edit rng, :stars, pool_size)
  parting = choose(pool)
  expect pool.has(parting.night) and meetings(parting.night) == []
  expect meetings(parting.night.turned(parting.lucky_coin)).first() == parting.near_miss
}

test "the lucky coins are just those that the slow walk finds" {
  set_time_limit(120s)
  parting = Story(1921).parting
  lucky = parting.lucky_coins()
  for coin in every_coin() {
    expect lucky.has(coin) == (meetings(parting.night.turned(coin)).size > 0)
  }
}

test "if no night in the lane is ideal, a busy one is told, and not the first" {
  set_time_limit(120s)
  told = Story(2017).lane.told
  expect not is_inseparable(told) and told.goodnights.size >= 12
}

// With 995 no night in the lane's pool is ideal, and with 3369 none in the streets' is.
test "even with no ideal night, they're inseparable in youth, and the gaps grow in middle age" {
  set_time_limit(120s)
  story = Story(each(3369, 995))
  (lane, streets) = (story.lane.told, story.streets.told)
  expect longest_gap(meetings(lane.night)) < longest_gap(meetings(streets.night))
  expect at_dawn(lane)[1].starts_with("They can hardly get rid of each other.")
  expect at_dawn(streets)[1].starts_with("The longest gap is")
}
