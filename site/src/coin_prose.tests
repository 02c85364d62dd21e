import ./by_hand { every_coin, meetings, tossed, written }
import ./parting { choose }
import ./story { Story }

fn verdict_on(steps: Str, coin: Coin) -> Text {
  verdict(Walk(written(:stars, steps).turned(coin)), coin).replace("*", "")
}

test "a miss is measured from the coin on, and not from before it" {
  expect verdict_on("HHH/THH", Coin { step: 7, uncle: :ivo, metal: :gold })
    == "Ivo’s gold at step 7 now says down. No goodnight. From there on, the nearest they come is 2 coins apart, at step 7."
}

test "every goodnight that a coin buys is counted" {
  expect verdict_on("HHH/THH", Coin { step: 98, uncle: :ivo, metal: :copper })
    == "Ivo’s copper at step 98 now says south. And at step 98, bump! You’ve bought them 3 goodnights."
}

test "neither ending says that the spare night's coins were tossed" {
  spare = choose([])
  ending = if each(true, false) { reunited(spare, 1) } else { still_apart(spare, none) }
  expect spare.is_spare and not ending.join(" ").contains("toss")
}

test "every ending counts its night's coins, and speaks of chance only if they were tossed" {
  set_time_limit(120s)

  // With no candidates, the night is the spare.
  parting = choose(tossed(:stars, each(1, 2), each(0, 30)))
  lucky = every_coin().count(coin => meetings(parting.night.turned(coin)).size > 0)
  for ending in [
    reunited(parting, parting.near_miss),
    still_apart(parting, none),
    still_apart(parting, Coin { step: 100, uncle: :ivo, metal: :gold }),
  ] {
    said = ending.join(" ")
    expect said.contains("Of the 600 coins") and said.contains(" *{lucky}* would")
    if parting.is_spare {
      expect ["toss", "fell", "landed", "came up"].filter(word => said.contains(word)) == []
    }
  }
}

test "with seed 1864, both endings give 54 of 600" {
  set_time_limit(120s)
  parting = Story(1864).parting
  for ending in [reunited(parting, 53), still_apart(parting, none)] {
    expect ending[2].starts_with("Of the 600 coins") and ending[2].contains(" *54* would")
  }
}
