import ./by_hand { written }
import ./parting { choose }

fn verdict_on(steps: Str, coin: Coin) -> Text {
  verdict(Walk(written(:stars, steps).turned(coin)), coin).replace("*", "")
}

test "a miss is measured from the coin on, and not from before it" {
  expect verdict_on("HHH/THH", Coin { step: 7, uncle: :ivo, metal: :gold })
    == "Ivo’s gold at step 7 now says down. No goodnight. From there on, the nearest they come is 2 coins apart, at step 7."
}

test "every goodnight that a coin buys is counted" {
  expect verdict_on("HHH/THH", Coin { step: 98, uncle: :ivo, metal: :copper })
    == "Ivo’s copper at step 98 now says south. And at step 98, bump! You’ve bought them 3 goodnights."
}

test "neither ending says that the spare night's coins were tossed" {
  spare = choose([])
  ending = if each(true, false) { reunited(spare, 1) } else { still_apart(spare, none) }
  expect spare.is_spare and not ending.join(" ").contains("toss")
}
