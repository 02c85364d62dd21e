// Polly's words about the coin that may be turned. `crowd_index` says which of the thousand
// nights is on the tray, and is none for her own.
import ./night { Coin, Step, coin_count, dawn }
import ./night_prose
import ./parting { Parting }
import ./prose { direction, goodnights }
import ./tally { Walk }

pub fn offer(crowd_index: Int?) -> List<Text> {
  which = crowd_index.map(index => "*{night_prose.name(index)}*") else "their last night"
  [
    "That’s the arithmetic, and I’ve checked it twice. But it’s my slate, and I have a sleeve.",
    "Here is {which} again. You may reach into it and turn over *one coin*. Every other toss stays just as it fell.",
    "There is a coin that will do it. I’ve looked.",
  ]
}

pub fn tray_name(crowd_index: Int?) -> Text {
  "The coins of {crowd_index.map(night_prose.name) else "Polly’s night"}"
}

pub fn which_night(index: Int) -> Text { "This is *{night_prose.name(index)}*." }

fn all_the_coins(crowd_index: Int?) -> Text {
  "the {coin_count} coins in {crowd_index.map(night_prose.name) else "that night"}"
}

pub fn name(coin: Coin) -> Text {
  "*{coin.uncle.label}*’s *{coin.metal.name}* at step {coin.step}"
}

pub const invitation = "Slide to a step, and press a coin to turn it over. If you try another, I’ll put the first one back."

pub const refusal = "I *couldn’t follow that address*, so here’s my own night. Slide to a step, and press a coin to turn it over."

pub fn turning(coin: Coin) -> Text { "Over goes {name(coin)}. Mind my sleeve…" }

// `walk` is the night with the coin already turned.
pub fn verdict(walk: Walk, coin: Coin) -> Text {
  change = "{name(coin)} now says {direction(coin.metal, walk.night.face(coin))}."
  match walk.goodnights {
    [] => "{change} No goodnight. {closest_after(walk, coin)}"
    [step] => "{change} And at step {step}, bump! You’ve bought them *another goodnight*."
    [step, ..] =>
      "{change} And at step {step}, bump! You’ve bought them *{goodnights(walk.goodnights.size)}*."
  }
}

fn closest_after(walk: Walk, coin: Coin) -> Text {
  closest = walk.night.closest_from(coin.step)
  apart = closest.coins_apart.with_noun("coin", "coins")
  "From there on, the nearest they come is {apart} apart, at step {closest.step}."
}

pub fn reunited(parting: Parting, step: Step, crowd_index: Int? = none) -> List<Text> {
  [
    "“This is yours,” says *Ivo*, at step {step}. “It has an O on the handle.”",
    "“That’s a nought,” says *Otto*. “But there’s room under it for two.”",
    "Of {all_the_coins(crowd_index)}, *{parting.lucky_coins().size}* would have done it. Thank you for finding one.",
  ]
}

pub fn still_apart(parting: Parting, turned: Coin?, crowd_index: Int? = none) -> List<Text> {
  [
    match turned {
      some(coin) => "Turning {name(coin)} was a kind thought, but they still don’t meet."
      none if parting.is_spare => "You’ve left the coins as they lay. That’s allowed."
      none => "You’ve left the coins as they fell. That’s allowed."
    },
    "Ivo goes on carrying the umbrella, a little in front of him, ready.",
    "Of {all_the_coins(crowd_index)}, *{parting.lucky_coins().size}* would bring them together. I haven’t wiped the slate yet.",
  ]
}
