// Polly's nudges toward the coin, each broader than the last. All are about the night as it first
// fell, whatever the reader has turned since.
import ./coin_prose
import ./night { Face, Metal }
import ./parting { Parting }
import ./prose { direction }

pub type Hint = when | metal | face | answer

// Gives none once the answer is out.
pub fn after(given: Hint?) -> Hint? {
  latest = given else return :when
  Hint.all.get(Int(latest) + 1)
}

pub fn Hint.words(self, parting: Parting) -> Text {
  (coin, step) = (parting.lucky_coin, parting.near_miss)
  face = parting.night.face(coin)
  match self {
    :when => "See where I’ve ringed the chart? As the night first fell, they were only one coin apart at step {step}. Look there, or earlier."
    :metal => "As it first fell, at step {step} *{coin.uncle.label}* was just two paces {bearing(coin.metal, face)} *{coin.uncle.other().label}*. Only *{coin.metal.name}* can close a gap like that."
    :face => "Any *{coin.metal.name}* of *{coin.uncle.label}*’s that came up {face.name} will do, up to step {step}."
    :answer => "Oh, give it here. Turn {coin_prose.name(coin)}."
  }
}

fn bearing(metal: Metal, face: Face) -> Text {
  if metal != :gold { return "{direction(metal, face)} of" }
  if face == :heads { "above" } else { "below" }
}
