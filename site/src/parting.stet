// The night among the stars that the reader may mend.
import ./night {
  Coin, Face, Metal, Night, Step, Time, Uncle, all_coins, are_together, coin_count, dawn, distance,
  drift, times_met, turning_shifts,
}

// Only this file can make a Parting, so the page can't offer a night that is past mending.
pub type Parting {
  pub readonly night: Night,
  pub readonly lucky_coin: Coin,
  pub readonly near_miss: Step,

  // The spare night is laid out by hand, and isn't tossed.
  pub readonly is_spare: Bool,
}
  claim @night.age == :stars
  claim @night.goodnights().is_empty()
  claim @night.turned(@lucky_coin).goodnights().has(@near_miss)

pub spec fn reunites(night: Night, coin: Coin) -> Bool { times_met(night.turned(coin), dawn) > 0 }

// Gives none if the uncles meet anyway, or if they never come within one coin of it.
pub fn Parting.of(night: Night) -> Parting? {
  claim if result is some(parting) { parting.night == night and not parting.is_spare }

  if night.age != :stars or not night.goodnights().is_empty() { return none }
  near_miss = try near_misses(night).first()

  // A coin from halfway back leaves a stretch of new path to watch before the reunion.
  for offset in 0..near_miss {
    step = (near_miss / 2 + offset) % near_miss + 1
    for lucky_coin in coins_of(step) {
      if night.turned(lucky_coin).goodnights().has(near_miss) {
        return Parting { night, lucky_coin, near_miss, is_spare: false }
      }
    }
  }

  none
}

fn coins_of(step: Step) -> List<Coin> {
  claim every coin: Coin { result.has(coin) == (coin.step == step) }

  Uncle.all.flat_map(uncle => Metal.all.map(metal => Coin { step, uncle, metal }))
}

// The steps at which the uncles are just one coin apart.
pub fn near_misses(night: Night) -> List<Step> {
  distances = night.distances()
  var steps = List<Step>()
  for step in 1..=dawn {
    if distances[step] == 1 { steps.push(step) }
  }

  steps
}

// Takes the first night that makes a good puzzle, or else the first that can be mended at all.
pub fn choose(nights: [Night]) -> Parting {
  claim result.is_spare or nights.has(result.night)

  for night in nights {
    if is_good_puzzle(night) and Parting.of(night) is some(parting) { return parting }
  }

  for night in nights {
    if Parting.of(night) is some(parting) { return parting }
  }

  spare()
}

// With one near miss, well after the door, few coins work and the hints have something to point at.
fn is_good_puzzle(night: Night) -> Bool { near_misses(night) is [step] and 25 <= step <= 80 }

const first_coin = Coin { step: 1, uncle: :otto, metal: :copper }

// No seed is known to need this, but chance alone can't promise a night that can be mended. Every
// coin lands heads except one, so the uncles walk side by side till dawn.
fn spare() -> Parting {
  claim result.is_spare

  together = Night { age: :stars, faces: List.filled(coin_count, Face.heads) }
  night = together.turned(first_coin)
  prove every step in 1..=dawn { not are_together(night, step) }

  Parting { night, lucky_coin: first_coin, near_miss: 1, is_spare: true }
}

// Every coin that would reunite them, found by turning each and walking the night again.
pub fn Parting.lucky_coins(self) -> List<Coin> {
  claim every coin: Coin { result.has(coin) == reunites(@night, coin) }

  // None is listed twice, so the list's size is how many there are.
  claim result.all_distinct(coin => coin)

  all_coins().filter(coin => not @night.turned(coin).goodnights().is_empty())
}

// The first hint says that they were one coin apart at the near miss. The second says that the
// lucky coin's owner was two paces from the other, the way that its face points, and otherwise
// level.
pub proof fn near_miss_is_two_paces(parting: Parting) {
  spec (night, lucky, step) = (parting.night, parting.lucky_coin, parting.near_miss)

  claim distance(night, step) == 1 and lucky.step <= step
  claim every metal: Metal {
    paces = if metal != lucky.metal { 0 } else if night.face(lucky) == :heads { 2 } else { -2 }
    drift(night, lucky.uncle, metal, step) == drift(night, lucky.uncle.other(), metal, step) + paces
  }

  turning_shifts(night, lucky, step)
}

// The hints say to look no later than the near miss, and that no other metal can close that gap.
pub proof fn unlike_coins_miss(parting: Parting, coin: Coin) {
  require coin.metal != parting.lucky_coin.metal or coin.step > parting.near_miss

  claim not are_together(parting.night.turned(coin), parting.near_miss)

  near_miss_is_two_paces(parting)
  turning_shifts(parting.night, coin, parting.near_miss)
}

// The third hint promises that any coin like the lucky one will do, up to the near miss.
pub proof fn like_coins_reunite(parting: Parting, coin: Coin) {
  spec (night, lucky) = (parting.night, parting.lucky_coin)

  require coin.uncle == lucky.uncle and coin.metal == lucky.metal
  require night.face(coin) == night.face(lucky) and coin.step <= parting.near_miss

  claim night.turned(coin).goodnights().has(parting.near_miss)

  turning_shifts(night, lucky, parting.near_miss)
  turning_shifts(night, coin, parting.near_miss)
}
