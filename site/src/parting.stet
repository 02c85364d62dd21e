// A night among the stars that the reader may mend.
import ./fewest_coins { helpful_coin, helpful_coin_helps, one_coin_moves_one }
import ./night {
  Coin, Face, Metal, Night, Step, Time, Uncle, all_coins, are_together, coin_count, dawn, distance,
  drift, times_met, turning_shifts,
}
import ./tally { Walk }

// Only this file can make a Parting, so the page can't offer a night that is past mending.
pub type Parting {
  pub readonly night: Night,
  pub readonly lucky_coin: Coin,
  pub readonly near_miss: Step,

  // The spare night is laid out by hand, and isn't tossed.
  pub readonly is_spare: Bool,
}
  claim @night.age == :stars
  claim @night.goodnights().is_empty()
  claim @night.turned(@lucky_coin).goodnights().has(@near_miss)

pub spec fn reunites(night: Night, coin: Coin) -> Bool { times_met(night.turned(coin), dawn) > 0 }

pub spec fn can_be_mended(night: Night) -> Bool {
  night.age == :stars and times_met(night, dawn) == 0 and any coin: Coin { reunites(night, coin) }
}

// A puzzle whose hints lead to the first near miss. It's none if the night can't be mended.
pub fn Parting.at_first_miss(night: Night) -> Parting? {
  claim if result is some(parting) {
    parting.night == night
      and not parting.is_spare
      and every step in 1..parting.near_miss { distance(night, step) != 1 }
  }

  claim (result is not none) == can_be_mended(night)

  Parting.at(night, try chances(Walk(night)).min())
}

// This is for a night that wasn't picked to be a puzzle, whose first near miss is often at step 1.
pub fn Parting.at_last_miss(night: Night) -> Parting? {
  claim if result is some(parting) {
    parting.night == night
      and not parting.is_spare
      and every step in parting.near_miss + 1..=dawn { distance(night, step) != 1 }
  }

  claim (result is not none) == can_be_mended(night)

  Parting.at(night, try chances(Walk(night)).max())
}

fn Parting.at(night: Night, near_miss: Step) -> Parting? {
  proved require can_be_mended(night)

  Parting { night, lucky_coin: try coin_to_close(night, near_miss), near_miss, is_spare: false }
}

// This doesn't look for the coin, so it's quick enough to ask of a whole crowd.
pub fn is_mendable(walk: Walk) -> Bool {
  claim result == can_be_mended(walk.night)

  not chances(walk).is_empty()
}

pub fn count_mendable(walks: [Walk]) -> Int {
  claim result == walks.count(walk => can_be_mended(walk.night))

  walks.count(is_mendable)
}

// The near misses of a night among the stars in which they never meet. Any other night has none.
fn chances(walk: Walk) -> List<Step> {
  claim result.is_empty() != can_be_mended(walk.night)
  claim if can_be_mended(walk.night) {
    every step in 1..=dawn { result.has(step) == (distance(walk.night, step) == 1) }
  }

  if walk.night.age != :stars or not walk.goodnights.is_empty() { return [] }
  steps = near_misses(walk.night)
  proof only_near_misses_mend(walk.night)
  if steps.first() is some(step) {
    proof helpful_coin_helps(walk.night, step)
    prove reunites(walk.night, helpful_coin(walk.night, step))
  }

  steps
}

proof fn only_near_misses_mend(night: Night) {
  claim if can_be_mended(night) {
    any step in 1..=dawn { distance(night, step) == 1 }
  }

  prove every coin: Coin {
    every step in 1..=dawn {
      if are_together(night.turned(coin), step) {
        are_together(night, step) or distance(night, step) == 1
      }
    }
  } by {
    one_coin_moves_one(night, coin, step)
  }
}

fn coin_to_close(night: Night, near_miss: Step) -> Coin? {
  claim if result is some(coin) { are_together(night.turned(coin), near_miss) }
  claim if distance(night, near_miss) == 1 { result is not none }

  spec helpful = helpful_coin(night, near_miss)
  prove if distance(night, near_miss) == 1 {
    helpful.step <= near_miss and are_together(night.turned(helpful), near_miss)
  } by {
    helpful_coin_helps(night, near_miss)
  }

  // A coin from halfway back leaves a stretch of new path to watch before the reunion.
  if first_to_close(night, near_miss, near_miss / 2 + 1) is some(coin) { return coin }
  first_to_close(night, near_miss, 1)
}

fn first_to_close(night: Night, near_miss: Step, earliest: Step) -> Coin? {
  claim if result is some(coin) { are_together(night.turned(coin), near_miss) }
  claim every coin: Coin {
    if earliest <= coin.step <= near_miss and are_together(night.turned(coin), near_miss) {
      result is not none
    }
  }

  all_coins().first_where(
    coin => earliest <= coin.step <= near_miss and night.turned(coin).goodnights().has(near_miss)
  )
}

// The steps at which the uncles are just one coin apart.
pub fn near_misses(night: Night) -> List<Step> {
  claim every step in 1..=dawn { result.has(step) == (distance(night, step) == 1) }

  distances = night.distances()
  var steps = List<Step>()
  for step in 1..=dawn {
    invariant every other in 1..=dawn {
      steps.has(other) == (other < step and distances[other] == 1)
    }

    if distances[step] == 1 { steps.push(step) }
  }

  steps
}

// Takes the first night that makes a good puzzle, or else the first that can be mended at all.
pub fn choose(nights: [Night]) -> Parting {
  claim result.is_spare or nights.has(result.night)
  claim result.is_spare == every night in nights { not can_be_mended(night) }

  for night in nights {
    if is_good_puzzle(night) and Parting.at_first_miss(night) is some(parting) { return parting }
  }

  for night in nights {
    if Parting.at_first_miss(night) is some(parting) { return parting }
  }

  spare()
}

// With one near miss, well after the door, few coins work and the hints have something to point at.
fn is_good_puzzle(night: Night) -> Bool { near_misses(night) is [step] and 25 <= step <= 80 }

const first_coin = Coin { step: 1, uncle: :otto, metal: :copper }

// No seed is known to need this, but chance alone can't promise a night that can be mended. Every
// coin lands heads except one, so the uncles walk side by side till dawn.
fn spare() -> Parting {
  claim result.is_spare

  together = Night { age: :stars, faces: List.filled(coin_count, Face.heads) }
  night = together.turned(first_coin)
  prove every step in 1..=dawn { not are_together(night, step) }

  Parting { night, lucky_coin: first_coin, near_miss: 1, is_spare: true }
}

// The night on the slate, while the reader has this coin turned, or none.
pub fn Parting.walk(self, turned: Coin?) -> Walk {
  claim result.night.age == :stars
  claim every coin: Coin {
    (result.night.face(coin) != @night.face(coin)) == (turned == coin)
  }

  // A reader can't win by doing nothing, or lose by turning the coin that Polly names.
  claim if turned is none { result.goodnights.is_empty() }
  claim if turned == @lucky_coin { result.goodnights.has(@near_miss) }

  match turned {
    some(coin) => Walk(@night.turned(coin))
    none => Walk(@night)
  }
}

// Every coin that would reunite them, found by turning each and walking the night again.
pub fn Parting.lucky_coins(self) -> List<Coin> {
  claim every coin: Coin { result.has(coin) == reunites(@night, coin) }

  // None is listed twice, so the list's size is how many there are.
  claim result.all_distinct(coin => coin)

  all_coins().filter(coin => not @night.turned(coin).goodnights().is_empty())
}

// The first hint says that they were one coin apart at the near miss. The second says that the
// lucky coin's owner was two paces from the other, the way that its face points, and otherwise
// level.
pub proof fn near_miss_is_two_paces(parting: Parting) {
  spec (night, lucky, step) = (parting.night, parting.lucky_coin, parting.near_miss)

  claim distance(night, step) == 1 and lucky.step <= step
  claim every metal: Metal {
    paces = if metal != lucky.metal { 0 } else if night.face(lucky) == :heads { 2 } else { -2 }
    drift(night, lucky.uncle, metal, step) == drift(night, lucky.uncle.other(), metal, step) + paces
  }

  turning_shifts(night, lucky, step)
}

// The hints say to look no later than the near miss, and that no other metal can close that gap.
pub proof fn unlike_coins_miss(parting: Parting, coin: Coin) {
  require coin.metal != parting.lucky_coin.metal or coin.step > parting.near_miss

  claim not are_together(parting.night.turned(coin), parting.near_miss)

  near_miss_is_two_paces(parting)
  turning_shifts(parting.night, coin, parting.near_miss)
}

// The third hint promises that any coin like the lucky one will do, up to the near miss.
pub proof fn like_coins_reunite(parting: Parting, coin: Coin) {
  spec (night, lucky) = (parting.night, parting.lucky_coin)

  require coin.uncle == lucky.uncle and coin.metal == lucky.metal
  require night.face(coin) == night.face(lucky) and coin.step <= parting.near_miss

  claim night.turned(coin).goodnights().has(parting.near_miss)

  turning_shifts(night, lucky, parting.near_miss)
  turning_shifts(night, coin, parting.near_miss)
}
