// Polly measures the way between the uncles in coins: how many would have had to land the other way
// up, to put them in the same place. These lemmas show that `distance` is that number.
import ./night { Coin, Metal, Night, Step, Time, are_together, distance, lead, turning_shifts }

pub spec fn all_turned(night: Night, coins: [Coin]) -> Night {
  first = coins.first() else return night
  all_turned(night.turned(first), coins[1..])
}

pub proof fn no_fewer_will_do(night: Night, coins: [Coin], time: Time) {
  claim if are_together(all_turned(night, coins), time) { coins.size >= distance(night, time) }

  if coins.first() is some(first) {
    one_coin_moves_one(night, first, time)
    no_fewer_will_do(night.turned(first), coins[1..], time)
  }
}

pub proof fn that_many_will_do(night: Night, time: Time) {
  spec coins = way_back(night, time, distance(night, time))

  claim coins.size == distance(night, time) and are_together(all_turned(night, coins), time)

  decreases distance(night, time)

  if distance(night, time) > 0 {
    helpful_coin_helps(night, time)
    that_many_will_do(night.turned(helpful_coin(night, time)), time)
  }
}

// Whichever coins bring the uncles together after the door, they're no fewer than at the closest
// approach. If they do it any sooner, there are more of them.
pub proof fn closest_takes_fewest(night: Night, coins: [Coin], step: Step) {
  require are_together(all_turned(night, coins), step)

  spec closest = night.closest_from(1)
  claim coins.size >= closest.coins_apart
  claim if step < closest.step { coins.size > closest.coins_apart }

  no_fewer_will_do(night, coins, step)
}

pub proof fn one_coin_moves_one(night: Night, coin: Coin, time: Time) {
  claim (distance(night.turned(coin), time) - distance(night, time)).abs() <= 1

  turning_shifts(night, coin, time)
}

pub spec fn way_back(night: Night, time: Time, count: Int) -> [Coin] {
  if count <= 0 { return [] }
  coin = helpful_coin(night, time)
  [coin] + way_back(night.turned(coin), time, count - 1)
}

// One of Ivo's coins that has carried him away from where Otto now is.
pub spec fn helpful_coin(night: Night, time: Time) -> Coin {
  metal: Metal = if lead(night, :copper, time) != 0 {
    :copper
  } else if lead(night, :silver, time) != 0 {
    :silver
  } else {
    :gold
  }

  latest_stride(night, metal, time, lead(night, metal, time) > 0)
}

pub proof fn helpful_coin_helps(night: Night, time: Time) {
  require distance(night, time) > 0

  claim helpful_coin(night, time).step <= time
  claim distance(night.turned(helpful_coin(night, time)), time) == distance(night, time) - 1

  turning_shifts(night, helpful_coin(night, time), time)
}

// Ivo can't get ahead without a stride forward, or behind without a stride back.
spec fn latest_stride(night: Night, metal: Metal, time: Time, is_forward: Bool) -> Coin {
  claim result.uncle == :ivo and result.metal == metal
  claim if is_forward and lead(night, metal, time) > 0 {
    result.step <= time and night.stride(result) == 1
  }

  claim if not is_forward and lead(night, metal, time) < 0 {
    result.step <= time and night.stride(result) == -1
  }

  coin = Coin { step: max(time, 1), uncle: :ivo, metal }
  if time == 0 or night.stride(coin) == (if is_forward { 1 } else { -1 }) { return coin }
  latest_stride(night, metal, time - 1, is_forward)
}
