import ./by_hand { apart_all_night, meetings, tossed, written }
import ./night { Age }

test "uncles who meet anyway, or never come close, aren't a parting" {
  expect Parting.at_first_miss(written(:stars, "HHH/THH THH/HHH")) is none
  expect Parting.at_first_miss(written(:stars, "HHH/TTH")) is none
}

test "the lucky coins are those that close the one gap of the near miss" {
  night = written(:stars, "HHH/TTH HTH/HHH HHT/HHH")
  parting = Parting.at_first_miss(night) else panic("they're one copper apart at step 2")
  expect parting.near_miss == 2
  expect parting.lucky_coins() == [
    Coin { step: 1, uncle: :ivo, metal: :copper },
    Coin { step: 1, uncle: :otto, metal: :copper },
    Coin { step: 2, uncle: :ivo, metal: :copper },
  ]
}

test "a poor puzzle is chosen before the spare night is" {
  poor = written(:stars, "HHH/HHT")
  expect choose([written(:stars, "HHH/TTH"), poor]).night == poor
}

test "with no night to choose from, one coin still reunites them" {
  parting = choose([])
  expect meetings(parting.night) == []
  expect meetings(parting.night.turned(parting.lucky_coin)).has(parting.near_miss)
}

test "a night is offered just if the slow walk has a near miss and no meeting, and at the last" (
  age: Age,
  seed: Int,
) {
  set_time_limit(120s)
  night = tossed(age, seed, 1)[0]
  last = apart_all_night(night).find_last_where(apart => apart == 1)
  is_offered = age == :stars and meetings(night).is_empty() and last is not none
  puzzle = Parting.at_last_miss(night)
  expect is_mendable(Walk(night)) == is_offered and (puzzle is not none) == is_offered
  if puzzle is some(parting) {
    expect last == parting.near_miss
    expect meetings(night.turned(parting.lucky_coin)).has(parting.near_miss)
  }
}

test "the hints can lead to the first near miss or to the last" {
  // These are one coin apart at steps 1 and 3.
  night = written(:stars, "HHH/THH HHH/HTH HTH/HHH HHH/HHT")
  expect Parting.at_first_miss(night)?.near_miss == 1
    and Parting.at_last_miss(night)?.near_miss == 3
}
