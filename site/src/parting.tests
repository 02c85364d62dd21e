import ./by_hand { meetings, written }

test "uncles who meet anyway, or never come close, aren't a parting" {
  expect Parting.of(written(:stars, "HHH/THH THH/HHH")) is none
  expect Parting.of(written(:stars, "HHH/TTH")) is none
}

test "the lucky coins are those that close the one gap of the near miss" {
  night = written(:stars, "HHH/TTH HTH/HHH HHT/HHH")
  parting = Parting.of(night) else panic("they're one copper apart at step 2")
  expect parting.near_miss == 2
  expect parting.lucky_coins() == [
    Coin { step: 1, uncle: :ivo, metal: :copper },
    Coin { step: 1, uncle: :otto, metal: :copper },
    Coin { step: 2, uncle: :ivo, metal: :copper },
  ]
}

test "a poor puzzle is chosen before the spare night is" {
  poor = written(:stars, "HHH/HHT")
  expect choose([written(:stars, "HHH/TTH"), poor]).night == poor
}

test "with no night to choose from, one coin still reunites them" {
  parting = choose([])
  expect meetings(parting.night) == []
  expect meetings(parting.night.turned(parting.lucky_coin)).has(parting.near_miss)
}
