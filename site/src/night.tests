import ./by_hand { apart_all_night, every_coin, meetings, written }

test "in the lane only the copper counts" {
  night = written(:lane, "HTT/THH H/T T/H T/H H/T")
  expect night.path(:ivo)[..6].map(place => place.copper) == [0, 1, 2, 1, 0, 1]
  expect night.path(:otto)[1] == Place { copper: -1 }
  expect night.goodnights() == [4]
}

test "among the stars all three metals have to agree" {
  steps = "HHH/HHT HHT/HHH HHH/THH"
  expect written(:streets, steps).goodnights() == [1, 2]
  expect written(:stars, steps).goodnights() == [2]
}

test "the door doesn't count as a goodnight, and the last step does" {
  expect written(:lane, "H/T").goodnights() == []
  expect written(:lane, "").goodnights().size == 100
}

expect coins_apart(
  Place { copper: 3, silver: -1, gold: 1 },
  Place { copper: -1, silver: 1, gold: 1 },
) == 3

test "a night with any coins turned meets when the slow walk does" (age: Age, coins: List<Coin>) {
  var night = written(age, "")
  for coin in coins { night = night.turned(coin) }
  expect night.goodnights().map(step => Int(step)) == meetings(night)
}

test "turning a coin changes no other, and turning it again puts it back" (coin: Coin) {
  night = written(:stars, "HTH/TTH THT/HHT")
  turned = night.turned(coin)
  expect every_coin().filter(other => turned.face(other) != night.face(other)) == [coin]
  expect turned.turned(coin) == night
}

test "a night with any coins turned is as many coins apart as the slow walk" (
  age: Age,
  coins: List<Coin>,
) {
  var night = written(age, "")
  for coin in coins { night = night.turned(coin) }
  expect night.distances() == apart_all_night(night)
}

expect written(:stars, "HTH/THT ".repeat(100)).distances()[100] == 300
