import ./by_hand { coins_between, every_coin }

test "the parts are spelled as README.md has them" {
  link = Link { crowd_index: 5, turned: Coin { step: 4, uncle: :ivo, metal: :silver } }
  expect link.night_part() == "6" and link.coin_part() == "4-ivo-silver"
  expect Link {}.night_part() is none and Link {}.coin_part() is none
}

test "every coin is read back" {
  for coin in every_coin() {
    expect read_coin("{coin.step}-{coin.uncle.label.lower_ascii()}-{coin.metal.name}") == coin
  }
}

test "just the nights that one coin mends can be followed" {
  set_time_limit(180s)
  story = Story(1864)
  for index, walk in story.stars.crowd {
    fewest = List.filled_by(100, i => coins_between(walk.night, i + 1)).min()
    expect follow(story, "1864", "{index + 1}", none)
      == (if fewest == 1 { some(Link { crowd_index: index }) } else { none })
  }
}

test "one part that's wrong spoils the address" {
  set_time_limit(120s)
  story = Story(1864)
  expect follow(story, "1864", "6", "4-ivo-silver") is not none
  for seed in ["", "25x", "25.", " 25", "-", "1e3", "9223372036854775808"] {
    expect follow(story, seed, "6", none) is none
      and follow(story, seed, none, "4-ivo-gold") is none
    expect follow(story, seed, none, none) == Link {} and seed_to_tell(seed) == 1864
  }

  for number in ["", "0", "-6", "1001", "six", "6.0", "6 ", "1,000", "-9223372036854775808"] {
    expect follow(story, "1864", number, none) is none
      and follow(story, "1864", number, "4-ivo-silver") is none
  }

  for coin in [
    "", "4", "4-ivo", "4-ivo-", "0-ivo-gold", "101-ivo-gold", "-4-ivo-gold", "4-polly-silver",
    "4-ivo-tin", "4-silver-ivo", "4-ivo-silver-5", "4-Ivo-silver",
  ] {
    expect follow(story, "1864", none, coin) is none and follow(story, "1864", "6", coin) is none
  }
}

test "a seed is any whole number that fits in 64 bits" {
  expect seed_to_tell("9223372036854775807") == Int.max_value()
  expect seed_to_tell("-9223372036854775808") == -Int.max_value() - 1
  expect seed_to_tell(each("9223372036854775808", "-9223372036854775809")) == 1864
}
