import ./by_hand { tossed, written }
import ./night { Coin }

fn expect_in_field(camera: Camera, night: Night) {
  for uncle in Uncle.all {
    for seen in camera.trail(night, uncle) {
      expect field_left <= seen.x.round() <= field_right
      expect field_top <= seen.y.round() <= field_bottom
    }
  }
}

test "a close-up has room for every step of any night" (age: Age, coins: List<Coin>) {
  var night = written(age, "HHH/TTT TTT/HHH ".repeat(40))
  for coin in coins { night = night.turned(coin) }
  expect_in_field(close_up(night), night)
}

test "a night stays in the field while the view draws back" (age: Age, seed: Int) {
  night = tossed(age, seed, 1)[0]
  (near, far) = (close_up(night), wide_shot(night))
  for tenths in 0..=10 { expect_in_field(near.toward(far, F64(tenths) / 10.0), night) }
}

test "the puzzle stays in the field, whichever coin is turned" (seed: Int, coin: Coin) {
  night = tossed(:stars, seed, 1)[0]
  expect_in_field(puzzle_shot(night), night.turned(coin))
}
