import ./by_hand { written }
import ./night { Coin }

test "a close-up has room for every step of any night" (age: Age, coins: List<Coin>) {
  var night = written(age, "HHH/TTT TTT/HHH ".repeat(40))
  for coin in coins { night = night.turned(coin) }
  for uncle in Uncle.all {
    for seen in close_up(night).trail(night, uncle) {
      expect field_left <= seen.x.round() <= field_right
      expect field_top <= seen.y.round() <= field_bottom
    }
  }
}
