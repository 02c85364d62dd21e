// The reader's attempt to mend the night among the stars.
import ./night { Coin, Step, Time, dawn }
import ./reading
import ./tally { Walk }

const first_step = 30

// The step whose coins are on the tray.
pub var step: Step = first_step

// Where in the night the uncles are drawn.
pub var standing: Time = first_step

// The night is always worked out afresh from the first one, so two coins can never be turned.
pub var turned: Coin? = none

pub live walk = match @turned {
  some(coin) => Walk(reading.tale.parting.night.turned(coin))
  none => reading.tale.stars.told
}

pub live reunion = @walk.goodnights.first()

pub fn go_to(chosen: Step) {
  @step = chosen
  @standing = chosen
}

pub fn turn(coin: Coin) {
  if @turned == coin {
    put_back()
    return
  }

  @turned = coin
  @standing = @reunion else dawn
}

pub fn put_back() {
  @turned = none
  go_to(@step)
}
