// What's on the tray: the night, the step, the coin that's turned and the latest hint.
import ./hints { Hint }
import ./link { Link }
import ./night { Coin, Step }
import ./parting { Parting }
import ./telling

const first_step = 30

// One of the thousand nights among the stars.
data CrowdNight { index: Int, parting: Parting }

// With none, the tray has Polly's own night.
var crowd_night: CrowdNight? = none

pub live crowd_index = @crowd_night?.index
pub live parting = @crowd_night?.parting else telling.tale.parting

// The step whose coins are on the tray.
pub var step: Step = first_step

// The night is always worked out afresh from the first one, so two coins can never be turned.
pub var turned: Coin? = none

pub var hint: Hint? = none

pub live walk = @parting.walk(@turned)
pub live reunion = @walk.goodnights.first()

live as_it_fell = match @crowd_index {
  some(index) => telling.tale.stars.crowd[index].night
  none => telling.tale.stars.told.night
}

// Parting.walk is proved to change no other coin. Page tests check that after every event too,
// in case `walk` ever comes from somewhere else.
tested claim match @turned {
  some(coin) => @walk.night.turned(coin) == @as_it_fell
  none => @walk.night == @as_it_fell
}

pub fn begin(chosen: Link) {
  @crowd_night = chosen.crowd_index.map(index => CrowdNight {
    index,
    parting: Parting.at_last_miss(telling.tale.stars.crowd[index].night)
      else panic("only a night that can be mended is offered or followed"),
  })

  @step = chosen.turned?.step else first_step
  @turned = chosen.turned
  @hint = none
}

pub fn set_step(step: Step) { @step = step }

pub fn set_turned(turned: Coin?) { @turned = turned }

pub fn set_hint(hint: Hint) { @hint = hint }
