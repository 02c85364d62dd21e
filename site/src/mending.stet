// The reader's attempt to mend a night among the stars.
import router
import ./hints { Hint }
import ./link { Link, follow }
import ./night { Coin, Step, Time, dawn }
import ./parting { Parting }
import ./reading
import ./tally { Walk }

const first_step = 30
const wipe_ms = 1400.0
const step_ms = 40.0

// One of the thousand, and its index among them.
data CrowdNight { index: Int, parting: Parting }

// With none, the tray has Polly's own night.
var crowd_night: CrowdNight? = none

pub live crowd_index = @crowd_night?.index
pub live puzzle = @crowd_night?.parting else reading.tale.parting

live as_it_fell = match @crowd_index {
  some(index) => reading.tale.stars.crowd[index].night
  none => reading.tale.stars.told.night
}

// The step whose coins are on the tray.
pub var step: Step = first_step

// Where in the night the uncles are drawn.
pub var standing: Time = first_step

// The night is always worked out afresh from the first one, so two coins can never be turned.
pub var turned: Coin? = none

pub live walk = @puzzle.walk(@turned)

// Parting.walk is proved to change no other coin. Page tests check that after every event too,
// in case `walk` ever comes from somewhere else.
tested claim match @turned {
  some(coin) => @walk.night.turned(coin) == @as_it_fell
  none => @walk.night == @as_it_fell
}

pub live reunion = @walk.goodnights.first()

// How far the sleeve has got, and then the chalk.
pub var wiped = 1.0
pub var redrawn: Time = dawn

// The uncles never get ahead of the chalk, and with no coin turned, the whole night is drawn.
tested claim @standing <= @redrawn
tested claim if @turned is none { @redrawn == dawn and @wiped == 1.0 }

// Polly doesn't say how it came out until the slate shows it.
pub live is_decided = @redrawn >= (@reunion else dawn)

pub live is_won = @is_decided and @reunion is not none

pub var hint: Hint? = none

live on_tray = Link { crowd_index: @crowd_index, turned: @turned }

// It's none if Polly can't follow the address.
live in_address =
  follow(reading.tale, router.query("seed"), router.query("night"), router.query("coin"))

// Whenever the reader copies the address, it names what's on the tray.
tested claim @in_address == @on_tray

// Polly couldn't follow the address that began this puzzle, and no coin has been turned since.
pub var is_address_refused = false

task start_afresh {
  restart on reading.seed, reading.retellings

  follow_address()
}

// This is for Back and Forward. The tray's own writing and a chapter link leave the two alike.
task follow_history {
  restart on @in_address

  if @in_address != @on_tray { follow_address() }
}

task start_at_tray {
  if @in_address == Link {} and not @is_address_refused { return }

  // As the page is first drawn, the router scrolls to a `#`, or to where a reload left off.
  _ = await Window.next_frame()
  go_to_tray()
  if @turned is not none or @is_address_refused { show_verdict() }
}

// Another night's tray may scroll, so its foot may be below the window. A reader who has left the
// tray while the chalk was moving isn't fetched back.
task show_win {
  run while @crowd_night is not none and @is_won
  restart on @turned

  if reading.beat == :coin { show_verdict() }
}

// Where there isn't room for both, the verdict matters more.
fn show_verdict() {
  if @is_won { Window.scroll_into_view("to-the-ending") }
  Window.scroll_into_view("verdict")
}

fn follow_address() {
  begin(@in_address else Link {})
  @is_address_refused = @in_address is none
  if @is_address_refused { write_address() }
}

pub fn try_night(index: Int) {
  begin(Link { crowd_index: index })
  go_to_tray()
}

pub fn back_to_her_own() {
  begin(Link {})
  go_to_tray()
}

fn begin(chosen: Link) {
  @crowd_night = chosen.crowd_index.map(index => {
    parting = Parting.at_last_miss(reading.tale.stars.crowd[index].night)
      else panic("only a night that can be mended is offered or followed")
    CrowdNight { index, parting }
  })

  @turned = chosen.turned
  @hint = none
  @is_address_refused = false
  go_to(chosen.turned?.step else first_step)

  // A friend finds the uncles where the chalk left them for the sender.
  if @turned is not none { skip_to_end() }
}

fn go_to_tray() {
  write_address()
  reading.lead_to(:coin)
}

fn write_address() { router.replace(@on_tray.address(reading.seed)) }

pub fn ask_for_hint() {
  next = hints.after(@hint) else return
  @hint = next
  if next == :answer { go_to(@puzzle.lucky_coin.step) }

  // Another night's tray is taller, and on a phone that puts the hint below the window.
  if @crowd_night is not none { Window.scroll_into_view("hint") }
}

pub fn go_to(chosen: Step) {
  skip_to_end()
  @step = chosen
  @standing = chosen
}

pub fn turn(coin: Coin) {
  if @turned == coin {
    put_back()
    return
  }

  @turned = coin
  @is_address_refused = false
  write_address()
  if Window.matches_media("(prefers-reduced-motion: reduce)") {
    skip_to_end()
  } else {
    redraw(coin.step - 1)
  }
}

pub fn put_back() {
  @turned = none
  write_address()
  go_to(@step)
}

action redraw(from: Time) {
  restart if running

  @wiped = 0.0
  draw_to(from)
  start = await Window.next_frame()
  while @redrawn < dawn {
    elapsed = await Window.next_frame() - start
    @wiped = min(elapsed / wipe_ms, 1.0)
    draw_to((F64(from) + (elapsed - wipe_ms) / step_ms).to_int_clamped(from, dawn))
  }
}

fn skip_to_end() {
  redraw.stop()
  @wiped = 1.0
  draw_to(dawn)
}

// The uncles follow the chalk, but stop to talk if they meet.
fn draw_to(time: Time) {
  @redrawn = time
  @standing = min(time, @reunion else dawn)
}
