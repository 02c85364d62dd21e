// How much of the puzzle's night is on the slate, as the sleeve wipes it and the chalk follows.
import ./night { Coin, Time, dawn }
import ./puzzle

const wipe_ms = 1400.0
const step_ms = 40.0

// How far the sleeve has got, and then the chalk.
pub var wiped = 1.0
pub var redrawn: Time = dawn

// Where in the night the uncles are drawn.
pub var standing: Time = puzzle.step

// The uncles never get ahead of the chalk, and with no coin turned, the whole night is drawn.
tested claim @standing <= @redrawn
tested claim if puzzle.turned is none { @redrawn == dawn and @wiped == 1.0 }

// Polly doesn't say how it came out until the slate shows it.
pub live is_decided = @redrawn >= (puzzle.reunion else dawn)

pub live is_won = @is_decided and puzzle.reunion is not none

// If it comes with a coin, a friend finds the uncles where the chalk left them for the sender.
pub fn draw_new_puzzle() {
  if puzzle.turned is none { stand_at_step() } else { skip_to_end() }
}

// Finishes the drawing, and puts the uncles at the tray's step.
pub fn stand_at_step() {
  skip_to_end()
  @standing = puzzle.step
}

pub fn redraw_from(coin: Coin) {
  if Window.matches_media("(prefers-reduced-motion: reduce)") {
    skip_to_end()
  } else {
    animate(coin.step - 1)
  }
}

action animate(from: Time) {
  restart if running

  @wiped = 0.0
  draw_to(from)
  start = await Window.next_frame()
  while @redrawn < dawn {
    elapsed = await Window.next_frame() - start
    @wiped = min(elapsed / wipe_ms, 1.0)
    draw_to((F64(from) + (elapsed - wipe_ms) / step_ms).to_int_clamped(from, dawn))
  }
}

fn skip_to_end() {
  animate.stop()
  @wiped = 1.0
  draw_to(dawn)
}

// The uncles follow the chalk, but stop to talk if they meet.
fn draw_to(time: Time) {
  @redrawn = time
  @standing = min(time, puzzle.reunion else dawn)
}
