// Keeps the puzzle in the address, so that it can be sent to a friend. Every telling, reload, Back
// and Forward begins the puzzle that the address names.
import router
import ./link { Link, follow }
import ./puzzle
import ./reading
import ./redrawing
import ./showing
import ./telling

live on_tray = Link { crowd_index: puzzle.crowd_index, turned: puzzle.turned }

// It's none if Polly can't follow the address.
live in_address =
  follow(telling.tale, router.query("seed"), router.query("night"), router.query("coin"))

// Whenever the reader copies the address, it names what's on the tray.
tested claim @in_address == @on_tray

// Polly couldn't follow the address that began this puzzle, and no coin has been turned since.
pub var is_address_refused = false

task start_afresh {
  restart on telling.seed, telling.retellings

  follow_address()
}

// This is for Back and Forward. The tray's own writing and a chapter link leave the two alike.
task follow_history {
  restart on @in_address

  if @in_address != @on_tray { follow_address() }
}

// Tasks start in the order that they're written, so the address has been followed by now.
task start_at_tray {
  if @in_address == Link {} and not @is_address_refused { return }

  // As the page is first drawn, the router scrolls to a `#`, or to where a reload left off.
  _ = await Window.next_frame()
  write_address()
  reading.lead_to(:coin)
  if puzzle.turned is not none or @is_address_refused { showing.show_verdict() }
}

// For when the reader has changed the night on the tray, or its coin.
pub fn record_move() {
  @is_address_refused = false
  write_address()
}

fn follow_address() {
  puzzle.begin(@in_address else Link {})
  redrawing.draw_new_puzzle()
  @is_address_refused = @in_address is none
  if @is_address_refused { write_address() }
}

fn write_address() { router.replace(@on_tray.address(telling.seed)) }
