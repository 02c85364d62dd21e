// The reader's moves at the tray. Each changes the puzzle, and then has the slate, the address and
// the scrolling follow. Views read those modules, but change them only through this one.
import ./hints
import ./link { Link }
import ./night { Coin, Step }
import ./puzzle
import ./reading
import ./redrawing
import ./sending
import ./showing

pub fn try_night(index: Int) { begin(Link { crowd_index: index }) }

pub fn back_to_her_own() { begin(Link {}) }

fn begin(chosen: Link) {
  puzzle.begin(chosen)
  redrawing.draw_new_puzzle()
  sending.record_move()
  reading.lead_to(:coin)
}

pub fn go_to(step: Step) {
  puzzle.set_step(step)
  redrawing.stand_at_step()
}

pub fn turn(coin: Coin) {
  if puzzle.turned == coin {
    put_back()
    return
  }

  puzzle.set_turned(coin)
  redrawing.redraw_from(coin)
  sending.record_move()
}

pub fn put_back() {
  puzzle.set_turned(none)
  redrawing.stand_at_step()
  sending.record_move()
}

pub fn ask_for_hint() {
  next = hints.after(puzzle.hint) else return
  puzzle.set_hint(next)
  if next == :answer { go_to(puzzle.parting.lucky_coin.step) }
  showing.show_hint()
}
