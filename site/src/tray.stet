// The controls for turning a coin.
import ./coin_prose
import ./mending
import ./night { Coin, Metal, Step, Uncle, dawn }
import ./paragraphs { Paragraph }
import ./prose
import ./puzzle
import ./redrawing
import ./script { Beat }
import ./sending
import ./showing

pub view Tray() {
  if puzzle.crowd_index is some(index) {
    <div class="whose">
      <Paragraph text={coin_prose.which_night(index)}/>
      <button on.click={mending.back_to_her_own()}>"Back to Polly’s night"</button>
    </div>
  }
  <div class="when">
    <span>"Step {puzzle.step}"</span>
    <Slider/>
  </div>
  <div class="hands">
    for uncle in Uncle.all {
      <div role="group" aria-label="{uncle.label}’s coins">
        <span class="owner {uncle.name}">{uncle.label}</span>
        for metal in Metal.all {
          <CoinButton coin={Coin { step: puzzle.step, uncle, metal }}/>
        }
      </div>
    }
  </div>
  <Paragraph id={showing.verdict_id} class="verdict" role="status" text={news()}/>
  <div class="row">
    <button disabled={redrawing.is_won or puzzle.hint == :answer} on.click={mending.ask_for_hint()}>
      "Ask for a hint"
    </button>
    <button disabled={puzzle.turned is none} on.click={mending.put_back()}>"Put it back"</button>
  </div>
  if redrawing.is_won {
    <p id={showing.way_on_id}><a href="#{Beat.ending.id()}">"Hear what they say ↓"</a></p>
  } else {
    <Paragraph
      id={showing.hint_id}
      class="hint"
      role="status"
      text={puzzle.hint?.words(puzzle.parting) else ""}
    />
  }
}

// The browser moves a slider as soon as a finger lands, though the finger may only mean to scroll.
// So that first move waits until the finger lifts or drags.
view Slider() {
  var is_landing = false
  var waiting: Step? = none
  live shown: Step = @waiting else puzzle.step

  fn slide(step: Step) {
    @waiting = if @is_landing { step } else { none }
    if not @is_landing { mending.go_to(step) }
    @is_landing = false
  }

  fn let_go() {
    @is_landing = false
    @waiting = none
  }

  <input
    type="range"
    aria-label="Go back to step"
    min="1"
    max={dawn}
    value={@shown}
    on.pointerdown={@is_landing = event.touch or event.pen}
    on.input={slide(value)}
    on.pointerup={
      if @waiting is some(step) { mending.go_to(step) }
      let_go()
    }
    on.pointercancel={let_go()}
  />
}

fn news() -> Text {
  if sending.is_address_refused { return coin_prose.refusal }
  coin = puzzle.turned else return coin_prose.invitation
  if redrawing.is_decided {
    coin_prose.verdict(puzzle.walk, coin)
  } else {
    coin_prose.turning(coin)
  }
}

view CoinButton(coin: Coin) {
  face = puzzle.walk.night.face(coin)

  <button
    class="coin plain {coin.metal.name}"
    class.pointed-at={puzzle.hint == :answer and coin == puzzle.parting.lucky_coin}
    data-owner={coin.uncle.name}
    aria-label="{coin.uncle.label}’s {coin.metal.name}: {face.name}, {prose.direction(coin.metal, face)}"
    aria-pressed={puzzle.turned == coin}
    on.click={mending.turn(coin)}
  >
    <span class="disc">{prose.initial(face)}</span>
    <small>{prose.direction(coin.metal, face)}</small>
  </button>
}
