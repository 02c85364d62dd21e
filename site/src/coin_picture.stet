// What's on the slate while the reader looks for the coin.
import ./camera { puzzle_shot, step_at, time_x }
import ./chalk { Point, line, point, slate_box, slate_width }
import ./compass { Compass }
import ./distance_chart {
  DistanceChart, ceiling_for, chart_bottom, chart_top, distance_curve, distance_y,
}
import ./heading { Heading }
import ./mending
import ./night { Coin, Step, dawn }
import ./puzzle
import ./redrawing
import ./scenery { Scenery }
import ./sleeve { Sleeve, Wiped }
import ./walk_picture { Trails, Walkers, chalked }

// Both follow the night as it first fell, so that turning a coin doesn't move the whole picture.
live view_point = puzzle_shot(puzzle.parting.night)
live ceiling = ceiling_for(puzzle.parting.night)

pub view CoinPicture() {
  <svg class="sheet vignette" viewBox={slate_box}><Scenery camera={@view_point}/></svg>
  if puzzle.turned is some(coin) {
    <Wiped wiped={redrawing.wiped}><OldFuture coin={coin}/></Wiped>
  }
  <svg class="sheet" viewBox={slate_box}>
    <Heading title="one coin" count="step {redrawing.standing}"/>
    <Trails
      walk={puzzle.walk}
      camera={@view_point}
      time={redrawing.redrawn}
      finished={puzzle.turned?.uncle.other()}
    />
    <DistanceChart walk={puzzle.walk} ceiling={@ceiling} time={redrawing.redrawn}/>
    <Cursor/>
    if puzzle.hint is not none { <NearMiss/> }
    <Walkers walk={puzzle.walk} camera={@view_point} time={redrawing.standing}/>
    if puzzle.reunion is some(step) and step == redrawing.standing { <Rejoicing step={step}/> }
    <Compass camera={@view_point}/>
  </svg>
  if redrawing.wiped < 1.0 { <Sleeve wiped={redrawing.wiped}/> }
  <Scrubber/>
}

// What followed from a coin, before it was turned.
view OldFuture(coin: Coin) {
  night = puzzle.parting.night

  <path
    class="old-trail {coin.uncle.name}"
    d={chalked(night, coin.uncle, @view_point, coin.step - 1, dawn)}
  />
  <path class="soft" d={distance_curve(night, @ceiling, coin.step - 1, dawn)}/>
}

view Rejoicing(step: Step) {
  middle = @view_point.trail(puzzle.walk.night, :ivo)[step] + point(0.0, -32.0)

  <g class="goodnight" transform="translate({middle.svg()})">
    <g class="rays" stroke-width="3">
      for degrees in -110..=110 by 20 {
        <path d="M0 58v{14 + degrees.abs() % 40 / 2}" transform="rotate({degrees})"/>
      }
    </g>
  </g>
}

view NearMiss() {
  x = time_x(puzzle.parting.near_miss)

  <ellipse class="ring goodnight" cx={x} cy={distance_y(1, @ceiling)} rx="20" ry="15"/>
}

view Cursor() {
  x = time_x(puzzle.step)

  <path class="cursor copper" d={line([point(x, chart_top), point(x, chart_bottom)])}/>
  <path class="copper" fill="currentColor" d="M{x} {chart_top + 4.0}l-6-10h12z"/>
}

// A finger that has just landed may be about to scroll the page.
type Grip = free | unsure(landed: Point) | held

// In pixels. A browser lets a finger stray nearly this far before it starts to scroll.
const waver = 16.0

// Pressing or dragging on the chart does what the tray's slider does.
view Scrubber() {
  var grip = Grip.free

  fn follow(event: PointerEvent) { mending.go_to(step_at(event.x * slate_width / event.width)) }

  fn press(event: PointerEvent) {
    if event.touch or event.pen {
      // A second finger makes it neither a tap nor a drag.
      @grip = if @grip == :free { :unsure(point(event.x, event.y)) } else { :free }
    } else {
      @grip = :held
      follow(event)
    }
  }

  fn move(event: PointerEvent) {
    if @grip is :unsure(landed) {
      (across, down) = ((event.x - landed.x).abs(), (event.y - landed.y).abs())
      if max(across, down) > waver {
        @grip = if across > down { :held } else { :free }
      }
    }

    if @grip == :held { follow(event) }
  }

  <div
    class="scrubber"
    on.pointerdown={if event.button == 0 { press(event) }}
    on.pointermove={move(event)}
    on.pointerup={
      if @grip is :unsure(_) { follow(event) }
      @grip = :free
    }
    on.pointercancel={@grip = :free}
  ></div>
}
