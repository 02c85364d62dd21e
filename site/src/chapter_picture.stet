// What's on the slate during a chapter, once the uncles have set off.
import ./camera { Camera, close_up, resting_turn, wide_shot }
import ./chalk { ease, slate_box }
import ./compass { Compass }
import ./crowd_picture { Crowd }
import ./crowd_prose
import ./distance_chart { DistanceChart, ceiling_for }
import ./heading { Heading }
import ./night { Age, dawn }
import ./night_prose
import ./opening
import ./pile_chart { Columns, PileChart }
import ./prose
import ./reading
import ./scenery { Scenery }
import ./scoreboard { LongestGap, Scoreboard, Timeline }
import ./script { Part }
import ./tally { Walk }
import ./telling
import ./walk_picture { Trails, Walkers, WholeNight }

pub view ChapterPicture(age: Age, part: Part) {
  live told = telling.tale.chapter(age).told
  live time = reading.bookmark.time(age)
  live nights = reading.bookmark.nights(age)
  live swept = reading.bookmark.swept(age)
  live piled_by = reading.bookmark.piled_by(age)
  live open = if part is :piles(_) { opening.open_night(age) } else { none }

  // The night in front of the thousand.
  live shown = if @open is some(index) { telling.tale.chapter(age).crowd[index] } else { @told }

  // The view circles as they walk among the stars, which is what makes the paths look solid.
  live turn = if age == :stars {
    resting_turn - 1.1 * F64(dawn - @time) / F64(dawn)
  } else {
    resting_turn
  }

  live wide = wide_shot(@told.night)
  live zoom = ease(reading.bookmark.zoom(age))
  live camera = if @open is none {
    close_up(@told.night, turn: @turn).toward(@wide, @zoom)
  } else {
    close_up(@shown.night)
  }

  live count = match @open {
    some(index) => night_prose.name(index)
    none if part is :walk | :dawn => "step {@time}"
    none => crowd_prose.nights(@nights)
  }

  <svg class="sheet vignette" viewBox={slate_box}><Scenery camera={@camera}/></svg>
  <Crowd camera={@wide} count={@nights} behind={@open.map(_ => @camera)}/>
  <svg class="sheet" viewBox={slate_box}>
    <Heading title={prose.title(age).lower_ascii()} count={@count}/>
    if @open is none {
      <Trails walk={@told} camera={@camera} time={@time}/>
      <Walkers walk={@told} camera={@camera} time={@time}/>
    } else {
      <WholeNight walk={@shown} camera={@camera}/>
    }
    <Compass camera={@camera}/>
  </svg>
  <svg class="sheet" viewBox={slate_box}>
    match part {
      :walk => {
        <Scoreboard walk={@told} time={@time}/>
        <Timeline walk={@told} time={@time}/>
      }
      :dawn => <Reckoning walk={@told}/>
      else => <PileChart age={age} count={@nights} swept={@swept} open={@open}/>
    }
  </svg>
  if @piled_by is some(measure) { <Columns age={age} measure={measure}/> }
}

view Reckoning(walk: Walk) {
  if walk.goodnights.is_empty() {
    <DistanceChart walk={walk} ceiling={ceiling_for(walk.night)} time={dawn}/>
  } else {
    <Timeline walk={walk} time={dawn}/>
    <LongestGap gap={walk.longest_gap()}/>
  }
}
