// What's on the slate during a chapter, once the uncles have set off.
import ./camera { Camera, close_up, resting_turn, wide_shot }
import ./chalk { ease, slate_box }
import ./compass { Compass }
import ./crowd_picture { Crowd }
import ./crowd_prose
import ./distance_chart { DistanceChart, ceiling_for }
import ./night { Age, dawn }
import ./pile_chart { PileChart }
import ./prose
import ./reading
import ./scenery { Scenery }
import ./scoreboard { LongestGap, Scoreboard, Timeline }
import ./script { Part }
import ./tally { Walk }
import ./walk_picture { Trails, Walkers }
import ./writing { Writing }

pub view ChapterPicture(age: Age, part: Part) {
  live told = reading.tale.chapter(age).told
  live time = reading.bookmark.time(age)
  live nights = reading.bookmark.nights(age)
  live swept = reading.bookmark.swept(age)

  // The view circles as they walk among the stars, which is what makes the paths look solid.
  live turn = if age == :stars {
    resting_turn - 1.1 * F64(dawn - @time) / F64(dawn)
  } else {
    resting_turn
  }

  live wide = wide_shot(@told.night)
  live zoom = ease(reading.bookmark.zoom(age))
  live camera = close_up(@told.night, turn: @turn).toward(@wide, @zoom)
  live count = if part is :walk | :dawn { "step {@time}" } else { crowd_prose.nights(@nights) }

  <svg class="sheet vignette" viewBox={slate_box}><Scenery camera={@camera}/></svg>
  <Crowd camera={@wide} count={@nights}/>
  <svg class="sheet" viewBox={slate_box}>
    <Heading title={prose.title(age).lower_ascii()} count={@count}/>
    <Trails walk={@told} camera={@camera} time={@time}/>
    <Walkers night={@told.night} camera={@camera} time={@time}/>
    <Compass camera={@camera}/>
  </svg>
  <svg class="sheet" viewBox={slate_box}>
    match part {
      :walk => {
        <Scoreboard walk={@told} time={@time}/>
        <Timeline walk={@told} time={@time}/>
      }
      :dawn => <Reckoning walk={@told}/>
      else => <PileChart age={age} count={@nights} swept={@swept}/>
    }
  </svg>
}

view Reckoning(walk: Walk) {
  if walk.goodnights.is_empty() {
    <DistanceChart walk={walk} ceiling={ceiling_for(walk.night)} time={dawn}/>
  } else {
    <Timeline walk={walk} time={dawn}/>
    <LongestGap gap={walk.longest_gap()}/>
  }
}

pub view Heading(title: Str, count: Str) {
  <Writing text={title} x={30.0} y={48.0} size={30.0}/>
  <Writing class="counter" text={count} x={770.0} y={48.0} align={:right}/>
}
