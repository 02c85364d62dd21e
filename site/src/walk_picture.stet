// One night, as Polly chalks it.
import ./camera { Camera, field_top }
import ./chalk { Point, dots, line, point }
import ./figures { Cloud, Figure, Hall, Spark }
import ./night { Night, Place, Time, Uncle, dawn }
import ./tally { Walk }
import ./umbrella
import ./writing { Writing }

// Both paths up to `time`, with a spark for each goodnight. While one path is being chalked again,
// the other uncle is `finished`, and all of his stays on the slate.
pub view Trails(walk: Walk, camera: Camera, time: Time, finished: Uncle? = none) {
  <Paths night={walk.night} camera={camera} time={time} finished={finished}/>
  <Door camera={camera}/>
  <Meetings walk={walk} camera={camera} time={time}/>
}

// The reader hasn't watched this night being walked, so none of it is rubbed out to make room.
pub view WholeNight(walk: Walk, camera: Camera) {
  <Door camera={camera}/>
  <Paths night={walk.night} camera={camera} time={dawn}/>
  <Walkers walk={walk} camera={camera} time={dawn} rubbing={0.4}/>
  <Meetings walk={walk} camera={camera} time={dawn}/>
}

view Paths(night: Night, camera: Camera, time: Time, finished: Uncle? = none) {
  paths = Uncle.all.map(
    uncle => chalked(night, uncle, camera, 0, if uncle == finished { dawn } else { time })
  )

  <path class="rubbed" stroke-width="7" d={paths.join("")}/>
  for i, uncle in Uncle.all key i {
    <path
      class="trail {uncle.name}"
      stroke-width="2.6"
      opacity={if uncle == finished { "0.55" }}
      d={paths[i]}
    />
  }
}

view Meetings(walk: Walk, camera: Camera, time: Time) {
  trail = camera.trail(walk.night, :ivo)

  for step in walk.goodnights if step <= time {
    <Spark class="meeting goodnight" at={trail[step]} size={12.0}/>
  }
}

// Each point is a little off, so that a street that's walked twice shows two lines.
pub fn chalked(night: Night, uncle: Uncle, camera: Camera, from: Time, to: Time) -> Text {
  trail = camera.trail(night, uncle)
  reach = camera.scale.x * 0.11
  line(
    List.filled_by(to - from + 1, i => trail[from + i].nudged((from + i) * 2 + Int(uncle), reach))
  )
}

view Door(camera: Camera) {
  door = camera.see(Place {})

  if camera.age == :stars { <Cloud at={door}/> }
  <Hall at={if camera.age == :lane { door + point(-40.0, 18.0) } else { door }} size={0.8}/>
}

// The uncles where they are at `time`. When they're close they step aside, so that both can be
// seen. `rubbing` is how far the paths around them are faded.
pub view Walkers(walk: Walk, camera: Camera, time: Time, rubbing: F64 = 0.92) {
  night = walk.night
  places = Uncle.all.map(uncle => night.path(uncle)[time])
  spots = places.map(place => camera.see(place, time: time))
  are_together = places[0] == places[1]
  gap = spots[1] - spots[0]
  aside = if gap.y.abs() < 55.0 { max(0.0, 20.0 - gap.x.abs() / 2.0) } else { 0.0 }

  <radialGradient id="rubbed-out">
    <stop offset="0.55" stop-color="#20292b" stop-opacity={rubbing}/>
    <stop offset="1" stop-color="#20292b" stop-opacity="0"/>
  </radialGradient>
  for i, spot in spots key i {
    <Clearing at={spot + point(0.0, -38.0)} reach={point(30.0 + aside * 1.6, 46.0)}/>
  }
  for i, uncle in Uncle.all key i {
    faces_left = (uncle == :otto) == (gap.x >= 0.0)
    if camera.age == :stars {
      <PlumbLine uncle={uncle} from={spots[i]} to={camera.see(Place { ..places[i], gold: 0 })}/>
    }
    <path class="spot {uncle.name}" stroke-width="8" d={dots([spots[i]])}/>
    <Figure
      uncle={uncle}
      age={night.age}
      at={spots[i] + point(if faces_left { aside } else { -aside }, -3.0)}
      faces_left={faces_left}
      lifts_hat={are_together}
      has_umbrella={uncle == umbrella.holder(walk, time)}
    />
  }
  if are_together {
    <Greeting at={spots[0]} text={if time == 0 { "goodnight!" } else { "goodnight again!" }}/>
  }
}

view PlumbLine(uncle: Uncle, from: Point, to: Point) {
  <g class="plumb {uncle.name}" opacity="0.6" stroke-width="1.5">
    <path stroke-dasharray="1 6" d={line([from, to])}/>
    <ellipse cx={to.x} cy={to.y} rx="8" ry="3"/>
  </g>
}

view Greeting(at: Point, text: Str) {
  x = at.x.clamp(130.0, 670.0)
  y = if at.y < field_top + 50.0 { at.y + 42.0 } else { at.y - 92.0 }

  <Clearing at={point(x, y - 6.0)} reach={point(F64(text.size) * 10.5, 34.0)}/>

  <Writing class="greeting goodnight" text={text} x={x} y={y} align={:center}/>
}

// A patch that's rubbed clean, so that what's drawn on it stands out from the tangle.
view Clearing(at: Point, reach: Point) {
  <rect
    x={at.x - reach.x}
    y={at.y - reach.y}
    width={reach.x * 2.0}
    height={reach.y * 2.0}
    fill="url(#rubbed-out)"
  />
}
