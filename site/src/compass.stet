// Which way heads sends an uncle, for each of an age's coins. It's chalked in the heading's row,
// which the camera keeps the uncles out of.
import ./camera { Camera }
import ./chalk { Point, line, point }
import ./night { Metal, Place }
import ./prose
import ./writing { Align, Writing }

const hub = Point { x: 370.0, y: 68.0 }
const height = 52.0
const highest_name = 38.0

pub view Compass(camera: Camera) {
  // Every arrow is a pace, enlarged by the same amount, so that they add up to an uncle's stroke.
  north = pace(camera, :copper)
  enlarged = height / max(-north.y, -pace(camera, :gold).y)

  // Among the stars, north swings past up as the view circles, so their names keep to opposite
  // sides.
  leans_left = north.x < 0.0

  <g class="compass" stroke-width="3">
    for metal in camera.age.metals().reversed() {
      <Arrow
        metal={metal}
        reach={pace(camera, metal) * enlarged}
        is_named_on_left={metal == (if leans_left { Metal.copper } else { Metal.gold })}
      />
    }
  </g>
}

fn pace(camera: Camera, metal: Metal) -> Point {
  place = match metal {
    :copper => Place { copper: 1 }
    :silver => Place { silver: 1 }
    :gold => Place { gold: 1 }
  }

  camera.see(place) - camera.see(Place {})
}

view Arrow(metal: Metal, reach: Point, is_named_on_left: Bool) {
  tip = hub + reach
  back = reach * (-9.0 / reach.x.hypot(reach.y))
  barb = point(-back.y, back.x) * 0.6

  <g class={metal.name}>
    <path class="shaft" d={line([hub, tip])}/>
    <path d={line([tip + back + barb, tip, tip + back - barb])}/>
    <Writing
      text={prose.direction(metal, :heads)}
      x={tip.x + (if is_named_on_left { -14.0 } else { 14.0 })}
      y={max(tip.y + 10.0, highest_name)}
      align={if is_named_on_left { Align.right } else { Align.left }}
    />
  </g>
}
