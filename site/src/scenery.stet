// What lies behind a walk: the lane, the streets or the sky.
import ./camera { Camera, time_x }
import ./chalk { Point, dots, freehand, line, point, wobble }
import ./figures { Spark }
import ./night { Place }

pub view Scenery(camera: Camera) {
  match camera.age {
    :lane => <Lane camera={camera}/>
    :streets => <Streets camera={camera}/>
    :stars => { <Stars/> <Floor camera={camera}/> }
  }
}

view Lane(camera: Camera) {
  door = camera.see(Place {})

  for side in [-7, 7] {
    x = door.x + F64(side)
    <path class="soft" d={freehand(point(x, 60.0), point(x, 545.0), side)}/>
  }
  <path class="faint" stroke-dasharray="2 9" d={line([door, point(time_x(100), door.y)])}/>
  for plot in -8..=8 if plot != 0 {
    at = point(38.0, door.y + 14.0 + F64(plot) * 56.0).nudged(plot + 9, 6.0)
    <path
      class="soft"
      stroke-width="1.5"
      d={if plot % 3 == 0 { tree(at, 1.3) } else { cottage(at, 1.3) }}
    />
  }
}

// Streets run through every corner that the uncles can reach, and houses stand between them.
view Streets(camera: Camera) {
  <path class="faint" stroke-width="1.5" d={street_plan(camera)}/>
  <path class="faint" stroke-width="1.3" d={houses(camera)}/>
}

const village_reach = 70

fn street_plan(camera: Camera) -> Text {
  var plan = ""
  for crossing in -village_reach..=village_reach by 2 {
    for slant in [-village_reach, village_reach] {
      plan.add(line([
        camera.see(Place { copper: crossing - slant, silver: -village_reach }),
        camera.see(Place { copper: crossing + slant, silver: village_reach }),
      ]))
    }
  }

  plan
}

fn houses(camera: Camera) -> Text {
  size = camera.scale.x / 24.0
  var drawn = ""
  for copper in -30..=30 {
    for silver in -44..=44 {
      luck = wobble(copper * 131 + silver + 5000)
      if (copper + silver) % 2 == 0 or luck < 0.6 { continue }
      at = camera.see(Place { copper, silver }) + point(0.0, 6.0 * size)
      drawn.add(if luck > 0.9 { tree(at, size) } else { cottage(at, size) })
    }
  }

  drawn
}

const cottage_outline = [(-7, -8), (-7, 0), (7, 0), (7, -8), (0, -16), (-7, -8), (7, -8)]

const tree_outline = [
  (0, 0), (0, -4), (-6, -4), (-2, -10), (-4, -10), (0, -18), (4, -10), (2, -10), (6, -4), (0, -4),
]

pub fn cottage(at: Point, size: F64) -> Text { placed(cottage_outline, at, size) }
pub fn tree(at: Point, size: F64) -> Text { placed(tree_outline, at, size) }

fn placed(outline: [(Int, Int)], at: Point, size: F64) -> Text {
  line(outline.map(((x, y)) => at + point(F64(x), F64(y)) * size))
}

// These are white and small, so that nobody takes one for a goodnight.
pub view Stars() {
  <path class="soft" d={dots(List.filled_by(170, i => star_place(i)))}/>
  for i in 200..212 { <Spark class="faint" at={star_place(i)} size={6.0}/> }
}

fn star_place(number: Int) -> Point {
  point(400.0 + 390.0 * wobble(number * 7 + 1), 300.0 + 250.0 * wobble(number * 11 + 900))
}

// A net at the height of the door, to give the eye something to judge up and down by.
view Floor(camera: Camera) {
  for across in -12..=12 by 4 {
    northward = [Place { copper: -12, silver: across }, Place { copper: 12, silver: across }]
    eastward = [Place { copper: across, silver: -12 }, Place { copper: across, silver: 12 }]
    <path
      class="faint"
      stroke-width="1.2"
      d={line(northward.map(end => camera.see(end))) + line(eastward.map(end => camera.see(end)))}
    />
  }
}
