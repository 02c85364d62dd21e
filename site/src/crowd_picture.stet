// The thousand other nights, chalked faintly behind the one that's told.
import ./camera { Camera }
import ./chalk { Point, dots, line, point, slate_box, slate_height, slate_width }
import ./night { Place, Uncle }
import ./tally { Walk }
import ./telling

// The nights are spread over several sheets, so that adding one repaints only those on its sheet.
const batch_size = 100

// `behind` is the view of an open night. The crowd fades, and is stretched and moved to match it,
// since chalking it again at each press would be slow.
pub view Crowd(camera: Camera, count: Int, behind: Camera?) {
  front = behind else camera
  (across, down) = (front.scale.x / camera.scale.x, front.scale.y / camera.scale.y)
  door = camera.see(Place {})
  shift = front.see(Place {}) - point(door.x * across, door.y * down)

  <div class="sheet vignette crowd-{camera.age.name}" class.faded={behind is not none}>
    <div
      class="sheet stretched"
      style.translate="{100.0 * shift.x / slate_width}% {100.0 * shift.y / slate_height}%"
      style.scale="{across} {down}"
    >
      for first in 0..count by batch_size {
        <Paths camera={camera} first={first} end={min(count, first + batch_size)}/>
      }
      <svg class="sheet goodnight" viewBox={slate_box}>
        for first in 0..count by batch_size {
          <Specks camera={camera} first={first} end={min(count, first + batch_size)}/>
        }
      </svg>
    </div>
  </div>
}

view Paths(camera: Camera, first: Int, end: Int) {
  <svg class="sheet paths" viewBox={slate_box}>
    for index in first..end { <OtherNight camera={camera} index={index}/> }
  </svg>
}

view OtherNight(camera: Camera, index: Int) {
  crowd = telling.tale.chapter(camera.age).crowd

  // The first few are bolder, so that they can be seen before there's a crowd.
  <g class="other-night" data-index={index} stroke-opacity={0.11 + 9.0 / F64(index + 12)}>
    for uncle in Uncle.all {
      <path class={uncle.name} d={line(trail(crowd, index, uncle, camera))}/>
    }
  </g>
}

view Specks(camera: Camera, first: Int, end: Int) {
  crowd = telling.tale.chapter(camera.age).crowd

  <path class="specks-{first}" d={dots(meeting_points(crowd, first, end, camera))}/>
}

// Every night treads the same few corners, so each is set off a little to show as its own line.
fn trail(crowd: [Walk], index: Int, uncle: Uncle, camera: Camera) -> List<Point> {
  offset = Point {}.nudged(index, camera.scale.y * 0.5)
  camera.trail(crowd[index].night, uncle).map(at => at + offset)
}

fn meeting_points(crowd: [Walk], first: Int, end: Int, camera: Camera) -> List<Point> {
  var points = List<Point>()
  for index in first..end {
    seen = trail(crowd, index, :ivo, camera)
    for step in crowd[index].goodnights { points.push(seen[step]) }
  }

  points
}
