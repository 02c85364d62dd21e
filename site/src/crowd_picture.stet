// The thousand other nights, chalked faintly behind the one that's told.
import ./camera { Camera }
import ./chalk { Point, dots, line, slate_box }
import ./night { Uncle }
import ./reading
import ./tally { Walk }

// The nights are spread over several sheets, so that adding one repaints only those on its sheet.
const batch_size = 100

pub view Crowd(camera: Camera, count: Int) {
  <div class="sheet vignette crowd-{camera.age.name}">
    for first in 0..count by batch_size {
      <Paths camera={camera} first={first} end={min(count, first + batch_size)}/>
    }
    <svg class="sheet goodnight" viewBox={slate_box}>
      for first in 0..count by batch_size {
        <Specks camera={camera} first={first} end={min(count, first + batch_size)}/>
      }
    </svg>
  </div>
}

view Paths(camera: Camera, first: Int, end: Int) {
  <svg class="sheet paths" viewBox={slate_box}>
    for number in first..end { <OtherNight camera={camera} number={number}/> }
  </svg>
}

view OtherNight(camera: Camera, number: Int) {
  crowd = reading.tale.chapter(camera.age).crowd

  // The first few are bolder, so that they can be seen before there's a crowd.
  <g class="other-night" data-night={number} stroke-opacity={0.11 + 9.0 / F64(number + 12)}>
    for uncle in Uncle.all {
      <path class={uncle.name} d={line(trail(crowd, number, uncle, camera))}/>
    }
  </g>
}

view Specks(camera: Camera, first: Int, end: Int) {
  crowd = reading.tale.chapter(camera.age).crowd

  <path class="specks-{first}" d={dots(meeting_points(crowd, first, end, camera))}/>
}

// Every night treads the same few corners, so each is set off a little to show as its own line.
fn trail(crowd: [Walk], number: Int, uncle: Uncle, camera: Camera) -> List<Point> {
  offset = Point {}.nudged(number, camera.scale.y * 0.5)
  camera.trail(crowd[number].night, uncle).map(at => at + offset)
}

fn meeting_points(crowd: [Walk], first: Int, end: Int, camera: Camera) -> List<Point> {
  var points = List<Point>()
  for number in first..end {
    seen = trail(crowd, number, :ivo, camera)
    for step in crowd[number].goodnights { points.push(seen[step]) }
  }

  points
}
