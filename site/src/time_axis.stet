import ./camera { time_x }
import ./chalk { freehand, point }
import ./night { dawn }
import ./prose
import ./writing { Writing }

// A line from the door to dawn, under any chart of a night's steps.
pub view TimeAxis(y: F64) {
  <path class="soft" d={freehand(point(time_x(0), y), point(time_x(dawn), y), 3)}/>
  for time in 0..=dawn by 25 {
    <path class="soft" d="M{time_x(time)} {y}v7"/>
    <Writing text={prose.moment(time)} x={time_x(time)} y={y + 39.0} align={:center}/>
  }
}
