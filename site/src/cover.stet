// The first picture, of the goodnight at the door.
import ./chalk { freehand, point, wobble }
import ./figures { Figure, Hall, Moon, Spark }
import ./writing { Writing }

const stars = [
  (60.0, 70.0), (742.0, 250.0), (70.0, 300.0), (215.0, 345.0), (600.0, 335.0), (705.0, 375.0),
  (330.0, 40.0), (42.0, 175.0), (470.0, 305.0),
]

pub view Cover() {
  <Writing text="Goodnight" x={385.0} y={150.0} size={100.0} align={:center}/>
  <Writing text="Again, Uncle" x={400.0} y={255.0} size={72.0} align={:center} class="goodnight"/>
  <NightSky/>
  <Bunting/>
  <g transform="translate(800 0) scale(-1 1)"><Bunting/></g>
  <Hall at={point(400.0, 590.0)} size={4.2}/>
  <path class="soft" d={freehand(point(20.0, 591.0), point(780.0, 589.0), 1)}/>
  <path
    class="faint"
    d="M380 596Q370 660 300 735M420 596Q430 660 500 735M70 680l-5-14m5 14l3-16m-3 16l10-11M730 660l-8-12m8 12v-16m0 16l8-12"
  />
  <Figure uncle={:ivo} age={:lane} at={point(205.0, 700.0)} size={3.1} lifts_hat has_umbrella/>
  <Figure uncle={:otto} age={:lane} at={point(595.0, 700.0)} size={3.1} lifts_hat faces_left/>
  <Writing text="Ivo" x={210.0} y={738.0} align={:center} class="ivo"/>
  <Writing text="Otto" x={590.0} y={738.0} align={:center} class="otto"/>
}

view NightSky() {
  <Moon/>
  for i, (x, y) in stars key i {
    <Spark
      at={point(x, y)}
      size={7.0 + wobble(i) * 2.5}
      class="twinkle"
      style.animation-delay="{i * -700}ms"
    />
  }
}

// A string of flags, from a pole to the hall's eaves.
view Bunting() {
  <path class="soft" d="M42 590L40 398M40 405Q195 455 350 450"/>
  for flag in 0..8 {
    along = (F64(flag) + 0.3) / 8.2
    <path
      class={match flag % 3 {
        0 => "ivo"
        1 => "goodnight"
        else => "otto"
      }}
      d="M0 0L11 26L24 0M7 4l2 9M13 3l-1 15M18 3l-3 9"
      transform="translate({40.0 + 310.0 * along} {405.0 + along * (100.0 - 55.0 * along)}) rotate({17.0 - 19.0 * along})"
    />
  }
}
