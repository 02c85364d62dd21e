// The picture that opens each chapter: the uncles at that age, with their coins in the air.
import ./chalk { Point, freehand, point, wobble }
import ./figures { Cloud, Figure, Hall, Moon, Spark }
import ./night { Age, Uncle }
import ./scenery { Stars, cottage, tree }

const horizon = 350.0

pub view Frontispiece(age: Age) {
  match age {
    :lane => <Hamlet/>
    :streets => <Town/>
    :stars => <Heavens/>
  }
  <Tosser uncle={:ivo} age={age}/>
  <g transform="translate(800 0) scale(-1 1)"><Tosser uncle={:otto} age={age}/></g>
}

// He has turned his back on his brother, and is about to set off.
view Tosser(uncle: Uncle, age: Age) {
  <Figure
    uncle={uncle}
    age={age}
    at={point(285.0, 515.0)}
    size={3.3}
    faces_left
    has_umbrella={uncle == :ivo}
  />
  for i, metal in age.metals() key i {
    coin = point(178.0 - 44.0 * F64(i), 372.0 + 12.0 * F64(i * i))
    <g
      class={metal.name}
      stroke-width="3"
      transform="translate({coin.svg()}) rotate({i * 50 - 30})"
    >
      <ellipse class="solid spinning" rx="15" ry="15" style.animation-delay="{i * -400}ms"/>
    </g>
  }
  <path class="soft" stroke-dasharray="1 7" d="M226 396Q218 378 200 373"/>
}

view Hamlet() {
  <Moon/>
  <path class="faint" d="M15 290Q130 170 290 262T560 225T785 280"/>
  for i, x in [60.0, 150.0, 232.0, 565.0, 650.0, 740.0] key i {
    at = point(x, horizon)
    <path
      class="soft solid"
      d={if i % 3 == 1 { cottage(at, 4.6) } else { tree(at, 4.4 + wobble(i)) }}
    />
    if i % 3 == 1 {
      <path class="goodnight" d="M{at.svg()}m-8-10v-17h16v17zm8 0v-17"/>
    }
  }
  for i in 0..6 {
    <Spark class="soft" at={point(90.0 + 105.0 * F64(i), 120.0).nudged(i, 35.0)} size={6.0}/>
  }
  <Hall at={point(400.0, horizon)} size={2.9}/>
  <path class="soft" d={freehand(point(15.0, horizon), point(785.0, horizon), 1)}/>
  <path class="soft" d="M15 452Q200 478 400 462T785 470M15 526Q200 550 400 536T785 542"/>
  <path class="faint" d="M386 354L366 462M414 354L434 458"/>
}

view Town() {
  <Moon/>
  for plot in 0..12 if plot < 5 or plot > 6 {
    <TownHouse left={22.0 + 63.0 * F64(plot)} plot={plot}/>
  }
  <Hall at={point(400.0, horizon)} size={2.4}/>
  for i in 0..5 {
    x = 20.0 + 126.0 * F64(i)
    <path class="faint" d="M{x} {horizon}l256 185M{800.0 - x} {horizon}l-256 185"/>
  }
}

view TownHouse(left: F64, plot: Int) {
  floors = 3 + plot * 2 % 3
  height = 14 + floors * 33

  <path class="soft" d="M{left} {horizon}v{-height}l31-22l12 9v-14h8v20l11 7v{height}z"/>
  for window in 0..floors * 2 {
    <path
      class={if wobble(plot * 16 + window) > 0.5 { "goodnight" } else { "faint" }}
      d="M{left} {horizon}m{12 + window % 2 * 25} {-16 - window / 2 * 33}v-18h13v18z"
    />
  }
}

view Heavens() {
  <Stars/>
  <Planet at={point(665.0, 150.0)}/>
  <path class="soft" d="M60 110L190 178M85 108L185 168M75 135L180 184"/>
  <Spark at={point(200.0, 184.0)} size={14.0}/>
  <Cloud at={point(400.0, 250.0)} size={3.2}/>
  <Hall at={point(400.0, 250.0)} size={2.4}/>
  <Cloud at={point(285.0, 515.0)} size={2.2}/>
  <Cloud at={point(515.0, 515.0)} size={2.2}/>
}

view Planet(at: Point) {
  <g class="copper" stroke-width="3" transform="translate({at.svg()}) rotate(-18)">
    <circle class="solid" r="42"/>
    <path d="M-41-10C-130 28 130 28 41-10M-28-22Q0-16 24-26"/>
  </g>
}
