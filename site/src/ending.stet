// The last picture, which depends on whether the reader has found a coin.
import ./chalk { point, wobble }
import ./figures { Cloud, Figure, Moon, Spark }
import ./scenery { Stars }
import ./writing { Writing }

pub view Ending(is_reunited: Bool) {
  <g transform="scale(1 1.3)"><Stars/></g>
  <Moon/>
  if is_reunited { <Together/> } else { <Apart/> }
}

// It does rain here after all, in a way.
view Together() {
  for i in 0..16 {
    across = (F64(i) - 7.5) / 7.5
    at = point(
      400.0 + 330.0 * across,
      75.0 + 330.0 * across * across + 55.0 * wobble(i + 3) * across,
    )
    <path class="faint" d="M{at.svg()}m0-18v-28"/>
    <Spark
      class="goodnight twinkle"
      at={at}
      size={10.0 + 3.0 * wobble(i)}
      style.animation-delay="{i * -700}ms"
    />
  }
  <Cloud at={point(400.0, 530.0)} size={6.4}/>
  <Figure uncle={:ivo} age={:stars} at={point(334.0, 535.0)} size={4.0}/>
  <Figure uncle={:otto} age={:stars} at={point(466.0, 535.0)} size={4.0} faces_left/>
  <g class="otto" stroke-width="4" transform="translate(400 232)">
    <path
      class="solid"
      d="M-180 0C-150-150 150-150 180 0q-45-30-90 0q-45-30-90 0q-45-30-90 0q-45-30-90 0"
    />
    <path d="M0-130V205q0 16 11 16t11-16M-90 0Q-75-85 0-112Q75-85 90 0"/>
  </g>
  <Writing
    class="last-words goodnight"
    text="Goodnight again, Uncle."
    x={400.0}
    y={705.0}
    size={56.0}
    align={:center}
  />
}

view Apart() {
  <Cloud at={point(160.0, 300.0)} size={2.2}/>
  <Figure uncle={:ivo} age={:stars} at={point(160.0, 300.0)} size={2.4} has_umbrella/>
  <Cloud at={point(640.0, 550.0)} size={2.2}/>
  <Figure uncle={:otto} age={:stars} at={point(640.0, 550.0)} size={2.4}/>
  <Writing
    class="last-words soft"
    text="Goodnight, Uncle."
    x={400.0}
    y={705.0}
    size={56.0}
    align={:center}
  />
}
