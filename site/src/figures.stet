// The things that Polly draws again and again.
import ./chalk { Point }
import ./night { Age, Face, Metal, Uncle }
import ./prose
import ./writing { Writing }

// An uncle with his feet at `at`. He holds out a hand on the side that he faces.
pub view Figure(
  uncle: Uncle,
  age: Age,
  at: Point,
  size: F64 = 1.0,
  faces_left: Bool = false,
  lifts_hat: Bool = false,
  has_umbrella: Bool = false,
) {
  <g
    class="figure {uncle.name}"
    transform="translate({at.svg()}) scale({if faces_left { -size } else { size }} {size})"
    stroke-width={(1.4 + size * 0.6) / size}
  >
    match uncle {
      :ivo => <Ivo lifts_hat={lifts_hat}/>
      :otto => <Otto lifts_hat={lifts_hat}/>
    }
    <g transform={if uncle == :ivo { "translate(2 -53)" } else { "translate(4 -43)" }}>
      <Years age={age}/>
    </g>
    if has_umbrella {
      <path class="umbrella" d="M15-30q0-4 2.5-4t2.5 4V0M20-4L16.5-23L20-21L23.5-23Z"/>
    }
  </g>
}

// Spectacles, and later a beard, measured from an uncle's eye.
view Years(age: Age) {
  if age == :stars {
    <path class="silver solid" d="M-6 5Q-7 14 1 20Q6 13 4 6.5Q-1 9-6 5M-2 11l1 4"/>
  }
  if age != :lane {
    <path class="silver" stroke-width="0.7" d="M-7-1L-2.3 0a2.3 2.3 0 1 0 0-.1"/>
  }
}

view Ivo(lifts_hat: Bool) {
  <path d="M-2-20L-4 0H0M2-20L4 0H9M3-41Q8-32 16-32"/>
  <path class="solid" d="M-3-44L-6-17L0-21L5-19L3-44Z"/>
  <path class="solid" d="M5-53L9-49L5-48Q4-44 0-44Q-5-44-5-51Q-5-58 0-58Q5-58 5-53"/>
  <path d="M2-53h0M.5-36h0M.5-30h0"/>
  <path d={if lifts_hat { "M-3-41L-15-49L-12-59" } else { "M-3-41L-10-33L-6-26" }}/>
  <path
    class="solid"
    d="M-8-57H8M-4.5-57L-5.5-70H5.5L4.5-57M-4.5-60.5H4.5"
    transform={if lifts_hat { "translate(-5 -6) rotate(-28 0 -57)" }}
  />
}

view Otto(lifts_hat: Bool) {
  <path d="M-4-11L-5 0H-1M4-11L5 0H10M10-28Q13-28 16-32"/>
  <ellipse class="solid" cx="0" cy="-22" rx="12" ry="12.5"/>
  <circle class="solid" cx="1" cy="-41" r="7"/>
  <path d="M4-43h0M2-38.5Q4-37 6.5-39.5Q9-37 11-39.5M5-27h0M6-22h0M5-17h0"/>
  <path d={if lifts_hat { "M-9-30L-18-38L-13-48" } else { "M-9-30L-17-23L-12-18" }}/>
  <path
    class="solid"
    d="M-9-46.5H11M-5-46.5Q-6-55 1-55Q8-55 7-46.5"
    transform={if lifts_hat { "translate(-5 -6) rotate(-28 0 -46)" }}
  />
}

// Where the wedding was, with its door at `at`.
pub view Hall(at: Point, size: F64 = 1.0) {
  <g
    class="hall"
    transform="translate({at.svg()}) scale({size})"
    stroke-width={(1.3 + size * 0.4) / size}
  >
    <path class="solid" d="M-22 0V-24L0-42L22-24V0Z"/>
    <path d="M-26-21L0-42L26-21M-4-39V-50L0-57L4-50V-39M0-48v3"/>
    <path class="goodnight" d="M-5 0V-11Q0-19 5-11V0M-17-9V-17H-10V-9ZM10-9V-17H17V-9Z"/>
    <path class="otto" d="M0-23C-8-29-3-34 0-30C3-34 8-29 0-23"/>
  </g>
}

pub view Spark(at: Point, size: F64, ...path) {
  <path
    d="M0-10Q1-1 10 0Q1 1 0 10Q-1 1-10 0Q-1-1 0-10"
    fill="currentColor"
    transform="translate({at.svg()}) scale({size / 10.0})"
    ...
  />
}

pub view Moon() {
  <path class="goodnight" d="M728 42A40 40 0 1 0 765 100A36 36 0 0 1 728 42" stroke-width="3"/>
}

pub view Cloud(at: Point, size: F64 = 1.0) {
  <path
    class="soft solid"
    d="M-19-6c-16-6-22 14-5 13c3 9 17 8 22 3c8 7 22 5 25-3c18 0 12-18-4-13"
    transform="translate({at.svg()}) scale({size})"
    stroke-width={(1.7 + size * 0.3) / size}
  />
}

// It's blank until it has been tossed.
pub view ChalkCoin(at: Point, metal: Metal, face: Face?) {
  <g class={metal.name}>
    <path d="M{at.svg()}m4-24c-36-2-38 47-4 48c32 0 32-46-2-47" stroke-width="2.5"/>
    if face is some(shown) {
      <Writing
        class="face"
        text={prose.initial(shown)}
        x={at.x - 1.0}
        y={at.y + 11.0}
        align={:center}
      />
    }
  </g>
}
