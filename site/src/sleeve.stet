// Polly's cardigan, and the smear that it leaves.
import ./chalk { blend, ease, slate_box, slate_width }

// Where the sleeve is as a wipe goes from 0 to 1. It starts and ends out of sight.
fn sleeve_x(wiped: F64) -> F64 {
  blend(-260.0, slate_width + 160.0, (ease(wiped) + wiped) / 2.0)
}

// Draws its children twice: sharp where the sleeve hasn't been yet, and smeared where it has.
pub view Wiped(wiped: F64, children: view()) {
  edge = (100.0 * sleeve_x(wiped) / slate_width + 6.0).clamp(0.0, 100.0)

  <div class="smear" style.clip-path="inset(0 {100.0 - edge}% 0 0)">
    <svg class="sheet" viewBox={slate_box}>
      <filter id="smudge" filterUnits="userSpaceOnUse" x="0" y="0" width="800" height="760">
        <feTurbulence type="fractalNoise" baseFrequency="0.004 0.35" numOctaves="1" result="wool"/>
        <feColorMatrix
          in="wool"
          values="1 0 0 0 -0.1  0 0 0 0 0.5  0 0 0 0 0  0 0 0 0 1"
          result="drag"
        />
        <feDisplacementMap
          in="SourceGraphic"
          in2="drag"
          scale="90"
          xChannelSelector="R"
          yChannelSelector="G"
        />
        <feGaussianBlur stdDeviation="9 0.6"/>
      </filter>
      <g filter="url(#smudge)" stroke-width="8" opacity="0.6">children()</g>
    </svg>
  </div>
  if wiped < 1.0 {
    <svg class="sheet unwiped" viewBox={slate_box} style.clip-path="inset(0 0 0 {edge}%)">
      <g stroke-width="2.6">children()</g>
    </svg>
  }
}

pub view Sleeve(wiped: F64) {
  scrub = 22.0 * (wiped * 22.0).sin()

  <svg class="sheet sleeve" viewBox={slate_box}>
    <pattern id="knit" width="16" height="13" patternUnits="userSpaceOnUse">
      <rect width="16" height="13" fill="#8f2f2c"/>
      <path class="stitch" d="M2.5 2L6.5 10M13.5 2L9.5 10"/>
    </pattern>
    <g transform="translate({sleeve_x(wiped)} {120.0 + scrub}) rotate({-8.0 + scrub * 0.06})">
      <path class="shadow" d="M-40 30Q-130 300-115 760H145Q150 300 70 30Z"/>
      <path
        class="fingers"
        d="M-46 10V-16Q-35-38-23-18Q-12-46 0-22Q12-44 23-18Q36-32 45-8V10M-23-18V5M0-22V5M23-18V5"
      />
      <path
        class="wool"
        fill="url(#knit)"
        d="M-56 85Q-100 130-98 260Q-118 500-112 760H112Q120 480 100 270Q102 130 56 85Z"
      />
      <path class="wool" fill="#a53b35" d="M-54 0Q0-14 54 0L58 92Q0 104-58 92Z"/>
      for rib in -3..=3 { <path class="wool" d="M{rib * 14} -2L{rib * 15} 95"/> }
      <path class="dust" d="M48 15L52 85M72 125Q94 190 90 300"/>
    </g>
  </svg>
}
