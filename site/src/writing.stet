import ./alphabet
import ./chalk { wobble }

pub table Align | share: F64 {
  left          | 0.0
  center        | 0.5
  right         | 1.0
}

// In a window of 390 by 760, this comes to a little over 12px.
const smallest = 28.0

// On a phone, a thinner stroke is lost in the slate's grain.
const thinnest = 3.0

type Legible = F64 where it >= smallest

// Words in chalk, with their baseline at y. A size of 20 is about that of a 20px font.
pub view Writing(text: Str, x: F64, y: F64, size: Legible = smallest, align: Align = :left, ...g) {
  lettering = alphabet.lay_out(text)
  scale = size / 20.0
  left = x - lettering.width * scale * align.share

  <g
    data-writing={text}
    transform="translate({left} {y}) scale({scale}) skewX(-5)"
    stroke-width={max(1.0 + size * 0.055, thinnest) / scale}
    ...
  >
    for i, letter in lettering.letters key i {
      <path
        d={letter.strokes}
        transform="translate({letter.x} {wobble(i + 1) * 0.6}) rotate({wobble(i + 40) * 3.5})"
      />
    }
  </g>
}
