@import "stet/look";

@palette { color: #e0b34a; gray: warm }

:root {
  --room: #15131a;
  --slate: #20292b;
  --chalk: #f3efe4;
  --faded: #b3ada3;
  --ivo: #8fd3f4;
  --otto: #ffa3b1;
  --goodnight: #ffe08a;
  --copper: #eda273;
  --silver: #dde3e8;
  --gold: #f5cf5c;
  --font-sans: "Iowan Old Style", "Palatino Linotype", Palatino, Georgia, "Liberation Serif", serif;
  --font-heading: var(--font-sans);
  color-scheme: dark;
}

body { background: var(--room); color: var(--chalk) }

p { margin: 0 }
strong { white-space: nowrap }

.ivo { color: var(--ivo) }
.otto { color: var(--otto) }
.goodnight { color: var(--goodnight) }
.copper { color: var(--copper) }
.silver { color: var(--silver) }
.gold { color: var(--gold) }
/* Polly points things out on the piles in a chalk that she uses for nothing else. */
.pointer { color: #8ff0b4 }
.faint { color: #f3efe42e }
.soft { color: #f3efe4b3 }

/* A drawing that covers the whole slate. Each is a layer, so changing one repaints no other. */
.sheet {
  position: absolute;
  inset: 0;
  width: 100%;
  height: 100%;
  fill: none;
  stroke-width: 2;
  stroke-linecap: round;
  stroke-linejoin: round;
  will-change: transform;
  animation: appear 500ms;
}

/* Fades whatever strays toward the heading or the charts. */
.vignette { mask: linear-gradient(#0000 8%, #000 14%, #000 65%, #0000 71%) }

:where(.sheet) :where(path, circle, ellipse) { stroke: currentColor }

/* Hides the lines behind a shape, as though Polly had rubbed a space for it. */
.solid { fill: var(--slate) }
.rubbed { color: var(--slate); stroke-opacity: 0.8 }

.twinkle { animation: twinkle 3s steps(6) infinite alternate }

@keyframes twinkle { to { opacity: 0.3 } }
@keyframes appear { from { opacity: 0 } }

@media (prefers-reduced-motion: reduce) {
  *, ::before, ::after { animation: none !important; transition: none !important }
}
