@import "stet/look";

@palette { color: #e0b34a; gray: warm }

:root {
  --room: #15131a;
  --slate: #20292b;
  --chalk: #f3efe4;
  --faded: #b3ada3;
  --ivo: #8fd3f4;
  --otto: #ffa3b1;
  --goodnight: #ffe08a;
  --copper: #eda273;
  --silver: #dde3e8;
  --gold: #f5cf5c;
  --font-sans: "Iowan Old Style", "Palatino Linotype", Palatino, Georgia, "Liberation Serif", serif;
  --font-heading: var(--font-sans);
  color-scheme: dark;
}

body { background: var(--room); color: var(--chalk) }

.ivo { color: var(--ivo) }
.otto { color: var(--otto) }
.goodnight { color: var(--goodnight) }
.copper { color: var(--copper) }
.silver { color: var(--silver) }
.gold { color: var(--gold) }
.faint { color: #f3efe42e }
.soft { color: #f3efe49e }

/* A drawing that covers the whole slate. */
.sheet {
  position: absolute;
  inset: 0;
  width: 100%;
  height: 100%;
  fill: none;
  stroke-width: 2;
  stroke-linecap: round;
  stroke-linejoin: round;
}

:where(.sheet) :where(path, circle, ellipse) { stroke: currentColor }

/* Hides the lines behind a shape, as though Polly had rubbed a space for it. */
.solid { fill: var(--slate) }

@keyframes appear { from { opacity: 0 } }

@media (prefers-reduced-motion: reduce) {
  *, ::before, ::after { animation: none !important; transition: none !important }
}
