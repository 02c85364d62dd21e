main {
  /* How much of the top of the window the slate hides from the words. */
  --covered: 0px;
  /* How much of its foot a chart's controls hide. */
  --picker-height: 6.75rem;
  --reading-size: clamp(0.95rem, min(1.7vw, 3svh), 1.35rem);
  display: grid;
  grid-template-columns: minmax(17rem, 27rem) min(54vw, 105svh - 5rem, 96vw - 18.5rem);
  justify-content: center;
  gap: clamp(1.25rem, 4vw, 5rem);
  padding: 0 1.5rem;
  background: none;
}

article { grid-area: 1 / 1; min-width: 0; overflow-anchor: none }

/* The slate shows whichever passage crosses this line. */
#reading-line {
  position: fixed;
  top: calc(var(--covered) + (100svh - var(--covered)) * 0.55);
  left: 0;
  width: 1px;
  height: 1px;
}

.easel {
  grid-area: 1 / 2;
  position: sticky;
  top: 0;
  z-index: 1;
  display: grid;
  grid-template-columns: minmax(0, 1fr);
  align-content: center;
  height: 100svh;
}

@media (max-width: 40rem) {
  main { grid-template-columns: minmax(0, 1fr) min(45vw, 105svh - 5rem); padding: 0 0.75rem }
}

/* The slate goes over the words only if the window is upright, or too narrow for two columns. */
@media (max-aspect-ratio: 1/1), (max-width: 30rem) {
  main {
    --slate-width: min(100vw - 1rem, 48svh);
    --covered: calc(var(--slate-width) * 0.95 + 3rem);
    --picker-height: clamp(2rem, 25svh - 2rem, 3.5rem);
    --reading-size: clamp(1rem, min(2.8vw, 2.1svh), 1.3rem);
    display: block;
    padding: 0;
  }

  article { max-width: 36rem; margin: auto; padding: 0 1.1rem }

  .easel {
    grid-template-columns: var(--slate-width);
    justify-content: center;
    align-content: end;
    height: var(--covered);
    background: var(--room);
    box-shadow: 0 6px 10px var(--room);
  }
}
