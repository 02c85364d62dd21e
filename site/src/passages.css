section {
  --room-to-read: calc(100svh - var(--covered));
  display: grid;
  grid-template-columns: minmax(0, 1fr);
  align-content: center;
  min-height: var(--room-to-read);
  padding: 1rem 0 2rem;
  scroll-margin-top: var(--covered);
  font-size: var(--reading-size);
  line-height: 1.5;
  opacity: 0.45;
  transition: opacity 400ms;
}

section.current, section:focus-within { opacity: 1 }

/* These take the focus when the story or the puzzle starts again, but aren't controls. */
#the-cover, #the-coin { outline: none }

/* Scrolling through one of these works the chalk, so its words stay put. */
.long { display: block; align-content: start; height: 380svh }
#the-stars-walk { --words-height: 20em }
#the-coin { --words-height: 21em; height: auto; min-height: 170svh }
#the-coin.numbered { --words-height: 25em }

.long .words {
  --room-above: max(0.5rem, (var(--room-to-read) - var(--words-height, 15em)) / 2);
  position: sticky;
  top: calc(var(--covered) + var(--room-above));
}

/* A commentary that's taller than the room for it scrolls by itself. */
.long:not(#the-coin) .words { max-height: calc(var(--room-to-read) - var(--room-above)); overflow-y: auto }

/* A walk's buttons are pinned under its words, and stay put while those arrive, change and leave. */
.long:has(.stops) {
  --stops-height: clamp(2rem, 20svh - 1.5rem, 4.25rem);
  --room-to-read: calc(100svh - var(--covered) - var(--stops-height));
  display: grid;
  grid-template-rows: 100%;
  align-items: start;
}

.long:has(.stops) .words { grid-area: 1 / 1 }

.stops {
  --bar-height: var(--stops-height);
  --bar-text-size: clamp(0.8rem, 4vmin, 1rem);
  display: flex;
  align-items: center;
  gap: 0.5rem;
  margin-top: -1rem;
}

.stops :global(button) { flex: auto }

/* A chart's controls are pinned in the same way, and its words scroll past behind them. */
.piled { align-content: stretch; padding: 0 }
.piled .words { grid-area: 1 / 1; align-self: center; padding: 3.5rem 0 var(--picker-height) }

.words { display: grid; gap: 0.85em }

h1, h2, h3 { margin: 0; font-weight: 400; font-style: italic; line-height: 1.05 }
h1, h2 { font-size: 2.3em }
h3 { font-size: 1.7em; font-variant-numeric: tabular-nums }

hgroup p, small {
  color: var(--faded);
  font-size: 0.7em;
  font-style: normal;
  letter-spacing: 0.16em;
  text-transform: uppercase;
}

.aside { color: var(--faded); font-style: italic }
.score { min-height: 3em }

blockquote { display: grid; gap: 0.4em; margin: 0; padding: 0; border: 0; font-style: italic }
.caption { border-bottom: 1px solid #f3efe42e }
blockquote p { display: grid; grid-template-columns: 3.2em 1fr; align-items: baseline }

/* Where the tray is taller than the room for it, it has to scroll, or the hint couldn't be read. */
@media (max-height: 46rem) and (max-aspect-ratio: 1/1), (max-height: 32rem) and (max-width: 40rem), (max-height: 24rem) {
  #the-coin { min-height: var(--room-to-read); padding-bottom: 30svh }
  #the-coin .words { position: static }
}

/* It's taller still with another night's number, and the button that goes back. */
@media (max-height: 66rem) and (max-aspect-ratio: 1/1), (max-height: 38rem) and (max-width: 40rem), (max-height: 32rem) {
  #the-coin.numbered { min-height: var(--room-to-read); padding-bottom: 30svh }
  #the-coin.numbered .words { position: static; gap: 0.5em }
}
