section {
  --room-to-read: calc(100svh - var(--covered));
  display: grid;
  grid-template-columns: minmax(0, 1fr);
  align-content: center;
  min-height: var(--room-to-read);
  padding: 1rem 0 2rem;
  scroll-margin-top: var(--covered);
  font-size: var(--reading-size);
  line-height: 1.5;
  opacity: 0.45;
  transition: opacity 400ms;
}

section.current, section:focus-within { opacity: 1 }

/* Scrolling through one of these works the chalk, so its words stay put. */
.long { display: block; align-content: start; height: 380svh }
#the-coin { height: auto; min-height: 170svh }

.long .words { position: sticky; top: calc(var(--covered) + max(1rem, (var(--room-to-read) - 20rem) / 2)) }

.words { display: grid; gap: 0.85em }

h1, h2, h3 { font-weight: 400; font-style: italic; line-height: 1.05 }
h1, h2 { font-size: 2.3em }
h3 { font-size: 1.7em; font-variant-numeric: tabular-nums }

hgroup p, small {
  color: var(--faded);
  font-size: 0.7em;
  font-style: normal;
  letter-spacing: 0.16em;
  text-transform: uppercase;
}

.aside { color: var(--faded); font-style: italic }
.score { min-height: 3em }

blockquote { display: grid; gap: 0.4em; margin: 0; padding: 0; border: 0; font-style: italic }
blockquote p { display: grid; grid-template-columns: 3.2em 1fr; align-items: baseline }
