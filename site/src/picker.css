/* Its height is fixed, so that opening a night moves no passage. A long report runs on into the padding. */
.room-to-report { height: 7.5em }
.roomier { height: 10.5em }

.report { display: grid; justify-items: start; gap: 0.5em }
.report button { min-height: 2.75rem; font-size: 1rem }
.report, .report button {
  scroll-margin: calc(var(--covered) + 0.5rem) 0 calc(var(--picker-height) + 100dvh - 100svh);
}

.picker {
  grid-area: 1 / 1;
  position: sticky;
  top: calc(100svh - var(--picker-height));
  z-index: 1;
  display: grid;
  grid-template-columns: repeat(3, auto);
  align-content: center;
  gap: 0.375rem;
  height: var(--picker-height);
  /* This keeps it pinned for as long as any of the passage is on the reading line. */
  margin-bottom: -60svh;
  background: var(--room);
  /* A phone's window grows when its address bar goes, and words mustn't show in that strip. */
  box-shadow: 0 var(--picker-height) var(--room);
  transition: opacity 200ms;
}

.away { opacity: 0; pointer-events: none }

select, .picker button {
  height: min(var(--picker-height) - 4px, 2.75rem);
  min-height: 0;
  font-size: clamp(0.8rem, 3.6vmin, 1rem);
  touch-action: manipulation;
}

select { grid-column: 1 / -1; width: 100%; min-width: 0; padding-block: 0; text-overflow: ellipsis }

.picker button { padding: 0 0.25rem; line-height: 1; white-space: normal }
.picker button:active { scale: none; transform: none }

/* Under the slate there's room for only one row. */
@media (max-aspect-ratio: 1/1), (max-width: 30rem) {
  .picker { grid-template-columns: minmax(0, 1fr) 20% 16% 21%; gap: 0.25rem }
  select { grid-column: auto; padding-left: 0.4rem }
}
