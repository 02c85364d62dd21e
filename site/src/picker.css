/* Its height is fixed, so that opening a night moves no passage. A long report runs on into the padding. */
.room-to-report { height: 7.5em }
.roomier { height: 10.5em }

.report { display: grid; justify-items: start; gap: 0.5em }
.report button { min-height: 2.75rem; font-size: 1rem }
.report, .report button {
  scroll-margin: calc(var(--covered) + 0.5rem) 0 calc(var(--picker-height) + 100dvh - 100svh);
}

.picker {
  --bar-height: var(--picker-height);
  --bar-text-size: clamp(0.8rem, 3.6vmin, 1rem);
  display: grid;
  grid-template-columns: repeat(3, auto);
  align-content: center;
  gap: 0.375rem;
  /* A phone's window grows when its address bar goes, and words mustn't show in that strip. */
  box-shadow: 0 var(--picker-height) var(--room);
}

select { grid-column: 1 / -1; width: 100%; min-width: 0; padding-block: 0; text-overflow: ellipsis }

.picker :global(button) { white-space: normal }

/* Under the slate there's room for only one row. */
@media (max-aspect-ratio: 1/1), (max-width: 30rem) {
  .picker { grid-template-columns: minmax(0, 1fr) 20% 16% 21%; gap: 0.25rem }
  select { grid-column: auto; padding-left: 0.4rem }
}
