.pinned-bar {
  grid-area: 1 / 1;
  position: sticky;
  top: calc(100svh - var(--bar-height));
  z-index: 1;
  height: var(--bar-height);
  /* This keeps it pinned for as long as any of the passage is on the reading line. */
  margin-bottom: -60svh;
  background: var(--room);
  transition: opacity 200ms;
}

:global(section:not(.current)) .pinned-bar { opacity: 0; pointer-events: none }

.pinned-bar > :global(*) {
  height: min(var(--bar-height) - 4px, 2.75rem);
  min-height: 0;
  font-size: var(--bar-text-size);
  touch-action: manipulation;
}

.pinned-bar button { padding: 0 0.25rem; line-height: 1 }
.pinned-bar button:active { scale: none; transform: none }
