.frame {
  /* It's a picture, and Polly names its colors, so a high-contrast theme mustn't change them. */
  forced-color-adjust: none;
  color-scheme: dark;
  color: var(--foreground);
  padding: clamp(6px, 1.3vw, 18px);
  border-radius: 16px;
  background:
    repeating-linear-gradient(92deg, #0000 0 7px, #0000000f 8px 9px, #0000 10px 23px),
    linear-gradient(150deg, #a87c4d, #7d5632 55%, #5f4026);
  box-shadow: inset 0 1px 1px #ffffff59, inset 0 -2px 3px #00000066, 0 18px 60px #000000a6;
}

.slate {
  position: relative;
  aspect-ratio: 800 / 760;
  overflow: hidden;
  border-radius: 5px;
  background: url(/dust.svg) 0 0 / 100% 100%, var(--slate);
}

/* The grain lies over the drawing, since a filter on the lines would be worked out at each scroll. */
.slate::after {
  content: "";
  position: absolute;
  inset: 0;
  background: url(/grain.svg) 0 0 / 32%;
  box-shadow: inset 0 2px 14px #000000b3;
  pointer-events: none;
  will-change: transform;
}
