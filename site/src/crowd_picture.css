/* A browser draws a line much faster if it's no wider than one pixel of the screen. */
.paths { stroke-width: 1; opacity: 0.42; animation: none }

@media (min-resolution: 1.5dppx) {
  .paths { stroke-width: 0.55; opacity: 0.65 }
}

.goodnight { stroke-width: 3.4; stroke-opacity: 0.9 }
.crowd-lane .goodnight { stroke-width: 2; stroke-opacity: 0.55 }

.stretched { transform-origin: 0 0; animation: none }
.faded { opacity: 0.3 }
