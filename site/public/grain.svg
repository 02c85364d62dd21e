<svg xmlns="http://www.w3.org/2000/svg" width="240" height="240">
  <!-- Specks the color of the slate. Laid over a plain line, they make it look like chalk. -->
  <filter id="specks" x="0" y="0" width="1" height="1" color-interpolation-filters="sRGB">
    <feTurbulence type="fractalNoise" baseFrequency="0.75" numOctaves="2" stitchTiles="stitch"/>
    <feColorMatrix values="0 0 0 0 0.125  0 0 0 0 0.16  0 0 0 0 0.17  3.2 0 0 0 -1.52"/>
  </filter>
  <rect width="240" height="240" filter="url(#specks)"/>
</svg>
